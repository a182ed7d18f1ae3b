<!doctype html>
<html lang="en">
<head>
  <meta charset="utf-8">
  <meta name="viewport" content="width=device-width, initial-scale=1">
  <title>Laugh, Gasp, Applaud</title>
  <meta name="description" content="Work the audience signs at a live television play, and hear the actors bend the plot to fit.">
  %SCRIPTS%
  %STYLES%
</head>
<body></body>
</html>

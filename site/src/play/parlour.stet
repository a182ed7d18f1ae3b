// Scene three. There's no later scene, so its twists go straight to their payoffs.
import ../cast { Role }
import ../script { Cue }
import ../signs { BySign }
import ./notation { say, twist }

pub const cues: List<Cue> = [milk, photograph, wireless, proposal, letter, hat, saturday, kettle]

const milk = Cue {
  scene: :parlour,
  direction: "Edith, Walter and Vera have finished supper.",
  on_stage: [:edith, :walter, :vera],
  topic: "the milk",
  speech: say("Edith to Vera: I borrowed a drop of milk from next door."),
  part: :callback(
    wordings: BySign {
      laugh: "I went next door for milk. I only got as far as “We’re out of,” and they were on the floor.",
      gasp: "I’ve borrowed some milk from next door. I have marked the level, and put a hair across the top.",
      applaud: "Still not a drop of milk in the house, I’m proud to say. People stop me in the street.",
      sigh: "We’ll have our cocoa without milk. I can’t see a bottle without hearing his little float.",
      boo: "Next door wouldn’t lend me any milk. They’ve heard what I do to it.",
    },
    details: BySign {
      laugh: "the neighbours on the floor",
      gasp: "the hair across the top",
      applaud: "my fame in the street",
      sigh: "his little float",
      boo: "what next door has heard",
    },
  ),
}

const photograph = Cue {
  scene: :parlour,
  on_stage: [:edith, :walter, :vera],
  topic: "the photograph",
  speech: say("Vera to Walter: That photograph was taken at Margate."),
  part: :fresh(BySign {
    laugh: twist(
      title: "Walter’s knitted trunks",
      cover: "One second before your knitted trunks found out about water.",
      payoff: "Walter to Vera: They made a postcard of the next photograph. I still get a penny on every one.",
      topper: "That postcard has paid for this house. I’m known all along the coast as “Low Tide.”",
      details: ["the postcard"],
    ),
    gasp: twist(
      title: "Who took the photograph?",
      cover: "And we’re all in it, Walter. All of us. So who was holding the camera?",
      payoff: "Desmond to Vera: I took that photograph. You said “Wait there, little boy.” It took me years to find you.",
      topper: "And I did wait. I sat my eleven-plus on that beach. Would you like your camera back?",
      details: ["my years of waiting"],
    ),
    applaud: twist(
      title: "The day it was sunny at Margate",
      cover: "In sunshine. It’s the only known picture. We were there, Walter. We saw it.",
      payoff: "June to Vera: The Science Museum wants your photograph, Aunt Vera. They’re putting it next to the dodo.",
      topper: "They’ve had to put up a notice. People will believe in the dodo, but they won’t have the sunshine.",
      details: ["the Science Museum"],
    ),
    sigh: twist(
      title: "The man who was cut out",
      cover: "That’s Cyril’s elbow, at the edge. He went to get us two ices. I still think there may be a queue.",
      payoff: "June to Vera: There’s an old man at the door with the elbow from your photograph. And two wet cornets.",
      topper: "He says there was a queue for the cornets, and did you want a wafer? Because he can go back.",
      details: ["the two wet cornets"],
    ),
    boo: twist(
      title: "Vera and the sandcastles",
      cover: "Forty sandcastles I trod on that day. Look, you can see a child just noticing.",
      payoff: "Desmond to Vera: I’m the child in that photograph. I’ve waited twenty years. Your bed is full of sand.",
      topper: "I’ve been bringing the sand in my turn-ups since March. And don’t put your feet down. There’s a crab.",
      details: ["your bed full of sand"],
    ),
  }),
}

const wireless = Cue {
  scene: :parlour,
  on_stage: [:edith, :walter, :vera],
  topic: "the wireless",
  speech: say("Walter to Edith: I think I’ll put the wireless on."),
  part: :fresh(BySign {
    laugh: twist(
      title: "Walter puts the wireless on",
      cover: "Though I doubt that it’ll fit me! Oh dear. I’ve been saving that since the Coronation.",
      payoff: "Edith to Walter: I’ve let the wireless out at the waist, dear. You can wear it to church.",
      topper: "Only do sit still in church. If you cross your legs, we’ll get Luxembourg.",
      details: ["your outfit for church"],
    ),
    gasp: twist(
      title: "The voice on the wireless",
      cover: "That’s odd. It’s warm already. And it’s just said “Good evening, Walter.”",
      payoff: "June to Walter: It’s the lodger in the wireless, Dad. It was the only room we had left.",
      topper: "The lodger’s no trouble. But he does ask you not to twiddle while he’s in the bath.",
      details: ["the lodger"],
    ),
    applaud: twist(
      title: "Walter makes a decision",
      cover: "Yes. I thought of it myself, and I didn’t ask anybody. I may even choose the station.",
      payoff: "Edith to Walter: You were magnificent with that wireless. Tomorrow you shall pick your own tie.",
      topper: "I’ve laid out the tie that you’ll be picking.",
      details: ["your choice of tie"],
    ),
    sigh: twist(
      title: "Their tune",
      cover: "In case they play our tune. They haven’t since 1938. I’ve forgotten how it goes.",
      payoff: "Edith to Walter: Never mind the wireless. Our tune was the shipping forecast. Dogger, my love. Dogger, Fisher.",
      topper: "You held me close, and whispered “Dogger.” And later you were moderate, becoming good.",
      details: ["the shipping forecast"],
    ),
    boo: twist(
      title: "Three hours of bagpipes",
      cover: "It’s three hours of bagpipes for beginners. And I have swallowed the knob.",
      payoff: "Vera to Walter: I have dealt with the wireless, Walter. With the poker. You’re next.",
      topper: "It took nine blows of the poker. With bagpipes, it’s so hard to tell when they’re hurt.",
      details: ["the poker"],
    ),
  }),
}

const proposal = Cue {
  scene: :parlour,
  direction: "June and Desmond come in from the garden.",
  on_stage: Role.all,
  topic: "the proposal",
  speech: say("June to Edith: Desmond has asked me to marry him, and I’ve said I don’t mind."),
  part: :callback(
    wordings: BySign {
      laugh: "Desmond’s told the funniest joke, Mother. He asked me to marry him! He’s been crying with laughter.",
      gasp: "Desmond has asked me to marry him. Lock the door, Mother. Nobody leaves until I know why.",
      applaud: "Desmond has asked me to marry him, and I’ve said yes! He was carried round the garden twice.",
      sigh: "Desmond asked me to marry him, and it can never be. Don’t look at me, I want to gaze at the rain.",
      boo: "Desmond asked me to marry him, the swine. Count the spoons, Mother.",
    },
    details: BySign {
      laugh: "Desmond’s tears of laughter",
      gasp: "the locked door",
      applaud: "his two laps of the garden",
      sigh: "my long gaze at the rain",
      boo: "the spoons",
    },
  ),
}

const letter = Cue {
  scene: :parlour,
  on_stage: Role.all,
  topic: "the letter",
  speech: say("Vera to June: I hear that letter from Canada was only a seed catalogue."),
  part: :callback(
    wordings: BySign {
      laugh: "Was that the door? Since that letter, I can’t hear a knock without wanting to send a cable.",
      gasp: "I’ve put that letter from Canada on the fire. If a Mountie calls, we are all named Smith.",
      applaud: "Since that letter came, June, I never know whether to curtsey or to ask you for timber.",
      sigh: "I’ve bought you some stamps for your letters, June. I know what it is to wait for the post.",
      boo: "I’m expecting a letter on Monday, June. I’ve asked them to put a mousetrap in it.",
    },
    details: BySign {
      laugh: "a knock at the door",
      gasp: "the Mountie",
      applaud: "your timber",
      sigh: "your stamps",
      boo: "the mousetrap",
    },
  ),
}

const hat = Cue {
  scene: :parlour,
  on_stage: Role.all,
  topic: "the hat",
  speech: say("Desmond to Edith: I ought to be going. I’ll just find my hat."),
  part: :fresh(BySign {
    laugh: twist(
      title: "Where Desmond’s hat went",
      cover: "Ah. Aunt Vera’s been sitting on it. No, don’t get up. I’ve always wanted a beret.",
      payoff: "Vera to Desmond: I knew it was your hat. It’s the first comfortable seat I’ve had in this house.",
      topper: "Do come again next week. And bring a bowler. I like a firmer seat.",
      details: ["my comfortable seat"],
    ),
    gasp: twist(
      title: "One hat too many",
      cover: "There are three men’s hats on that stand. And there are only two of us.",
      payoff: "Edith to Desmond: The other hat’s the man who came to read the meter in March. He’s a slow reader.",
      topper: "Now don’t go telling him how the meter ends. He’s just got to the good bit.",
      details: ["the meter reader"],
    ),
    applaud: twist(
      title: "Desmond finds his hat",
      cover: "And here it is! First go! On my head! For my next trick, my coat.",
      payoff: "Walter to Desmond: In all my years I never saw a hat so thoroughly found. You must teach me.",
      topper: "On your head, you say? Good Lord. So that’s where mine’s been. I’ve been bathing in it.",
      details: ["your thorough search"],
    ),
    sigh: twist(
      title: "Desmond has no hat",
      cover: "I haven’t really got a hat. It’s just that looking for one lets me stay a bit longer.",
      payoff: "Edith to Desmond: Then we’ll all look for your hat, dear. Very slowly. It might take years.",
      topper: "I’ll start in the tea caddy, and work slowly round to the sugar. That should see us to Easter.",
      details: ["our very slow search"],
    ),
    boo: twist(
      title: "What’s in Desmond’s hat",
      cover: "It’s the one with your silver teapot in. And the fish knives. Stand aside, madam.",
      payoff: "Edith to Desmond: Take your hat, and welcome. We’ve been trying to lose those fish knives since the wedding.",
      topper: "You’re our third burglar, dear. The other two brought the fish knives back.",
      details: ["the fish knives"],
    ),
  }),
}

const saturday = Cue {
  scene: :parlour,
  direction: "Walter raises his cup.",
  on_stage: Role.all,
  topic: "Saturday",
  speech: say("Walter to June: All in all, it’s been a very ordinary Saturday."),
  part: :fresh(BySign {
    laugh: twist(
      title: "Walter keeps a straight face",
      cover: "I nearly got through that with a straight face. Ordinary! In this house!",
      payoff: "June to Walter: “Ordinary!” Oh, Dad. Do the other one. Say “I expect tomorrow will be quiet.”",
      topper: "No, wait, let me sit down first. “Quiet!” Oh, he hasn’t even said it, and I’ve gone.",
      details: ["your quiet tomorrow"],
    ),
    gasp: twist(
      title: "It’s always Saturday",
      cover: "Just like yesterday. And the day before. Has anyone noticed that this room has only three walls?",
      payoff: "Vera to Walter: It’s always Saturday, Walter. There are people out there, in rows. Don’t look at them.",
      topper: "Now they’re laughing. Whole rows of them. And I’d always understood that we were a serious drama.",
      details: ["the people in rows"],
    ),
    applaud: twist(
      title: "The thousandth ordinary Saturday",
      cover: "Our thousandth in a row! They said that it couldn’t be kept up.",
      payoff: "Edith to Walter: A telegram from the Queen, for our thousandth Saturday. It says “Carry on.”",
      topper: "It’s not long, I know. But the Queen has to pay by the word, like anybody else.",
      details: ["the Queen’s telegram"],
    ),
    sigh: twist(
      title: "So few Saturdays",
      cover: "And one only gets so many. I wish I’d known that they were the good bit.",
      payoff: "June to Walter: There’s another Saturday next week, Dad. I’ve looked. Let’s waste it together.",
      topper: "I’ve drawn up a timetable. We start to waste it at nine sharp, with a break for lunch.",
      details: ["our plans for next week"],
    ),
    boo: twist(
      title: "Walter cancels Sunday",
      cover: "And tomorrow will be Monday. I’ve cancelled Sunday. You were all enjoying it too much.",
      payoff: "Edith to Walter: We’re having Sunday without you, Walter. You can have Monday on a tray.",
      topper: "It’ll be cold Monday, mind. And what you don’t finish, you’ll get on Tuesday as rissoles.",
      details: ["your Monday on a tray"],
    ),
  }),
}

const kettle = Cue {
  scene: :parlour,
  on_stage: Role.all,
  topic: "the kettle",
  speech: say("Edith to Walter: Well. I’ll put the kettle on."),
  part: :fresh(BySign {
    laugh: twist(
      title: "Edith’s catchphrase",
      cover: "There it is! That’s the one they came for. All together now: “I’ll put the kettle on!”",
      payoff: "Vera to Edith: Forty years in the theatre, and I’m upstaged by a kettle.",
      topper: "And it only has the one note. I was once upstaged by a mangle, but at least that could act.",
      details: ["my forty years in the theatre"],
    ),
    gasp: twist(
      title: "The last pot of tea",
      cover: "Four cups, I think. Yes, I know that there are five of us.",
      payoff: "Vera to Edith: I changed the cups round, Edith. I always do. Good night, everybody.",
      topper: "Or did I change the cups round twice? Oh dear. Nobody swallow.",
      details: ["my trick with the cups"],
    ),
    applaud: twist(
      title: "Edith saves the day",
      cover: "Somebody had to say it. No, please. Any mother would have done the same.",
      payoff: "Walter to Edith: Three cheers for Edith and her kettle! There’ll always be an England.",
      topper: "There’ll always be an England, and it will always be waiting for that thing to boil.",
      details: ["dear old England"],
    ),
    sigh: twist(
      title: "What the kettle means",
      cover: "It’s what I say instead of “I love you.” I’ve said it eleven times a day for twenty-six years.",
      payoff: "Walter to Edith: I know, my dear. I’ll put the kettle on too.",
      topper: "Eleven times a day, for twenty-six years. I do love you, Edith, but I can’t drink any more tea.",
      details: ["putting the kettle on too"],
    ),
    boo: twist(
      title: "Crimes against tea",
      cover: "And I shan’t warm the pot. I never have. And it’s been the same leaves since Easter.",
      payoff: "Walter to Edith: Step away from the kettle, Edith. There are some things that this country won’t stand for.",
      topper: "Since Easter! I thought that those leaves looked familiar. I’ve been calling one of them Gerald.",
      details: ["this country’s standards"],
    ),
  }),
}

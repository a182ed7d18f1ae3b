// The signs above the seats, and what each one makes of a line.

pub table Sign | label: Str | meaning: Str  | reaction: Str | quality: Str | attitude: Str {
  laugh        | "Laugh"    | "a joke"      | "Laughter"    | "comical"    | "laughing at"
  gasp         | "Gasp"     | "a clue"      | "Gasps"       | "sinister"   | "puzzling over"
  applaud      | "Applaud"  | "a triumph"   | "Applause"    | "splendid"   | "celebrating"
  sigh         | "Sigh"     | "a heartache" | "Sighs"       | "tragic"     | "weeping over"
  boo          | "Boo"      | "an outrage"  | "Boos"        | "shameful"   | "fuming about"
}

// One value for each sign, so that the writer can't leave a sign unanswered.
pub data BySign<T> { laugh: T, gasp: T, applaud: T, sigh: T, boo: T }

pub fn BySign.get(self, sign: Sign) -> read T {
  claim identical(result, [@laugh, @gasp, @applaud, @sigh, @boo][Int(sign)])

  match sign {
    :laugh => @laugh
    :gasp => @gasp
    :applaud => @applaud
    :sigh => @sigh
    :boo => @boo
  }
}

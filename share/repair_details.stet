// What someone says when they report a repair.

pub table Severity | title: Str | effect: Str {
  serious          | "Serious"  | "No guest is checked in until it's repaired."
  minor            | "Minor"    | "The room can still be used."
}

pub type RepairNote = Text
  where not it.is_blank() and it.char_count() <= 300,
    "Say what needs repair, in up to 300 characters."

// What an instructor writes about a task.

// A checklist goes through the areas in this order.
pub table Area | title: Str {
  bedroom      | "Bedroom"
  bathroom     | "Bathroom"
  fittings     | "Fixtures and fittings"
  finish       | "Finishing touches"
}

pub type Title = Text
  where not it.is_blank() and it.char_count() <= 80, "Name the task, in up to 80 characters."

pub type Standard = Text where it.char_count() <= 300, "Keep the standard to 300 characters."

// `standard` says what the task looks like when it's done well.
pub data TaskDetails { title: Title, standard: Standard, area: Area = :bedroom, is_safety: Bool }

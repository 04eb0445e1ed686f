// A list that a new hotel can start from, and then make its own.
import ../share/task_details { Area, Standard, TaskDetails, Title }

pub const standard_tasks: List<TaskDetails> = [
  task(:bedroom, "Make the bed", "Fresh linen, tight corners, and pillow openings facing inward."),
  task(
    :bedroom,
    "Dust the surfaces",
    "Include the headboard, the lamps and the top of the wardrobe.",
  ),
  task(:bedroom, "Vacuum the floor", "Under the bed and along the edges, ending at the door."),
  task(:bedroom, "Search for sharps", "No glass, needles or medicine anywhere.", is_safety: true),
  task(:bathroom, "Clean the shower and basin", "No hair, soap or water marks."),
  task(
    :bathroom,
    "Disinfect the toilet",
    "Leave the disinfectant for its full time.",
    is_safety: true,
  ),
  task(:bathroom, "Replace the towels", "Two of each size, with the folds facing out."),
  task(
    :fittings,
    "Test the smoke alarm",
    "It's uncovered, and sounds when pressed.",
    is_safety: true,
  ),
  task(:fittings, "Try the lights and television", "Every bulb works, and so does the remote."),
  task(:finish, "Restock the tea tray", "Clean cups, an empty kettle, and two of everything."),
  task(:finish, "Empty the bins", "Wiped clean, with a new liner."),
  task(:finish, "Set the room for arrival", "Curtains even, and the welcome card on the desk."),
]

fn task(area: Area, title: Title, standard: Standard, is_safety: Bool = false) -> TaskDetails {
  TaskDetails { title, standard, area, is_safety }
}

# Notes

## Rules that must always hold

### Who may see and do what
- **A student** sees the board, takes a room that needs preparing, and declares their own rooms finished. They see their own results, and nobody else's, apart from what has to be corrected in a room that they have. They see the open repairs of a room that they have, and can report one there while it isn't ready.
- **Reception** sees which rooms are ready, checks guests in and out, undoes check-ins, says when a guest is waiting, takes rooms out of service, and reports and closes repairs in any room. They see nobody's results, nor who has a room.
- **An instructor** lists the tasks and rooms, assigns rooms, inspects them, and sees every student's results. They can do reception's work, and invite students.
- **An admin** is an instructor who also gives out roles. Nobody joins without an invitation. Only an admin sends again or withdraws an invitation that isn't a student's, or disables or enables someone who has yet to accept one, since disabling ends their link.

### What is inspected
- Every safety task is inspected in every room. So is a task that any student who has had the room missed last time. A student who put a room back on the board no longer counts as having had it.
- Any other task may be inspected, and may be skipped. A longer run of passes never makes it likelier.
- A student can't learn what was drawn until it has been inspected.
- A room has one student at a time, and its tasks are drawn once. Declaring it finished again never changes them.

### Inspections
- Only an instructor passes a task, sends it back or marks it "Needs repair", and never in a room that they had as a student. A verdict is never changed or removed.
- Once an inspection has begun, the room can't be taken back or handed over until the verdicts are saved.
- Nobody saves an inspection that someone else began without being asked first. The question names whoever began, and says that they may have found something that isn't saved. Cancelling saves nothing and keeps the marks. Going on is allowed, so that no room is stuck.
- A room is ready only when an instructor has released it, having passed everything that was to be inspected. That takes an instructor even if the sheet is empty.

### Students' records
- Only an inspection changes a record, and a verdict counts as this table says. "Its finishers" are the students who declared the room finished before its first inspection.

  | The verdict | A pass counts for | A miss counts once for |
  |-|-|-|
  | The first on that task in that preparation | Its finisher, or nobody if there are several | Each of its finishers |
  | Any later one, as after a correction, a repair or an earlier pass | Nobody | The student who has the room |

- "Needs repair" is neither a pass nor a miss, and counts for nobody.
- Only a pass that counts lengthens a run or clears a miss, and only in a room that was first declared finished after that miss was found.

### Guests
- A guest is only checked in to a room that's ready, has passed every task that's a safety task on the checklist at that moment, has no open serious repair, and has been released since its last one was closed.
- When a safety task is added or restored, or a task is marked as safety, each ready room in which it hasn't passed goes back to "To inspect", but no occupied one does. Nothing is drawn again, what has passed stays passed, and only an instructor releases the room, even if the mark is removed.
- Only a room's present check-in can be undone, only in its first ten minutes by the server's clock, and only by reception or an instructor, whoever made it.
- Undoing makes the room "Ready" as it was before, with the same time of release, the same student and any "Guest waiting" mark. But it's "Awaiting repair" if a serious repair is open. Otherwise it's "To inspect" if one was closed since the check-in, or if it hasn't passed a task that's now a safety task.
- Undoing changes no draw, no verdict, and no student's record, totals or recent rooms.

### Repairs
- A repair stays open, whatever happens to its room, until reception or an instructor closes it. It's never edited, reopened or removed, and its room can't be removed.
- Reporting, marking or closing a repair never changes a student's record or a room's draw.
- Only instructors see who reported a repair, or which task it's for, since those would give away who has a room and what was drawn. But a report of a student's own work names the instructor and the task that needed repair, without the repair's note.
- A ready room is "Awaiting repair" as soon as a serious repair is reported. So is a room whose inspection is saved with nothing sent back, while a serious repair is open. It can't then be finished, taken back, handed over or inspected, and it goes to "To inspect" when its last serious repair is closed. No repair changes any other status.
- Saving a "Needs repair" mark opens a serious repair for that task, unless it already has one open in that room. While that's open, the task can't be passed there, even in a later preparation. It isn't for the student to correct, and it stays on the sheets of the preparation in which it was marked until it passes.
- If a serious repair has been reported or closed in a room since the instructor's first mark on its sheet, their next press saves nothing, and says that the repairs have changed. That holds whether the sheet stayed open, was left, was reloaded or was offline, and it comes before any question about who began. Their marks and notes stay, and the press after that saves, unless it has happened again. A sheet with no marks goes by when it was last opened, and marks from a build that didn't count repairs go by a time before any.

## Other rules that a user would notice

### Preparing a room
- Ticks are the student's own aid. They don't affect the draw, and a room can be finished without them.
- A student can take a room back while it waits for an instructor to begin.
- Once a room has been declared finished, it can't be put back on the board. If it's taken back or sent back, an instructor can hand it to another student.
- Rooms with a guest waiting are first in the queue for inspection, and then those that have waited longest.
- A room that's held back, or whose last serious repair has been closed, waits like any other. It joins the end of the queue, its sheet has any task that its students have missed since and that hasn't passed there, and reception sees it as being prepared. If its student takes it back, it's "Being prepared", since there's nothing to correct.

### The sheet
- A task that's missed, or marked as safety, after a room's draw joins that room's sheet, and leaves it once it's no longer required. An ordinary task that's added after the draw doesn't join it, and a miss doesn't hold back a room that's already ready.
- A retired task isn't drawn again, but is still inspected where it was already drawn, sent back or marked "Needs repair".
- Sending a task back takes a note that says what to correct. A task that has passed isn't on the sheet again after a correction.
- On any sheet, an instructor can also send back any other task on the checklist, even one that passed earlier in that room, but can't pass it there. That mark can be removed before saving. A "Send back" or "Needs repair" mark on a task that leaves the sheet also stays until it's removed.
- A sheet lists, with its note, each serious repair that was closed in that room since the room's last inspection was saved, even in an earlier preparation, or all of them if it has never been inspected. They're oldest first, and it says to check them before releasing the room. They take no mark, and no repair puts its task on a later preparation's sheet.
- A press is stopped once if, at any time while its sheet was open, the tasks changed, or the room gained its first serious repair or lost its last or a task's.
- An inspection is saved as a whole. Until then its marks and notes are only in that instructor's browser, where they last until they sign out.
- If an inspection is saved without an instructor's "Send back" or "Needs repair" marks, even by themselves from another browser, the room's page shows them those marks and notes, and who saved first. It does so in the browser that has the marks, even in a later preparation, until they dismiss it or sign out.

### Results
- Each of a room's finishers sees its first inspection, and has the room in their totals and recent rooms. A student who only had the room doesn't.
- "Right first time" goes by a room's first inspection alone, and a task that needs repair doesn't spoil it.
- A report lists the tasks that needed repair apart, and leaves them out of "2 of 3 passed".
- A student's page lists the ten rooms whose first inspections were saved last, newest first, even if the clock has been set back.
- If a room changed hands under a build that saved only its first finisher, whoever has it counts as a finisher too if it was waiting for its first inspection, or was ready after just one.

### The board and the desk
- A tile's time says what happened then, as in "Released 5 minutes ago". From when a room is taken back until it's finished again, its tile and its page say "Taken back", to that student and to instructors. Anyone else sees when work began, or when it was sent back if they have taken it over. So does everyone, if an older build saved the taking back.
- A room can't be taken out of service while a guest has it, or while a student does and it's neither ready nor awaiting repair.
- Everyone sees "Awaiting repair" and its count. Reception or an instructor can take such a room out of service, or have it prepared again. Either ends that preparation, and its results stay.
- For ten minutes after a check-in, even through a restart, its tile has "Undo check-in". That asks first, and says that it's only for a room that the guest hasn't used. If the room isn't then ready, they're told. A board that's already open may have the button for longer, and the refusal then says to check the room out instead.
- A check-in can't be undone while the server's clock is set back to more than a minute before it, since its age is then unknown. Nor can one that was made by a build without "Undo check-in".

### Reporting and closing repairs
- A repair is serious or minor, and has a note of up to 300 characters that isn't blank. Marking a task "Needs repair" again takes no note while its repair is open.
- Closing a repair asks first, since it can't be undone. Closing one that's already closed changes nothing.
- Reception and instructors have a Repairs page. It lists the open repairs, serious before minor and then oldest first, and below them the twenty closed last, newest first, even if the clock has been set back. Their tiles show how many are open, and how many of those are serious.
- A room's open repairs are shown with its checklist, its corrections and its sheet, until that preparation is over.

### Tasks, rooms and people
- Before a change to the tasks holds rooms back, the instructor is told how many, and can cancel. If that's another number by the time they go on, nothing is saved, unless it's none.
- No two tasks have the same name, even if one is retired.
- Room numbers are unique, whatever their case, and up to 100 rooms can be added at a time. A room that has a history can be taken out of service, but not removed.
- A student who is disabled or given another role leaves the class list, but keeps their record and any room that they have, until an instructor hands it over or puts it back.
- Anyone can ask for a new password for someone who has only been invited. That replaces the link with one that's mailed to the same address, and the role stays.

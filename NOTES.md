# Notes

## Open questions for the owner
None.

## Rules that always hold
Who may see and do what:
- **A student** sees the board, takes a room that needs preparing, and declares their own rooms finished. They see their own results, and nobody else's, apart from what has to be corrected in a room that they have. They see the open repairs of a room that they have, and can report one there while it isn't ready.
- **Reception** sees which rooms are ready, checks guests in and out, undoes check-ins, says when a guest is waiting, takes rooms out of service, and reports and closes repairs in any room. They see nobody's results, nor who has a room.
- **An instructor** lists the tasks and rooms, assigns rooms, inspects them, and sees every student's results. They can do reception's work, and invite students.
- **An admin** is an instructor who also gives out roles. Nobody joins without an invitation. Only an admin sends again or withdraws an invitation that isn't a student's. The same goes for disabling or enabling someone who has yet to accept one, since disabling ends their link.

Inspections:
- Every safety task is inspected in every room.
- A task is inspected if any student who has had the room failed it last time. A student who put a room back on the board no longer counts as having had it.
- Any other task may be inspected, and may be skipped. A longer run of passes never makes it likelier.
- A student can't learn which of those will be checked before they finish.
- A room's tasks are drawn once. Declaring it finished again never changes them.
- Only an instructor passes a task, sends it back or marks it "Needs repair", and a verdict is never changed or removed.
- Nobody inspects a room that they had as a student.
- Once an inspection has begun, the room can't be taken back or handed over until the verdicts are saved.
- Nobody saves an inspection that someone else began without being asked first.
- A room is ready only when an instructor has passed everything that was to be inspected.
- Only an inspection changes a student's record. Correcting a miss doesn't count as a pass.
- A first look at a task counts for the students who declared the room finished before its first inspection. If that's several, a miss counts once for each, and a pass for none.
- Only a student's own pass, in a room that nobody else declared finished before its first inspection, lengthens their run or clears their miss.

Rooms:
- A room has one student at a time.
- A guest is only checked in to a room that's ready, and has passed every task that's a safety task on the checklist at that moment.
- When a safety task is added or restored, or a task is marked as safety, each ready room in which it hasn't passed goes back to "To inspect". Nothing is drawn again, what has passed stays passed, and only an instructor releases it, even if the mark is removed. Occupied rooms are left alone.

Undoing a check-in:
- Only a room's present check-in can be undone, only in its first ten minutes by the server's clock, and only by reception or an instructor, whoever made it. A refusal changes nothing.
- It changes no draw, no verdict, and no student's record, totals or recent rooms.
- The room is "Ready" as it was before, with the same time of release, the same student and any "Guest waiting" mark, apart from the next rule.
- It's no way round a repair or a safety task. If a serious repair is open, the room is "Awaiting repair". Otherwise it's "To inspect" if one was reported and closed since the check-in, or if it hasn't passed a task that's now a safety task.

Repairs:
- No guest is checked in to a room that has an open serious repair, or that an instructor hasn't released since its last one was closed.
- No room is released on marks from before a serious repair was reported or closed there, unless the instructor has been told.
- Reporting, marking or closing a repair never changes a student's record or a room's draw.
- Repairs don't tell a student what was drawn before it's inspected, or tell reception who has a room. Only instructors see who reported a repair, or which task it's for, except that a report of a student's own work names the task that needed repair and the instructor. It leaves out the repair's note.
- A repair stays open, whatever happens to its room, until reception or an instructor closes it. It's never edited, reopened or removed, and its room can't be removed.
- A ready room is "Awaiting repair" as soon as a serious repair is reported. So is a room whose inspection is saved with nothing sent back, while a serious repair is open. Any other room keeps its status, and a minor repair changes none.
- A room that's awaiting repair can't be finished, taken back, handed over or inspected. When its last serious repair is closed it goes to "To inspect", and only an instructor releases it, even if its sheet is empty. Closing a repair changes no other status.
- Saving a "Needs repair" mark opens a serious repair for that task, unless it already has one open in that room. While that's open, the task can't be passed there, even in a later preparation.
- That mark is neither a pass nor a miss, and isn't for the student to correct. The task stays on that preparation's sheets until it passes. A later look at it counts as a correction does: a pass for nobody, and a miss for the student who has the room.

## Other rules that a user would notice
- A beginner's chance is 80% and not 100%, or they would know what will be checked.
- If a miss is found, or a task is marked as safety, after a room's tasks were drawn, the draw stays as it was and that task is inspected as well. A miss doesn't hold back a room that's already ready, and stops being inspected once a later room has cleared it.
- An ordinary task that's added after the draw isn't on that room's sheet.
- A miss is "last time" until the task passes in a room that was first declared finished after that miss was found.
- After a handover, the misses of every student who has had the room are inspected, since any of them may have done the task.
- Before a change to the tasks holds rooms back, the instructor is told how many, and can cancel. If that's another number by the time they go on, nothing is saved, unless it's none.
- As the server starts, it holds back any ready room that an older build left without a pass of some safety task.
- A room that's held back, or whose last serious repair has been closed, waits like any other. It joins the end of the queue, its sheet has any task that its students have missed since and that hasn't passed there, and reception sees it as being prepared. If its student takes it back, it's "Being prepared", since there's nothing to correct.
- "Right first time" goes by a room's first inspection alone, and a task that needs repair doesn't spoil it.
- A student sees what was drawn only once it has been inspected, so they can't go back and polish just those tasks.
- Ticks are the student's own aid. They don't affect the draw, and a room can be finished without them.
- A student can take a room back while it waits for an instructor to begin.
- Once a room has been declared finished, it can't be given up. If it's taken back or sent back, an instructor can hand it to another student, with the same draw.
- Each student who declared a room finished before its first inspection sees that inspection, and has the room in their totals and recent rooms. One who only had the room doesn't.
- A correction that's sent back is another miss, for the student who made it.
- Sending a task back takes a note that says what to correct. A task that has passed isn't on the sheet again after a correction.
- On any sheet, an instructor can also send back any other task on the checklist, even one that passed earlier in that room, and can remove that mark before saving. The task can't be passed on that sheet. It's a miss like any other, and if it had already passed, it's for the student who has the room.
- A task that joined the sheet after the draw leaves it once it's no longer required. A mark to send it back, or that it needs repair, stays until it's removed.
- If nothing at all is drawn, an instructor still has to release the room.
- A retired task isn't drawn again, but is still inspected where it was already drawn, sent back or marked "Needs repair". Editing, retiring or restoring a task keeps the students' records of it.
- Rooms with a guest waiting are first in the queue for inspection, and then those that have waited longest.
- A student's page lists the ten rooms whose first inspections were saved last, newest first, even if the clock has been set back.
- Room numbers are unique, whatever their case. A room that has a history can be taken out of service, but not removed.
- A room can't be taken out of service while a guest has it, or while a student does and it's neither ready nor awaiting repair.
- An inspection is saved as a whole. Until then its marks and notes are only in that instructor's browser, where they last until they sign out.
- The question about saving an inspection that someone else began names them, and says that they may have found something that isn't saved. Cancelling saves nothing and keeps the marks. Going on is allowed, so that no room is stuck. If the repairs have changed too, that's said first.
- An instructor who is left with "Send back" or "Needs repair" marks when that inspection is saved sees them and their notes on that room's page, with word that they weren't saved and who saved first. That's in the browser that has the marks, even in a later preparation, until they dismiss it or sign out. It includes marks that they saved over themselves, from another browser.
- A student who is disabled or given another role leaves the class list, but keeps their record and any room that they have, until an instructor hands it over or puts it back.
- No two tasks have the same name, even if one is retired. Up to 100 rooms can be added at a time.
- A repair is serious or minor, and has a note of up to 300 characters that isn't blank. Marking a task "Needs repair" again takes no note while its repair is open. Closing a repair that's already closed changes nothing.
- Everyone sees "Awaiting repair" and its count. Reception or an instructor can take such a room out of service, or have it prepared again. Either ends that preparation, and its results stay.
- A report lists the tasks that needed repair apart, and leaves them out of "2 of 3 passed".
- Closing a repair asks first, since it can't be undone.
- An open repair doesn't put its task on a later preparation's sheet.
- If a serious repair has been reported or closed in a room since the instructor's first mark on its sheet, their next press saves nothing, and says that the repairs have changed. That holds whether the sheet stayed open, was left, was reloaded or was offline. Their marks and notes stay, and the press after that saves, unless it has happened again.
- A sheet lists, with its note, each serious repair that was closed in that room since the room's last inspection was saved, even in an earlier preparation, or all of them if it has never been inspected. They're oldest first, and it says to check them before releasing the room. They take no mark, and put no task on the sheet. Only instructors see that list.
- A sheet that's saved with no marks goes by when it was last opened, and an older build's marks count as from before any repair.
- A press is also stopped once if, while its sheet was open, the tasks changed, or the room gained its first serious repair or lost its last or a task's.
- Reception and instructors have a Repairs page. It lists the open repairs, serious before minor and then oldest first, and below them the twenty closed last, newest first, even if the clock has been set back. Their tiles show how many are open, and how many of those are serious.
- A room's open repairs are shown with its checklist, its corrections and its sheet, until that preparation is over.
- For ten minutes after a check-in, its tile has "Undo check-in" for reception and instructors. That asks first, and says that it's only for a room that the guest hasn't used. If the room isn't then ready, they're told.
- Each check-in has its own ten minutes, which a restart doesn't change. After them, a board that's already open may still have the button, and the refusal says to check the room out instead.
- A check-in can't be undone while the server's clock is set back to more than a minute before it, since its age is then unknown. Nor can one that was made by a build without "Undo check-in".
- A tile's time says what happened then, as in "Released 5 minutes ago". From when a room is taken back until it's finished again, its tile and its page say "Taken back", to that student and to instructors. Anyone else sees when work began, or when it was sent back if they have taken it over. So does everyone, if an older build saved the taking back.
- Anyone can ask for a new password for someone who has only been invited. That replaces the link with one that's mailed to the same address, and the role stays.
- If a room changed hands under a build that saved only its first finisher, whoever has it counts as a finisher too if it was waiting for its first inspection, or was ready after just one.

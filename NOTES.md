# Notes

## Open questions for the owner
- **Should an instructor be able to disable someone who has yet to accept an invitation to reception?** They can't, and nor can they enable them. Disabling ends the link, so it would be another way to withdraw the invitation.
- **Should asking for a new password work for someone who has only been invited?** It does, and anyone can ask. That replaces the link with one that's mailed to the same address, and the role stays.
- **Who finished a room that changed hands under an older build?** That build only saved the first finisher. If the room was waiting for its first inspection, or was ready after just one, whoever has it counts as well from now on. Any other earlier finish is unknown, so it doesn't count.

## Rules that always hold
Who may see and do what:
- **A student** sees the board, takes a room that needs preparing, and declares their own rooms finished. They see their own results, and nobody else's, apart from what has to be corrected in a room that they have.
- **Reception** sees which rooms are ready, checks guests in and out, says when a guest is waiting, and takes rooms out of service. They see nobody's results, nor who has a room.
- **An instructor** lists the tasks and rooms, assigns rooms, inspects them, and sees every student's results. They can do reception's work, and invite students.
- **An admin** is an instructor who also gives out roles. Nobody joins without an invitation. Only an admin sends again or withdraws an invitation that isn't a student's. The same goes for disabling or enabling someone who has yet to accept one, since disabling ends their link.

Inspections:
- Every safety task is inspected in every room.
- A task is inspected if any student who has had the room failed it last time.
- Any other task may be inspected, and may be skipped. A longer run of passes never makes it likelier.
- A student can't learn which of those will be checked before they finish.
- A room's tasks are drawn once. Declaring it finished again never changes them.
- Only an instructor passes a task or sends it back, and a verdict is never changed or removed.
- Nobody inspects a room that they had as a student, unless they put it back on the board.
- Once an inspection has begun, the room can't be taken back or handed over until the verdicts are saved.
- A room is ready only when an instructor has passed everything that was to be inspected.
- Only an inspection changes a student's record. Correcting a miss doesn't count as a pass.
- A first look at a task counts for the students who declared the room finished before its first inspection. If that's several, a miss counts once for each, and a pass for none.
- Only a student's own pass, in a room that nobody else declared finished before its first inspection, lengthens their run or clears their miss.

Rooms:
- A room has one student at a time.
- A guest is only checked in to a room that's ready, and has passed every task that's a safety task on the checklist at that moment.
- When a safety task is added or restored, or a task is marked as safety, each ready room in which it hasn't passed goes back to "To inspect". Nothing is drawn again, what has passed stays passed, and only an instructor releases it, even if the mark is removed. Occupied rooms are left alone.

## Other rules that a user would notice
- A beginner's chance is 80% and not 100%, or they would know what will be checked.
- If a miss is found, or a task is marked as safety, after a room's tasks were drawn, the draw stays as it was and that task is inspected as well. A miss doesn't hold back a room that's already ready, and stops being inspected once a later room has cleared it.
- An ordinary task that's added after the draw isn't on that room's sheet.
- A miss is "last time" until the task passes in a room that was first declared finished after that miss was found.
- After a handover, the misses of every student who has had the room are inspected, since any of them may have done the task.
- Before a change to the tasks holds rooms back, the instructor is told how many, and can cancel. If that's another number by the time they go on, nothing is saved, unless it's none.
- As the server starts, it holds back any ready room that an older build left without a pass of some safety task.
- A room that's held back waits like any other. It joins the end of the queue, its sheet has any task that its students have missed since and that hasn't passed there, and reception sees it as being prepared. If its student takes it back, it's "Being prepared", since there's nothing to correct.
- "Right first time" goes by a room's first inspection alone.
- A student sees what was drawn only once it has been inspected, so they can't go back and polish just those tasks.
- Ticks are the student's own aid. They don't affect the draw, and a room can be finished without them.
- A student can take a room back while it waits for an instructor to begin.
- Once a room has been declared finished, it can't be given up. If it's taken back or sent back, an instructor can hand it to another student, with the same draw.
- Each student who declared a room finished before its first inspection sees that inspection, and has the room in their totals and recent rooms. One who only had the room doesn't.
- A correction that's sent back is another miss, for the student who made it.
- Sending a task back takes a note that says what to correct. A task that has passed isn't on the sheet again after a correction.
- On any sheet, an instructor can also send back any other task on the checklist, even one that passed earlier in that room, and can remove that mark before saving. The task can't be passed on that sheet. It's a miss like any other, and if it had already passed, it's for the student who has the room.
- A task that joined the sheet after the draw leaves it once it's no longer required. A mark to send it back stays until it's removed.
- If nothing at all is drawn, an instructor still has to release the room.
- A retired task isn't drawn again, but is still inspected where it was already drawn or sent back. Editing, retiring or restoring a task keeps the students' records of it.
- Rooms with a guest waiting are first in the queue for inspection, and then those that have waited longest.
- A student's page lists the ten rooms whose first inspections were saved last, newest first, even if the clock has been set back.
- Room numbers are unique, whatever their case. A room that has a history can be taken out of service, but not removed.
- A room can't be taken out of service while a student or a guest has it.
- An inspection is saved as a whole. Until then its marks and notes are only in that instructor's browser, where they last until they sign out.
- A student who is disabled or given another role leaves the class list, but keeps their record and any room that they have, until an instructor hands it over or puts it back.
- No two tasks have the same name, even if one is retired. Up to 100 rooms can be added at a time.

# Reviews

## 2027-01-08, at commit 3c98160
I read the server, the page and the claims, and tried the built server by HTTP and in Chromium:
- Visitors, reception and another student asking for a student's work, sheet and record; an instructor changing accounts that aren't theirs to change; two admins disabling each other.
- Seven callers on six rooms for a minute, with three kills. No call got a 500, no reported repair was lost, and no ready room had a serious one.
- Repeated requests, a double click on "Check in", a lost reply to an undo, the clock set back, and dialogs and sheets whose room changed while they were open.
- Odd room names and notes, a phone's width, and 2,000 rooms with 100 tasks. Holding 1,999 back took 0.3 s, and a check-in showed on that board in 0.5 s. The six mastered tasks that I counted were drawn in 14% to 17% of those rooms.

I found one small bug, and none in the draws, the records or who may do what.

### Bug: a task that was saved is reported as perhaps not saved
- **Input:** have a ready room. As an instructor, open Tasks, press "Add a task", type "Locks", tick "This task affects safety", and press "Save" and then "Save and hold back".
- **Right answer:** the dialog closes with no warning, as it does when no room is held back, since the task was saved.
- **What it did:** it saved the task and held the room back, and then showed "This page has changed, and your text may not have been saved. You had typed: “Locks”", with a Dismiss button. So the instructor is told to doubt a safety change that has taken effect. Editing a task's name while marking it as safety does the same. It happened on every try, in Chromium and in a scene.

### For the owner to decide
I saw each of these. They may be deliberate, but could hurt someone.
1. **Should a second instructor be able to save over an inspection that's under way?** One marks the alarm "Send back", with "No battery". Another's board still offers "Inspect", and their sheet only says "inspection begun by …" in its heading. They pass everything, the room is "Ready", and a guest can be checked in. The first one's sheet disappears. Their note is quoted if they typed it on that page, but if they had reloaded since, it goes with no warning.
2. **Should a repair that's reported by hand have anything checked again?** Reception reports "Smoke alarm is dead" as serious in a ready room, and closes it. The instructor's sheet is empty, since the alarm passed before it broke. It doesn't show the closed repair either, so the room can be released without anyone retesting the alarm.
3. **Should a miss follow a room that's put back on the board?** A student who missed "Bed" takes a room, ticks the bed and puts the room back, and another student finishes it. The bed went uninspected in 17 of 30 such rooms. After a handover it's always inspected. NOTES.md says "any student who has had the room", with no exception for this.
4. **Should setting the clock back reopen an undo?** 65 minutes after a check-in, the server's clock is set back an hour. "Undo check-in" is offered again, and makes the used room "Ready". The ticket does say "by the server's clock".
5. **Do any rooms have names like 3-12?** Such a name is always read as a range: "3-12" adds ten rooms, "1-01" adds a room called "1", and "2-01" is refused.
6. **How should two students with one name be told apart?** "Assign" and "Hand over" list "Sam Lee" twice with nothing else, and a name can't be changed once its invitation is accepted.
7. **Should a room's own page say when that preparation is over?** Left open, it still says "Room 103, Ready" after a guest has been checked in and out. The board is right.

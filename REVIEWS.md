# Reviews

## 2027-01-08, at commit 3c98160
I read the server, the page and the claims, and tried the built server by HTTP and in Chromium:
- Visitors, reception and another student asking for a student's work, sheet and record; an instructor changing accounts that aren't theirs to change; two admins disabling each other.
- Seven callers on six rooms for a minute, with three kills. No call got a 500, no reported repair was lost, and no ready room had a serious one.
- Repeated requests, a double click on "Check in", a lost reply to an undo, the clock set back, and dialogs and sheets whose room changed while they were open.
- Odd room names and notes, a phone's width, and 2,000 rooms with 100 tasks. Holding 1,999 back took 0.3 s, and a check-in showed on that board in 0.5 s. The six mastered tasks that I counted were drawn in 14% to 17% of those rooms.

I found one small bug, and none in the draws, the records or who may do what.

### Bug: a task that was saved is reported as perhaps not saved
- **Input:** have a ready room. As an instructor, open Tasks, press "Add a task", type "Locks", tick "This task affects safety", and press "Save" and then "Save and hold back".
- **Right answer:** the dialog closes with no warning, as it does when no room is held back, since the task was saved.
- **What it did:** it saved the task and held the room back, and then showed "This page has changed, and your text may not have been saved. You had typed: “Locks”", with a Dismiss button. So the instructor is told to doubt a safety change that has taken effect. Editing a task's name while marking it as safety does the same. It happened on every try, in Chromium and in a scene.

### For the owner to decide
I saw each of these. They may be deliberate, but could hurt someone.
1. **Should a second instructor be able to save over an inspection that's under way?** One marks the alarm "Send back", with "No battery". Another's board still offers "Inspect", and their sheet only says "inspection begun by …" in its heading. They pass everything, the room is "Ready", and a guest can be checked in. The first one's sheet disappears. Their note is quoted if they typed it on that page, but if they had reloaded since, it goes with no warning.
2. **Should a repair that's reported by hand have anything checked again?** Reception reports "Smoke alarm is dead" as serious in a ready room, and closes it. The instructor's sheet is empty, since the alarm passed before it broke. It doesn't show the closed repair either, so the room can be released without anyone retesting the alarm.
3. **Should a miss follow a room that's put back on the board?** A student who missed "Bed" takes a room, ticks the bed and puts the room back, and another student finishes it. The bed went uninspected in 17 of 30 such rooms. After a handover it's always inspected. NOTES.md says "any student who has had the room", with no exception for this.
4. **Should setting the clock back reopen an undo?** 65 minutes after a check-in, the server's clock is set back an hour. "Undo check-in" is offered again, and makes the used room "Ready". The ticket does say "by the server's clock".
5. **Do any rooms have names like 3-12?** Such a name is always read as a range: "3-12" adds ten rooms, "1-01" adds a room called "1", and "2-01" is refused.
6. **How should two students with one name be told apart?** "Assign" and "Hand over" list "Sam Lee" twice with nothing else, and a name can't be changed once its invitation is accepted.
7. **Should a room's own page say when that preparation is over?** Left open, it still says "Room 103, Ready" after a guest has been checked in and out. The board is right.

## 2027-01-08, second review, at commit 0ec130a
I looked where the first review didn't, using the built server by HTTP and in Chromium, and a few scenes:
- Unsaved marks on a sheet: leaving and coming back, jumping between two sheets by the history, two tabs, full storage, a slow save, and another person signing in on that browser.
- Open pages through a 75-second outage, going offline, a role change and an ended session. "Undo check-in" after ten real minutes, by link and by Back. Random presses as a student, reception and an admin.
- Hotels that three older builds had filled at random, opened in this one and worked on for 1,200 more steps each. Going back to the older build is refused.
- Mail through a relay that refused one address, hung on another and went down, with 40 invitations queued at a kill. All 40 then arrived and worked. Also README.md's first run, and ADMIN_EMAIL naming someone who's already there.
- The data file cut short, damaged, missing or in use. The server either refuses to start, or logs what it dropped.
- 50,000 preparations with 500 students, where the lists took under 30 ms and a restart 2 s. A sheet of 300 tasks with the longest notes took 2.5 s to begin and save, on its 15th round.

I couldn't try backups, since this copy of Stet lacks the tool behind `stet deploy docker`. I found two bugs.

### Bug: an instructor who left a sheet isn't told that its room's repairs changed
- **Input:** an instructor presses "Inspect" on 101, marks every task "Pass", including the alarm, and goes to the Board without saving. Reception reports "Alarm fell off" as serious in 101, and later closes it. The instructor presses "Inspect" again, and then "Release the room".
- **Right answer:** they're told first. NOTES.md says "If a sheet's room gains its first serious repair, or loses its last or a task's, the instructor is told before anything is saved." That does happen if the sheet stays open and online.
- **What it did:** the sheet came back with every "Pass" still marked and no word of the repair, and the first press released the room. A guest was then checked in, on a pass of the alarm from before it fell off. The same happens if the sheet stays open but is offline while the repair comes and goes.
- **Also:** if the repair was already open when they marked the sheet, and is closed while they're on the Board, the only sign is that the repair is no longer listed and "Hold for repair" has become "Release the room".

### Small bug: taking a room back gives its tile a false time
- **Input:** at 9:00 an instructor sends 101 back, and its student also takes 102. At 9:40 the student finishes both, and takes both back, as "I forgot something" does. The instructor looks at the board at 9:42.
- **Right answer:** "Sent back 42 minutes ago" and "Work began 42 minutes ago", or words that say they were taken back. NOTES.md says "A tile's time says what happened then".
- **What it did:** the tiles said "Sent back 2 minutes ago" and "Work began 2 minutes ago". Nobody sent 101 back then, and its own page dates the only inspection 42 minutes ago.

### For the owner to decide
I saw each of these too. The numbers go on from the first review's.

8. **Should rewriting a safety task have it checked again?** Change "Alarm" to "Alarm and CO detector". Nothing is asked, ready rooms stay "Ready", and their old reports now say that "Alarm and CO detector" passed. An unsaved "Pass" carries over to a new wording as well. Adding the detector as a new safety task would have held those rooms back.
9. **Should a student be able to fix the draws of many rooms in advance?** With a run of 10 for the bed, a student took 100 rooms, finished each and took it back. They then missed the bed elsewhere, and passed it once. Their page said 80%, but the bed was inspected in 10 of those 100 rooms. Nothing limits how many rooms a student holds, and those can't be put back on the board or taken out of service, only handed over one by one.
10. **Should a student be shown a miss that's found after their room was handed over?** Ann's room is sent back for the alarm and handed to Bo. His earlier miss of "Towels" puts that on the next sheet, where it's sent back. That counts against Ann, as NOTES.md says, and her page shows "Missed last time". But her report of the room doesn't mention the towels, and the room's page refuses her, so she can't find out where it was or read the note. Bo's report says "1 of 1 passed".
11. **Should the People page say when an invitation couldn't be delivered?** If the relay refuses the address, the person is listed as "invited" like anyone else, and only the server's log says that the mail was given up.

## The owner's answers
Questions 3 to 11 are settled as built.

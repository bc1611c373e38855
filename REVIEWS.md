# Reviews

## 2027-01-09, at 7e2f848

I read all of the server and the page, and tried them through scenes, the built server and Chromium.

- **The server:** a stranger, eight moves at once, restarts, a store that's cut short, odd names, dates and times, and a stay that's shared or has changed.
- **The page:** unsent visits that are continued, doubled, left overnight or met by another account. Also Back, lost replies, a correction during a move, and the log's search.
- **Size:** 200 turbines, 366 nights and 16,500 visits, with a stay of 2,570 visits moved eight times. Each screen that I timed took about a second or less.

I found no night, count or badge that breaks the rules, no way to change what isn't yours, and no panic.

### Bugs

In 1 and 2, R1 stands at T1, R2 stands at T2, and R3 is at base. NOTES.md's rule for both is: "A new visit's 'Where' follows the recorder that's chosen, until the surveyor gives a place. Coming from a turbine's screen gives that turbine." I saw each in a scene and in Chromium.

**1. The form replaces a place that the surveyor gave, once an unsent visit is continued.**

- Input: on T1's screen press "Log a visit", tick "Passed", and leave without sending. A minute or more later, press "Log a visit" on R1's screen, and then "Continue here". Change the recorder to R2, and press "Log visit".
- Right: "Where" stays T1, and the visit is refused because R2 is still at T2.
- Seen: "Where" turns to T2 with no message. The visit is saved there, so a test that was made at T1 speaks for T2's nights.
- In a scene, a place that was picked by hand was replaced too: from R1's screen set "Where" to T3 and back to T1, tick "Passed", reload, and choose R2.

**2. "Where" stops following the recorder, though the surveyor gave no place.**

- Input: from Visits press "Log a visit", choose R1, tick "Passed", and reload. Press "Continue here" if it's offered. Change the recorder to R3, and press "Log visit".
- Right: "Where" turns to Base, and R3 is checked at base. That's what happens without the reload.
- Seen: "Where" stays T1, and R3 is saved as set out at T1.
- It also happens with no reload. Open the form from R3's screen, and don't touch it while a colleague sets R3 out at T3. Then choose another recorder. "Where" stays T3, and one that was at base is saved as set out there.

**3. A move is accepted after a visit has joined the stay and left it again.** This one does little harm, since the stay that moves is the one that was shown.

- Input: R1 is at T1 from 1 to 11 August, in two visits. Ann opens the move, picks T2, and loses her signal. A visit on the 5th is logged and then struck out. Her signal returns, and she presses "Move it".
- Right: it's refused. NOTES.md says so if "a visit has joined it, left it or been corrected in any way, even if that was then undone".
- Seen: the stay moves. The server also accepts it when it's called directly. A page that stayed online does stop the first press.

### For the owner to decide

Each of these follows NOTES.md or isn't ruled out by it, but could hurt a user. I tried each. R1 is set out at T1 on 1 August with 20-night batteries and card, and is collected on the 11th.

- **Replacing a collection as NOTES.md advises can drop nights with no warning.** R1 is also collected at noon on the 5th and set out again in that minute, so T1 has ten covered nights. Log that collection again at noon, and strike the first one out. The new one now comes after the setting out, and T1 has four.
- **Correcting a visit's recorder turns nights that are known to be lost into covered ones.** A finding says that R1's batteries ran out from the 4th, so T1 has three covered nights. Correct both visits to R2. The finding stays with R1, and T1 has ten.
- **A finding can be charged to the wrong batteries.** They're found flat at 22:00 on the 4th, and fresh ones are fitted. A finding that gives the 4th as the first night missed then loses the 5th to the 10th too, and the setup counts the fresh ones as running out after 0 nights.
- **One visit by a colleague stops a stay from being moved,** as the open question in NOTES.md says. The ticket offers the move wherever "Correct" is.
- **The offer to continue or discard an unsent visit doesn't say which visit it is.** If it was begun from a recorder's or a turbine's screen, it may show only "Microphone test: Passed", with no recorder, place or day. It's easy to discard the wrong one.
- **A visit can't be begun with no signal.** "Log a visit" then says that the server can't be reached, even in a page that's already open.

## 2027-01-09, at 6a0ab2a

A second review, of what the first didn't try. I used scenes, the built server and Chromium. The first review's bugs aren't repeated here, and no code has changed since.

- **Accounts:** inviting again across ranks, withdrawing, disabling, two admins acting on each other at once, ADMIN_EMAIL set to an address that's in use, a mail relay that's down, and a session or a role that ends while a screen is open.
- **The setup:** odd numbers, two leads saving at once, and removing something while a form names it or while others log visits and findings.
- **The page:** the finding and correction forms through reloads and lost signal, sorting the tables, the CSV with odd names, a phone's screen, and readers in other languages and time zones.
- **The store:** upgrading data from 15dbb0c and 348c883 and going back, a second server on the same folder, and five kills amid 1,800 findings. Nothing that was acknowledged was lost.
- **Not tried:** backups, since `stet deploy docker` doesn't run on this machine.

I found no access hole, no lost data and no panic.

### Bugs

**1. A form that lost its signal before the visit was begun gives the visit an old day and time.** That can turn a lost night into a covered one. The first review found that the form can't be opened with no signal, so a surveyor has good reason to open it ahead.

- Input: the season is 20 February to 10 March, and needs 8 nights. R1 is set out at T1 on 20 February with 6-night batteries and a 20-night card. At 17:00 on 1 March Ann opens "Log a visit", touches nothing, and loses her signal. At 10:00 on the 2nd she chooses R1, "Passed" and fresh batteries. Her signal returns, and she presses "Log visit". A test passes on the 3rd.
- Right: the visit is on 2 March at 10:00, when she began it, or else she's asked to check the date. The batteries were flat on the night of the 1st, so T1 has 7 covered nights and is "On course". That's what the same steps give with a signal.
- Seen: the visit is saved for 1 March at 17:00. The night of the 1st is covered, and T1 has 8 and "Enough nights". The old date does show in its field, but nothing points to it. The only notice is "This page couldn't be brought up to date", which has gone by the time that she can send.
- That was a scene. In Chromium I opened two forms at dusk, took one offline, and began both four minutes later. The one with a signal warned of the dark. The other didn't, and its visit was saved as made by day.

**2. Sorting visits by "When", oldest first, puts each day's visits backwards.** I saw it in a scene and in Chromium. No night is affected.

- Input: R1 is set out at T1 on 1 August. On the 5th it's collected at 10:00, and set out at T2 at 11:00. On Visits, click "When" once.
- Right: the 1st, then 10:00, then 11:00. The column shows the time, and NOTES.md says "A visit's time puts one day's visits in order".
- Seen: the 1st, then 11:00, then 10:00. So the log reads as if R1 was set out at T2 while it still stood at T1.

**3. A visit can be marked "Corrected" when nothing that it says has changed.** I saw it in a scene and in Chromium. It does little harm.

- Input: on a visit at base, press "Correct". Set "Where" to T1, tick "I took it away", set "Where" back to Base, and press "Save correction".
- Right: no correction, since the form is as it began. NOTES.md gives a history "one correction for each time that the visit changed".
- Seen: the log has the badge "Corrected", and the history has a "Corrected" entry with no change under it.

### For the owner to decide

Each of these follows NOTES.md or isn't ruled out by it, but could hurt a user. I tried each.

- **Moving dusk for the autumn changes the summer's results.** R1 is set out at 18:30 on 1 August and collected on the 7th, so T1 has the 6 nights that it needs. A lead later moves dusk to 18:00, and T1 has 5 and "Falls short". The form says that past nights are worked out again, but not which, and nothing shows afterwards that dusk was changed.
- **A new turbine fails every past season.** Add T4 in March, and last August's calendar lists it as "Falls short". That season's "Turbines with enough" goes from 1 of 3 to 1 of 4.
- **Names that look the same are accepted as different.** "Ann Lee" can be invited again with two spaces in the middle, or a no-break space, as from a paste. Both show as "Ann Lee", so their visits can't be told apart. Two turbines can both show as "WTG 1" in the same way.
- **The setup's checklist counts the time zone as picked once the wind farm is named.** A lead who saves only the name leaves it at UTC, and the checklist goes. The visit form then offers UTC's time, and doesn't say whose clock that is.

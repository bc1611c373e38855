# Reviews

## 2027-01-09, at 7e2f848

I read all of the server and the page, and tried them through scenes, the built server and Chromium.

- **The server:** a stranger, eight moves at once, restarts, a store that's cut short, odd names, dates and times, and a stay that's shared or has changed.
- **The page:** unsent visits that are continued, doubled, left overnight or met by another account. Also Back, lost replies, a correction during a move, and the log's search.
- **Size:** 200 turbines, 366 nights and 16,500 visits, with a stay of 2,570 visits moved eight times. Each screen that I timed took about a second or less.

I found no night, count or badge that breaks the rules, no way to change what isn't yours, and no panic.

### Bugs

In 1 and 2, R1 stands at T1, R2 stands at T2, and R3 is at base. NOTES.md's rule for both is: "A new visit's 'Where' follows the recorder that's chosen, until the surveyor gives a place. Coming from a turbine's screen gives that turbine." I saw each in a scene and in Chromium.

**1. The form replaces a place that the surveyor gave, once an unsent visit is continued.**

- Input: on T1's screen press "Log a visit", tick "Passed", and leave without sending. A minute or more later, press "Log a visit" on R1's screen, and then "Continue here". Change the recorder to R2, and press "Log visit".
- Right: "Where" stays T1, and the visit is refused because R2 is still at T2.
- Seen: "Where" turns to T2 with no message. The visit is saved there, so a test that was made at T1 speaks for T2's nights.
- In a scene, a place that was picked by hand was replaced too: from R1's screen set "Where" to T3 and back to T1, tick "Passed", reload, and choose R2.

**2. "Where" stops following the recorder, though the surveyor gave no place.**

- Input: from Visits press "Log a visit", choose R1, tick "Passed", and reload. Press "Continue here" if it's offered. Change the recorder to R3, and press "Log visit".
- Right: "Where" turns to Base, and R3 is checked at base. That's what happens without the reload.
- Seen: "Where" stays T1, and R3 is saved as set out at T1.
- It also happens with no reload. Open the form from R3's screen, and don't touch it while a colleague sets R3 out at T3. Then choose another recorder. "Where" stays T3, and one that was at base is saved as set out there.

**3. A move is accepted after a visit has joined the stay and left it again.** This one does little harm, since the stay that moves is the one that was shown.

- Input: R1 is at T1 from 1 to 11 August, in two visits. Ann opens the move, picks T2, and loses her signal. A visit on the 5th is logged and then struck out. Her signal returns, and she presses "Move it".
- Right: it's refused. NOTES.md says so if "a visit has joined it, left it or been corrected in any way, even if that was then undone".
- Seen: the stay moves. The server also accepts it when it's called directly. A page that stayed online does stop the first press.

### For the owner to decide

Each of these follows NOTES.md or isn't ruled out by it, but could hurt a user. I tried each. R1 is set out at T1 on 1 August with 20-night batteries and card, and is collected on the 11th.

- **Replacing a collection as NOTES.md advises can drop nights with no warning.** R1 is also collected at noon on the 5th and set out again in that minute, so T1 has ten covered nights. Log that collection again at noon, and strike the first one out. The new one now comes after the setting out, and T1 has four.
- **Correcting a visit's recorder turns nights that are known to be lost into covered ones.** A finding says that R1's batteries ran out from the 4th, so T1 has three covered nights. Correct both visits to R2. The finding stays with R1, and T1 has ten.
- **A finding can be charged to the wrong batteries.** They're found flat at 22:00 on the 4th, and fresh ones are fitted. A finding that gives the 4th as the first night missed then loses the 5th to the 10th too, and the setup counts the fresh ones as running out after 0 nights.
- **One visit by a colleague stops a stay from being moved,** as the open question in NOTES.md says. The ticket offers the move wherever "Correct" is.
- **The offer to continue or discard an unsent visit doesn't say which visit it is.** If it was begun from a recorder's or a turbine's screen, it may show only "Microphone test: Passed", with no recorder, place or day. It's easy to discard the wrong one.
- **A visit can't be begun with no signal.** "Log a visit" then says that the server can't be reached, even in a page that's already open.

# Nights the Detector Listened

This is a bat survey's equipment log. Surveyors leave sound recorders at a wind farm's turbines, and visit them to change their batteries and memory cards. A recorder that was out all season may still have missed nights, because its batteries went flat, its card filled or its microphone failed.

The app works out which nights each turbine was really covered, and whether it will get as many as it needs. It also lists the recorders that will stop soonest, so that someone can visit them in time. The survey's lead sets it up, and the surveyors log their visits.

## A first survey

Start the server from this folder. It needs Stet, and Node 22.15 or later.

    ADMIN_EMAIL=you@example.com ADMIN_PASSWORD=a-long-password stet run --watch

Open http://127.0.0.1:8081, and sign in with that address and password.

**Set up the survey.** Press "Setup", and fill in each of its six tabs.

| Tab | Enter | Press |
|-|-|-|
| Wind farm | The name Black Law, and the time zone Europe/London | Save |
| Seasons | The name August, the nights from 1 to 10 August 2026, and 6 nights needed | Add season |
| Turbines | T1, T2 | Add turbines |
| Recorders | R1 | Add recorders |
| Batteries | The name Alkaline, which lasts 7 nights | Add battery |
| Cards | The name 64 GB, which lasts 20 nights | Add card |

**Log two visits.** The first sets the recorder out, and the second collects it.

1. Press "Calendar", and then "Log a visit". Choose R1, set "Where" to T1, and give 1 August 2026 at 12:00. Tick "Passed" for the microphone test, choose fresh Alkaline batteries and a fresh 64 GB card, and press "Log visit".
2. You're now on R1's screen. Press "Log a visit" again, and give 11 August 2026 at 12:00. Tick "Passed" and "I took it away", and press "Log visit".

**Read the calendar.** Press "Calendar". T1 has "7 of 6" and the badge "Enough nights". T2 had no recorder, so it has "0 of 6" and "Falls short". Press "T1" to see why three of its ten nights didn't count:

    Aug 1 – Aug 7     7 nights covered: the next microphone test passed
    Aug 8 – Aug 10    3 nights lost: the batteries were flat

"Download CSV", on the calendar, gives the same as a spreadsheet. To bring in your surveyors, invite them under "People". Nobody can join without an invitation. While you're trying the app, `stet run` prints each invitation's link and sends no mail.

## Using it

### Reading the calendar

A night has the date of its evening, and counts from 09:00 the next morning. If several recorders stood at a turbine, the night gets the best of their results.

- A night is **lost** if the batteries were flat, the card was full or the recorder was out of action. So is one after a microphone failed and was left on, unless it passed its next test.
- Otherwise it's **doubtful** if the next microphone test failed or hasn't been made yet, if the microphone had been left on after failing, or if someone visited the recorder between dusk and dawn.
- Otherwise it's **covered**: the batteries and the card had life left, and the next microphone test passed.
- A night with no recorder is empty, and not lost.

A turbine's badge is the first of these that's true.

| Badge | What it means |
|-|-|
| Enough nights | The covered nights make up the number. |
| Needs a mic test | They would, with the nights that are awaiting a test. |
| On course | They would, with those and the nights that its recorders should still get. |
| Needs a visit | They would, with those and all the other nights whose dusk hasn't passed. |
| Falls short | The turbine can no longer get its nights. |

### Logging a visit in the field

"Recorders" lists the recorders by which will stop soonest, and says what to bring. Open "Log a visit" before you lose your signal. The visit gets the wind farm's day and time at which you begin to fill it in. If the page can't be sure of those, it asks you to confirm them or give your own.

A visit that you can't send stays on your device, and the form offers to continue it or discard it. **Check "Where" when you continue a visit.** Unless you gave a place, it shows where the recorder is now, and a colleague may have moved it. A check at base can otherwise be saved as an earlier setting out.

### Putting things right

"Visits" is the log, which keeps every visit, correction and striking out, with who made it. Open a visit of your own to correct it or strike it out. If a recorder was logged at the wrong turbine, "Move this stay" on any of those visits puts them all right.

When you read a card, you may find that the batteries ran out early, the card filled or something else stopped the recorder. Press "Record a finding" on the recorder's screen, and those nights are lost. The setup shows the lead how many of each type of battery and card ran out early.

## Limits

**In the field**

- A visit can't be begun with no signal unless its form is already open.
- The page can't always know the wind farm's time, as when the phone has slept with no signal. It then fills in its best guess and asks. The server takes the page's word for whether it was sure.

**The setup**

- One server keeps one wind farm, and everyone who is signed in sees the whole survey.
- The time zone stays UTC until a lead picks one, whatever the checklist shows. The checklist ticks that step as soon as the wind farm has a name.
- One dusk and one dawn serve the whole year, and part of a night is never counted.
- Changing dusk or adding a turbine affects past seasons. Past nights are worked out again with the new dusk, and a new turbine falls short in every season that's over.
- Changing dawn, or how long a type of battery or card lasts, works out past nights again too. Add new stock that has a different life as a new type.
- Look-alike letters from different alphabets aren't caught when names are compared, so a Latin "A" and a Cyrillic "А" make different names.

**Corrections**

- A stay can only be moved if one person logged all of its visits. Otherwise, strike them out from the first on, and log them again from the last back.
- To replace a wrong collection, you log the right one and then strike the wrong one out. A replaced collection comes after a setting out in the same minute, so it takes the recorder away again. Give it an earlier minute.

**Findings**

- A finding only takes nights away, so batteries or a card that outlast their type's life earn nothing.
- A finding whose first night is the day of a fitting is about the fresh batteries or card, and not the ones that they replaced.
- A finding never follows visits to another recorder. The calendar warns of it only if its own recorder is left at no turbine on its first night. So check a recorder's findings when you correct its visits to another.

**Running it**

- Nobody can be invited, or reset a password, unless the server can send mail.
- Stet's pages are experimental.

## What's proved, and what's only tested

### Proved

The proofs begin with the saved visits, findings and setup, and the wind farm's date and time. They end with what the server sends to the page. They take Stet's store and libraries at their word, and say nothing of a call that panics.

**The calendar follows the rules above.** It has every turbine and every night of the season. Each night gets the right result and a reason that's true of it, and each turbine gets exact totals and the right badge. One recorder's night never counts at two turbines. All of this comes from just the visits and findings that aren't struck out, with the visits taken in order of day and minute.

**A finding takes away just the nights that it's about,** as NOTES.md gives them. It never makes a night better. The calendar is sent every standing finding whose recorder stood at no turbine on its first night, and no other. For any one set of batteries or card, whether it ran out early and how long it lasted are worked out correctly.

**The list of recorders agrees with the calendar.** It has every recorder, where its last visit left it, with those that stop soonest first. If nobody visits, a recorder loses every night from the one that's listed, and it didn't lose the night before at the same turbine. Its batteries and card are listed as spent just when they will be. The exception is a change of time zone that puts a finding's last night on tonight or later, after which the recorder may start again with no visit.

**A move changes only the turbine.** A move that succeeds takes every visit of the stay to the turbine that was asked for, and gives each one correction. Nothing else in the survey changes, and each recorder's nights keep their results and reasons.

**No change that the server makes can rewrite the log.**

- Nobody logs a visit or records a finding from another's account, and nobody corrects someone else's visit. Only its author or a lead strikes either out, and it then never changes again.
- No visit or finding is erased or has its history backdated. A correction keeps what the visit said before, and a finding is never reworded.
- Only a lead changes the setup or anyone's name, and a card never becomes a battery or the other way round.
- A visit can only be given things that are in the setup. A recorder that a visit or a finding names isn't removed. Nor is a turbine, battery or card that a visit is found to name, though finding those visits is only tested. Any of those four that's removed leaves its name for good.

### Checked on every call

The code tests these itself, and refuses the call. It's proved that no change gets past the test.

- A visit's day and time have come, when it's logged and whenever either is corrected.
- A recorder is never in two places: a visit takes it away from one turbine before it's seen anywhere else.
- A new finding's dates are before today, and its recorder stood at a turbine on its first night.
- The time zone exists.

Every change is also checked for giving a person, or anything in the setup, a name that's taken. That has no proof. A new release tests the saved rows too, for a recorder in two places, a visit or a finding that names what isn't in the setup, and an unknown time zone.

### Only tested

- Everything that the page shows or sends is only tested, including the CSV and how the visit form picks its place and time. The page's one proof is of the table that picks a night's color.
- Tests show that nobody joins uninvited, that visitors see nothing and that surveyors don't see email addresses. They also cover who may invite, disable or give roles, and which names count as the same.
- Tests show that a visit, a move or a finding is saved once through lost replies and crashes, and a visit or a move through races. They show that a move which fails saves nothing, and that one is refused if its stay has changed.
- A test draws whole surveys, and compares the running server with a plain model. It covers the wind farm's date and time, that sound entries are accepted and saved as they were sent, and the order of visits and findings. It also covers the recorders' gauges, the setup's figures for what ran out early, and which reason is given when two recorders both miss a night.
- Which season is shown is only tested, and so are the names that are shown for turbines and recorders.
- The largest survey that's tested has 60 turbines, 5,000 visits, 5,000 findings and a stay of 3,000 visits, on the server alone.

## Working on it

    stet test --scripts    # runs the tests, and drives the built server
    stet prove             # proves the claims
    stet accept            # records the saved types, after they change

NOTES.md has the rules that must always hold, and the finer ones that aren't given here. AGENTS.md says where a change and its tests belong.

The server is in src/. Start with coverage.stet, which judges a night, then records.stet and state.stet for what's saved, and access.stet for who may do what. The page starts in site/src/app.stet, and share/ has what both use.

### Stet's parts

The page uses the starter's look, data_table, dialog, drafts, menus, tabs, toasts, tooltips, avatar and icons. The calendars are drawn by hand, since they're charts, with nothing to sort or filter. The setup's short lists use the look's `list`, as they have no columns. A visit's choices, and a move's, are the browser's own selects and not comboboxes, since they're short, and need no typing on a phone in the field. A finding's form doesn't use drafts, since it's short and is filled in at a desk.

## Putting it online

For a hosting service, run `stet release --verify --target x86_64-linux-gnu` and then `stet deploy docker`, which adds a Dockerfile and out/backup. Ship everything in out/, and give it these settings. `stet doc DEPLOY BACKUPS` has the rest.
- HOST=0.0.0.0 serves other machines, and PORT is 8080 by default. HOSTS lists the names that people call it by, separated by commas, such as notes.example.com or a router's nas.lan or nas.fritz.box. The server refuses any other, apart from an address or a local name such as localhost.
- STET_BEHIND_PROXY=https says that a proxy in front of it handles TLS. With no proxy, as on a local network, set it to `none`. Passwords and cookies then travel unencrypted.
- DATA is the folder that it saves in, which has to be on a disk that lasts. After the first start, set DATA_THERE=1, so that it won't start empty if that disk is missing. Back it up with `out/backup --from FOLDER --to NEW_FOLDER`, and never with cp.
- ADMIN_EMAIL and ADMIN_PASSWORD add an admin. Use an address that's yours, since its mail can reset the password. If no admin can sign in, a new address adds another. Any admin can demote or disable the others.
- SMTP is the mail relay's HOST:PORT, and SMTP_LOGIN is user:password@HOST if it needs a login. MAIL_FROM is the sender's address, and SITE_URL is where a mail's links lead.

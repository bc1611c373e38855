# Nights the Detector Listened

A bat survey's equipment log. Surveyors log their visits to the recorders at a wind farm's turbines, and the app works out which nights each turbine was really covered, given flat batteries, full cards and failed microphones.

- **The calendar** shows every turbine's covered, doubtful and lost nights, and whether it will get enough. Each turbine's own screen says why a night didn't count, and a season downloads as CSV.
- **The recorders** are listed by which will stop soonest, with what to bring.
- **The log** keeps every visit, correction and striking out, with who made it. If a recorder was logged at the wrong turbine, **Move this stay** on any of those visits puts them all right, so long as one person logged them.
- **Findings** say what a card really held, when batteries ran out early, the card filled or the recorder was out of action. Anyone records one from the recorder's screen, and the setup shows how many of each type ran out early.

A visit gets the wind farm's day and time at which it was begun, even if the form has lost its signal since it was opened. The page can't always know those, as when the phone has slept with no signal. It then fills in its best guess, and the surveyor has to confirm it, or give the day and time, before sending.

A recorder that's visited between dusk and dawn can't cover that night. One dusk and one dawn serve the whole year, and part of a night is never counted.

A finding only takes nights away, so batteries that outlast their type's life earn nothing, and nor does a card.

A finding never follows visits to another recorder. If a correction or a striking out leaves its recorder at no turbine on its first night, the calendar warns everyone until that's put right. There's no warning if its own recorder stood at any turbine that night, so check a recorder's findings when you correct its visits to another.

Two people can't be given the same name, and nor can two turbines, recorders, seasons, batteries or cards. Case, spacing and invisible characters don't make a name different. Look-alike letters from different alphabets aren't caught, so a Latin "A" and a Cyrillic "А" still do.

NOTES.md has the rules.

## Starting it

    ADMIN_EMAIL=you@example.com ADMIN_PASSWORD=a-long-password stet run --watch

Open http://127.0.0.1:8081 and sign in with those. The first screen lists what to set up. Everyone else joins by invitation, and `stet run` prints the mail that it would send. It needs Node 22.15 or later, as the tests do.

    stet test --scripts    # runs the tests, and drives the built server
    stet prove             # proves the claims
    stet accept            # records the saved types, after they change

The server is in src/. Start with coverage.stet, which judges a night, then records.stet and state.stet for what's saved, and access.stet for who may do what. The page starts in site/src/app.stet, and share/ has what both use.

## What's proved

The proofs begin with the saved rows and the wind farm's date and time, and end with what the server's queries return. They take Stet's store and libraries at their word, and say nothing of a call that panics.

**Reading the log.** A recorder's nights are worked out from just its saved visits that aren't struck out, each once, with the lives that the setup gives their batteries and cards. The visits are taken in order of day and minute, and those in the same minute in order of id. All of its findings that aren't struck out apply, and no others.

**The calendar** has every turbine, and every night of a saved season.

- A night at a turbine is covered exactly when a recorder stood there with life in its batteries and its card, its next microphone test passed, it hadn't been left with a failed microphone, and it wasn't disturbed or out of action.
- A recorder's night is disturbed exactly when a visit to it that isn't struck out falls between that dusk and dawn, to the minute. The recorder doesn't cover such a night, and no later test can change that.
- A recorder's night is lost exactly when its batteries were flat, its card was full, it was out of action, or it had been left with a failed microphone that didn't pass its next test. Any other night that it was out and didn't cover is doubtful. The reason that's picked for a night is always true of it.
- A finding applies to just the nights that NOTES.md says. Its recorder loses each of those on which it was out, and its other nights don't change. If a night was lost already, a finding of "something else" doesn't change the reason.
- A finding never makes a night better, for a recorder or for a turbine.
- A turbine gets the best of its recorders' nights, and one recorder's night never counts at two turbines.
- A night counts as covered, doubtful or lost just when it's over, which is from 09:00 the next morning. Every number in a turbine's tally is exact.
- Each of the five badges is given exactly when NOTES.md says. A turbine "Falls short" exactly when its covered and untested nights, with every undisturbed night whose dusk hasn't passed, wouldn't make up the number.

**The list of recorders** has every recorder, where its last visit left it. Those that stop soonest come first, and those at base last.

- If nobody visits, a recorder loses every night from the one on which it's listed as stopping. It didn't lose the night before that at the same turbine.
- That date is right even after a change of time zone. But if the change puts a finding's last night on tonight or later, the recorder may start again after that night with no visit.
- The batteries and the card are listed as spent just when they will be, and the recorder as out of action just when it is. A recorder that's listed as stopping always has a cause: one of those, or a dead microphone.

**Findings that are left behind.** For every recorder in the setup, the calendar is sent each standing finding on whose first night that recorder stood at no turbine, with the recorder and the night. It's sent no other. That the page shows them, and in what order, is only tested.

**What ran out early.** A set of batteries or a card ran out early exactly when a finding says that it was spent before its type's life was up. It lasted the nights that it stood at a turbine before the earliest such finding's first night. That's proved for one set or one card. The setup's figures, which gather them by type, are only tested.

**Moving a stay.** A stay is one recorder's run of visits at one turbine. A move that succeeds puts every visit of the stay at the turbine that was asked for, which is another one in the setup. The store sees to it that a failed move saves nothing, which is only tested.

- Each of those visits gains one correction, and only its turbine changes. No other visit changes, and nor does anything else in the survey.
- Every night of every recorder keeps its result and its reason.

**For every change that the server can make:**

- Nobody corrects someone else's visit or adds to its corrections, or logs one from another's account. Only its surveyor or a lead strikes one out.
- No visit is erased, a correction keeps what was said before, and a visit that's struck out never changes. A history gains a correction only when the visit changes, and nothing in it is backdated.
- Nobody records a finding from another's account or backdates one, and none is reworded or erased. Only its author or a lead strikes it out, once. Its recorder isn't removed.
- Only a lead changes the setup or anyone's name, and a card never becomes a battery or the other way round.
- A visit can only be given a turbine, recorder, battery or card that's in the setup, and none of those is removed while a visit is found to name it. Finding those visits is proved for a recorder, and only tested for a turbine, a battery or a card.
- A turbine, recorder, battery or card that's removed leaves its name, which is kept for good. That a visit's history shows it is only tested.

## What's checked on every call

The code tests these itself, and refuses the call. It's proved that no change gets past the test.

- A visit's day and time have come, when it's logged and whenever either is corrected.
- A recorder is never in two places: a visit takes it away from one turbine before it's seen anywhere else.
- A new finding's dates are before today, and its recorder stood at a turbine on its first night.
- The time zone exists.

Every change is also checked for giving someone a name that another account has, unless they're an admin who's added at start-up, and for giving anything in the setup a name that's taken. Those two rules have no proof.

A new release also tests the saved rows: that no recorder is in two places, that they name only what's in the setup, and that the time zone exists. The other rules are only about changes.

## What's only tested

src/logbook.tests draws visits out of order and in the same minute, with corrections, moves, findings, strikings out, new time zones and restarts. It compares the running server with a plain model, which covers the first four of these.

- The wind farm's date and time, from its time zone, and that ids go up as visits are logged.
- That a sound visit, correction, move, finding or striking out is accepted, and that a visit, correction or finding is saved as it was sent.
- Which findings a turbine lists and in what order, the date since which a recorder is out of action, and the setup's figures for what ran out early.
- A recorder's gauges and last visit, the names of turbines and recorders, the order of the visit log, and which reason is given when two recorders at a turbine both lost a night or both leave it in doubt.
- Which season is shown, and which names count as the same.
- What's shown of a stay, and that its move is refused if it has changed since.
- That a visit or a move is saved once through lost replies, races and crashes, and a finding through lost replies and crashes.
- That nobody joins uninvited, that visitors see nothing, that surveyors don't see email addresses, and who may invite, disable or give roles. No table is private, since the whole team reads the whole survey.
- That the form sends the place that a surveyor gave, or else where the recorder is, that it warns of a time in the dark, and that an unsent visit keeps its day and time.
- That a visit gets the time at which it was begun, or else isn't saved until that's confirmed or given. The server takes the page's word for whether it was sure.
- All that the page shows, and the CSV. Its one proof is of the table that picks a night's color, and not that the right night is looked up in it.
- A wind farm with 60 turbines, 5,000 visits and 5,000 findings, and the move of a stay of 3,000 visits, on the server alone.

## Stet's parts

The page uses the starter's look, data_table, dialog, drafts, menus, tabs, toasts, tooltips, avatar and icons. The calendars are drawn by hand, since they're charts, with nothing to sort or filter. The setup's short lists use the look's `list`, as they have no columns. A visit's choices, and a move's, are the browser's own selects and not comboboxes, since they're short, and need no typing on a phone in the field. A finding's form doesn't use drafts, since it's short and is filled in at a desk.

## Putting it online
Stet's pages are experimental.

For a hosting service, run `stet release --verify --target x86_64-linux-gnu` and then `stet deploy docker`, which adds a Dockerfile and out/backup. Ship everything in out/, and give it these settings. `stet doc DEPLOY BACKUPS` has the rest.
- HOST=0.0.0.0 serves other machines, and PORT is 8080 by default. HOSTS lists the names that people call it by, separated by commas, such as notes.example.com or a router's nas.lan or nas.fritz.box. The server refuses any other, apart from an address or a local name such as localhost.
- STET_BEHIND_PROXY=https says that a proxy in front of it handles TLS. With no proxy, as on a local network, set it to `none`. Passwords and cookies then travel unencrypted.
- DATA is the folder that it saves in, which has to be on a disk that lasts. After the first start, set DATA_THERE=1, so that it won't start empty if that disk is missing. Back it up with `out/backup --from FOLDER --to NEW_FOLDER`, and never with cp.
- ADMIN_EMAIL and ADMIN_PASSWORD add an admin. Use an address that's yours, since its mail can reset the password. If no admin can sign in, a new address adds another. Any admin can demote or disable the others.
- SMTP is the mail relay's HOST:PORT, and SMTP_LOGIN is user:password@HOST if it needs a login. MAIL_FROM is the sender's address, and SITE_URL is where a mail's links lead. Without them nobody can be invited.

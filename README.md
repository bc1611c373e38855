# Nights the Detector Listened

A bat survey's equipment log. Surveyors log their visits to the recorders at a wind farm's turbines, and the app works out which nights each turbine was really covered, given flat batteries, full cards and failed microphones.

- **The calendar** shows every turbine's covered, doubtful and lost nights, and whether it will get enough. Each turbine's own screen says why a night didn't count, and a season downloads as CSV.
- **The recorders** are listed by which will stop soonest, with what to bring.
- **The log** keeps every visit, correction and striking out, with who made it.

NOTES.md has the rules, and the questions that the brief left open.

## Starting it

    ADMIN_EMAIL=you@example.com ADMIN_PASSWORD=a-long-password stet run --watch

Open http://127.0.0.1:8081 and sign in with those. The first screen lists what to set up. Everyone else joins by invitation, and `stet run` prints the mail that it would send. It needs Node 22.15 or later, as the tests do.

    stet test --scripts    # runs the tests, and drives the built server
    stet prove             # proves the claims
    stet accept            # records the saved types, after they change

The server is in src/. Start with coverage.stet, which judges a night, then records.stet and state.stet for what's saved, and access.stet for who may do what. The page starts in site/src/app.stet, and share/ has what both use.

## What's proved

Given each recorder's visits, in order:

- A night at a turbine is covered exactly when a recorder stood there with life in its batteries and its card, its next microphone test passed, and it hadn't been left with a failed microphone.
- One recorder's night never counts at two turbines.
- If nobody visits a recorder that's out, its nights are lost from just the point at which its nights to go run out.
- A turbine has "Enough nights" exactly when its covered nights reach the number needed, leaving out those that it's told aren't over yet.

For every change that the server can make:

- Nobody corrects someone else's visit, or logs one from another's account. Only its surveyor or a lead strikes one out.
- No visit is erased, a correction keeps what was said before, and a visit that's struck out never changes.
- Only a lead changes the setup. A visit names only what's in the setup, and what it names isn't removed.

Two rules are checked on every call, and it's proved that no change gets past the check: a visit's day has come, and a recorder is taken away from one turbine before it's seen anywhere else.

## What's only tested

- Reading a recorder's visits from the store, putting one day's in order, leaving out those that are struck out, and looking up how long their batteries and cards last. The proofs about nights, and the check on where a recorder is, depend on that.
- Today's date at the wind farm, and so which nights are over.
- Whether a night that isn't covered is doubtful or lost, and why. That's compared with a day-by-day model.
- The other badges, the date that a silent recorder stopped, and the order of the recorders.
- That a sound visit or correction is accepted, and is saved once through lost replies, races and crashes.
- That visitors see nothing, and that surveyors don't see email addresses. No table is private, since the whole team reads the whole survey.
- All that the page shows. A wind farm with 60 turbines and 5,000 visits is tested on the server alone.

## Stet's parts

The page uses the starter's look, data_table, dialog, menus, tabs, toasts, tooltips, avatar and icons. The calendars are drawn by hand, since they're charts, with nothing to sort or filter. The setup's short lists use the look's `list`, as they have no columns. A visit's choices are the browser's own selects and not comboboxes, since they're short, and need no typing on a phone in the field.

## Putting it online
Stet's pages are experimental.

For a hosting service, run `stet release --verify --target x86_64-linux-gnu` and then `stet deploy docker`, which adds a Dockerfile and out/backup. Ship everything in out/, and give it these settings. `stet doc DEPLOY BACKUPS` has the rest.
- HOST=0.0.0.0 serves other machines, and PORT is 8080 by default. HOSTS lists the names that people call it by, separated by commas, such as notes.example.com or a router's nas.lan or nas.fritz.box. The server refuses any other, apart from an address or a local name such as localhost.
- STET_BEHIND_PROXY=https says that a proxy in front of it handles TLS. With no proxy, as on a local network, set it to `none`. Passwords and cookies then travel unencrypted.
- DATA is the folder that it saves in, which has to be on a disk that lasts. After the first start, set DATA_THERE=1, so that it won't start empty if that disk is missing. Back it up with `out/backup --from FOLDER --to NEW_FOLDER`, and never with cp.
- ADMIN_EMAIL and ADMIN_PASSWORD add an admin. Use an address that's yours, since its mail can reset the password. If no admin can sign in, a new address adds another. Any admin can demote or disable the others.
- SMTP is the mail relay's HOST:PORT, and SMTP_LOGIN is user:password@HOST if it needs a login. MAIL_FROM is the sender's address, and SITE_URL is where a mail's links lead. Without them nobody can be invited.

# Notes

## Rules that must always hold

### Who may do what

- Nobody sees anything until they've been invited and have signed in.
- A **surveyor** sees the whole survey, logs visits, and records findings about any recorder.
- A **lead** does that too, and sets up the wind farm, its seasons, turbines, recorders, batteries
  and cards. They can change anyone's name, and invite or disable surveyors.
- An **admin** is a lead who also gives out roles.
- Only leads and admins see email addresses.
- Nobody logs a visit or records a finding from someone else's account. Both are signed with names,
  so a surveyor can't change their own.
- Only its own surveyor can correct a visit, and not even a lead. A move corrects each of a stay's
  visits, so only someone who logged them all can make it.
- Only its author or a lead can strike out a visit or a finding, and they have to say why. Their name
  and reason stay on it. It then counts for nothing, and never changes again.

### Names and the setup

- No person, turbine, recorder, season, type of battery or type of card is given a name that another
  of its kind has, even an account that's invited or disabled. Names are compared without regard to
  case, to invisible characters or to spaces at their ends, and any run of spaces counts as one. Two
  that already share a name can be edited or invited again under it, but any change to the name, even
  of its case, has to be to a free one. The exception is an admin who's added at start-up, who is
  always let in as "Admin".
- A turbine, recorder, battery or card that a visit names can't be removed, and nor can a recorder that
  a finding names, even if the visit or the finding is struck out. One that only a visit's earlier
  wording names can be, and its name then stays in the history, marked "(removed)".
- A type of card never becomes a type of battery, or the other way round.
- The wind farm's time zone is one that exists.

### Nights

- A night is covered only if both the batteries and the card had life left, and the next
  microphone test passed.
- A recorder never covers a night during which it was visited, and dusk and dawn make no other
  difference to its nights.
- A recorder never stands at two turbines on the same night.
- A night counts once for a turbine, however many recorders stood there.
- A night doesn't count before it's over, which is at 09:00 the next morning at the wind farm.

### Visits

- Nothing is erased from the log, and nothing in it is made up. A visit has one correction for each
  time that it changed, which keeps what it said before. Its history gives the true time of each, and
  of its logging and any striking out.
- Nobody logs a visit for a day or a time that hasn't come at the wind farm, or moves one to such a
  time.
- A visit is never saved with a time more than a minute before it was begun, unless the surveyor gave
  or confirmed it.
- A new visit's "Where" is the place that the surveyor gave, or else where its recorder is now. That
  holds through a reload, a continued visit and a colleague's visit. Beginning it from a turbine's
  screen gives that turbine, and continuing it from there doesn't. But while a visit may or may not have
  been saved, "Where" stays as it was sent, so that sending it again can't log a second one.
- A stay moves whole, or not at all. A move changes nothing that a visit says but its turbine, and
  touches no visit outside the stay. Each of the recorder's own nights keeps its result and its reason.

### Findings

- A recorder never covers a night that a standing finding says it missed. A finding never makes a
  night better, and changes none that it doesn't reach.
- No finding is reworded or erased. It gives the true time of its recording, and of any striking out.
- When a finding is recorded, its dates are before today at the wind farm, and its recorder stood at
  a turbine on its first night. After that it never blocks a change to a visit or to the time zone.
- Only "something else" needs a note, and only it may have a last night, which can't be before the
  first.
- The calendar warns everyone, whichever season is shown, of every standing finding whose recorder
  stands at no turbine on its first night, and of no other. Each has a line that names the recorder and
  the night, and links to the recorder's screen.

## Other rules that a user would notice

### The setup

- Dusk and dawn go by the wind farm's clock, and are 20:00 and 06:00 until a lead changes them. Dusk
  can be from 14:00 to 23:59, and dawn from 00:01 to 09:00.
- A season is a run of up to 366 nights. Seasons may overlap, and changing or removing one changes no
  visit.
- A date has to be in the years 2000 to 2199. A name in the setup has up to 60 characters, and a note
  up to 1,000.
- An invitation that's refused sends no mail.

### Logging a visit

- A visit's time puts one day's visits in order. At the same minute, the one that was logged first
  comes first. Every table of visits sorts that way by "When", and newest first is the exact reverse.
- A recorder stays at a turbine until a visit there takes it away. Until then, a visit to it anywhere
  else is refused, and so is a correction or a striking out that would leave it in two places. To fill
  in a forgotten stay, log its collection first.
- A new visit is begun by the first entry in any of its fields, and a day or a time that the surveyor
  gives is left alone. Until then, a form with no signal shows the last time that it heard.
- The form can't be sure of the time if it never heard the server's clock, or if since it last did, the
  device has slept, its clock has been set or the wind farm's clocks have gone forward or back. Nor can
  it if the time zone is changed before the visit is sent. The visit then waits until the surveyor
  confirms the form's guess, or gives both the day and the time.
- When a new or corrected visit's time is in the dark, the form says so and names the night, wherever
  the visit is. It can still be sent.
- An unsent visit is kept for that account, with its recorder, day and time, even after they sign out.

### Stays

- A stay is one recorder's run of visits at one turbine, from the one that sets it out through the
  one that takes it away, or through the latest. Setting it out again begins another, even in the
  same minute. A collection with no setting out is a stay of one visit.
- A visit at base belongs to no stay, and nor does one that's struck out. That doesn't end a stay or
  stop its move, and goes on naming the old turbine.
- A stay can be moved to any other turbine in the setup, even one where another recorder stands. If
  several people logged it, the move's screen says whose visit is in the way.
- A move is refused if the stay no longer has just the visits that were shown, or if one of those has
  since been corrected in any way, even if that was then undone. A visit that joined the stay and left
  it again needn't stop the move, and renaming its recorder or its turbine doesn't.

### Nights

- A visit on the 5th, at any hour, tests the nights up to the 4th. Its fresh batteries, and a recorder
  that it sets out, start with the night of the 5th.
- Of two tests on one day, the first speaks for the nights before it, even if the second fails.
- A recorder has no life in it until a visit says that batteries and a card were fitted. A card goes on
  filling while the batteries are flat, and the other way round. Neither is used up at base.
- A visit later than dusk disturbs its recorder's night of that day, and one earlier than dawn the
  night before, whatever was done at it. Seconds are ignored, so the whole minute of dusk or of dawn
  is by day. A disturbed night that would have been covered, or awaiting a test, is doubtful because
  "the recorder was visited in the dark", and no test can cover it. Any other keeps its reason.
- Among several recorders' doubtful nights at one turbine, awaiting a test is best, then a visit in
  the dark, and then a failed microphone. Among lost ones, out of action is the reason that's given
  first.

### Findings

- Batteries or a card that a finding says ran out are spent from its first night until a visit on a
  later day fits fresh ones, wherever the recorder goes. Their gauge shows nothing left.
- "Something else" puts a recorder out of action through its last night, whatever visits come
  between. With no last night, that lasts until its next visit on a later day, even one at base.
  Batteries and card run down meanwhile, and a night that's lost anyway keeps its reason. Findings may
  overlap.
- A finding is listed on its recorder's screen, and on that of the turbine where the visits now put
  the recorder on its first night, whichever season is shown. There and in the calendar's warning, the
  latest first night comes first, and of two with the same, the one that was recorded later.
- For each type of battery and card of which any ran out early, the setup also gives the fewest nights
  at a turbine that one of those lasted. A finding is about the last fitting on or before its first
  night. Each fitting counts once, by its earliest standing finding, and only if its type's life, as
  it's now set, should have reached that night.

### The calendar and the list of recorders

- "Today" is the date in the wind farm's time zone, and "tonight" is the night of today's evening, even
  in the small hours.
- The calendar opens on the season that's under way, or else the last one, or else the next. Of two
  that are under way, it opens on the one that began later.
- Nights that aren't over are drawn as they'll be if nobody visits.
- No visit saves a night once its dusk has passed. The list of recorders has it among a silent
  recorder's lost nights from midnight, and a turbine's tally from 09:00.
- "Visit by" gives the last day on which a visit in daylight loses no night. "Visit today" stays until
  midnight. A recorder with a dead microphone counts as stopped, as does one that's out of action.
  Those that have been silent longest come first, and those at base last.

### A change of time zone

- Each visit keeps its day and time. If that puts one on a day that hasn't come, it still stands, and
  its recorder is listed as that visit left it.
- A finding keeps its dates, so it may reach tonight or tomorrow night. Its recorder is then listed as
  stopping on the first night that it loses, even if it's only out of action for that night. No visit
  to it can save such a night, but a badge still hopes for one whose dusk is ahead, since another
  recorder could get it.
- No badge hopes for a night that's doubtful for a visit in the dark, even if its dusk is now ahead
  again.

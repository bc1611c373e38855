# Notes

## Rules that must always hold

### Who may do what

- Nobody sees anything until they've been invited and have signed in.
- A **surveyor** sees the whole survey, logs visits, and corrects or strikes out their own. They
  record findings about any recorder, and strike out their own.
- A **lead** does that too, and sets up the wind farm, its seasons, turbines, recorders, batteries
  and cards. They can strike out anyone's visit or finding, change anyone's name, and invite or
  disable surveyors.
- An **admin** is a lead who also gives out roles.
- Only leads and admins see email addresses.
- No invitation or renaming gives someone a name that another account has.
- No turbine, recorder, season, type of battery or type of card is given a name that another of its
  kind has.

### Nights

- A night is covered only if both the batteries and the card had life left, and the next
  microphone test passed.
- A recorder never covers a night during which it was visited.
- Dusk and dawn make no difference to a recorder's night that has no visit between them.
- A recorder never stands at two turbines on the same night.
- A night counts once for a turbine, however many recorders stood there.
- A night doesn't count before it's over, which is at 09:00 the next morning at the wind farm.

### Visits

- Nobody can correct someone else's visit, or log one from someone else's account. Visits are
  signed with names, so a surveyor can't change their own.
- Nothing is erased from the log. A correction keeps what the visit said before, and a visit that's
  struck out stays there and never changes again.
- Nothing in a visit's history is made up. It has one correction for each time that the visit
  changed, and gives the true time of each, and of its logging and any striking out.
- Nobody logs a visit for a day or a time that hasn't come at the wind farm, or moves one to such a
  time.
- A visit is never saved with a time more than a minute before it was begun, unless the surveyor gave
  or confirmed it.
- A new visit's "Where" is the place that the surveyor gave, or if they gave none, where its recorder
  is now, whatever the visit's time. That holds through a reload, a continued visit and a colleague's
  visit.
- Only its own surveyor or a lead can strike a visit out, and they have to say why. Their name and
  reason stay on it. Not even a lead can correct someone else's visit.
- A turbine, recorder, battery or card that a visit names can't be removed. One that only its
  earlier wording names can be, and its name then stays in the history, marked "(removed)".
- A type of card never becomes a type of battery, or the other way round.
- The wind farm's time zone is one that exists.

### Stays

- A stay moves whole, or not at all.
- A move changes nothing that a visit says but its turbine, and touches no visit outside the stay.
- Each of the recorder's own nights keeps its result and its reason through a move. Only the turbine
  that gets it changes.
- A move is a correction of each of the stay's visits, so only someone who logged them all can make
  it. A stay that several people logged can't be moved, even by a lead.

### Findings

- A recorder never covers a night that a standing finding says it missed.
- A finding never makes a night better, and a night that no standing finding reaches is as it would
  be with no findings.
- Nobody records a finding in another's name, and none is ever reworded or erased. It gives the true
  time of its recording, and of any striking out.
- Only its author or a lead can strike a finding out, and they have to say why. It then counts for
  nothing, and never changes again.
- When a finding is recorded, its dates are before today at the wind farm, and its recorder stood at
  a turbine on its first night. After that it never blocks a change to a visit or to the time zone.
- Only "something else" needs a note, and only it may have a last night, which can't be before the
  first.
- A recorder that any finding names can't be removed, even if the finding is struck out.
- The calendar warns of every standing finding whose recorder stands at no turbine on its first night,
  and of no other. The warning changes no night, and blocks no correction.

## Other rules that a user would notice

- One server keeps one wind farm. "Today" is the date in its time zone, which is UTC until a lead
  sets it.
- The wind farm has a dusk and a dawn, by its own clock. They're 20:00 and 06:00 until a lead changes
  them. Dusk can be from 14:00 to 23:59, and dawn from 00:01 to 09:00.
- A night has the date of its evening. A visit on the 5th, at any hour, tests the nights up to the
  4th. Its fresh batteries, and a recorder that it sets out, start with the night of the 5th.
- A visit's time puts one day's visits in order. At the same minute, the one that was logged first
  comes first. Every table of visits sorts that way by "When", and newest first is the exact reverse.
- A visit later than dusk disturbs its recorder's night of that day, and one earlier than dawn the
  night before, whatever was done at it. Seconds are ignored, so the whole minute of dusk or of dawn
  is by day. Changing dusk or dawn works out past nights again.
- A disturbed night that would have been covered, or awaiting a test, is doubtful because "the
  recorder was visited in the dark", and no test can cover it. Any other keeps its result and its
  reason.
- A recorder stays at a turbine until a visit there takes it away. Until then, a visit to it
  anywhere else is refused. To fill in a forgotten stay, log its collection first.
- A new visit's "Where" follows the recorder that's chosen, until the surveyor gives a place. Coming
  from a turbine's screen gives that turbine. A visit that's continued goes by where it was begun, and
  not by the screen that it's continued from. While a visit may or may not have been saved, "Where"
  stays as it was sent, so that sending it again can't log a second one.
- A new visit is begun by the first entry in any of its fields. It then gets the wind farm's day and
  time, with a signal or without, but for either of those that the surveyor gives. Until then, a form
  with no signal shows the last time that it heard.
- The form can't be sure of that time if it never heard the server's clock, or if since it last did, the
  device has slept, its clock has been set or the wind farm's clocks have gone forward or back. It then
  fills in its best guess, which can't be sent until the surveyor confirms it or gives both the day and
  the time. So too if the wind farm's time zone has been changed before the visit is sent.
- When a new or corrected visit's time is in the dark, the form says so and names the night, wherever
  the visit is. It can still be sent.
- A visit that's been begun and not sent stays on the device for that account, with its recorder,
  day and time, even after they sign out. The form offers to continue it or discard it.
- The lead lists each type of battery and card with the nights that it lasts, and a surveyor says
  which they fitted. Changing that number works out past nights again, so new stock that lasts
  longer should be a new type.
- A recorder has no life in it until a visit says that batteries and a card were fitted.
- A card goes on filling while the batteries are flat, and the other way round. Neither is used up at
  base.
- A night whose next microphone test fails is doubtful, and not lost.
- The nights after a microphone fails and is left on are lost, or doubtful if it passes its next test.
- Of two tests on one day, the first speaks for the nights before it, even if the second fails.
- There's no limit on visits, corrections or findings. A finding's note has up to 1,000 characters.
- Batteries or a card that a finding says ran out are spent from its first night until a visit on a
  later day fits fresh ones, wherever the recorder goes. Their gauge shows nothing left.
- "Something else" puts a recorder out of action through its last night, whatever visits come
  between. With no last night, that lasts until its next visit on a later day, even one at base.
- A night out of action is lost, even if it was doubtful. One that's lost anyway keeps its reason,
  and an empty one stays empty. Batteries and card run down meanwhile. Findings may overlap.
- A finding is listed on its recorder's screen, and on that of the turbine where the visits now put
  the recorder on its first night, whichever season is shown. The latest first night comes first,
  and of two with the same, the one that was recorded later.
- The warning of a finding at no turbine is on the first screen, for everyone, whichever season is
  shown. It has a line for each such finding, in that same order, which names the recorder and the
  night, and links to the recorder's screen.
- The setup says of each type of battery and card how many ran out early, and the fewest nights at a
  turbine that one of those lasted. It says nothing if none did. A finding is about the last fitting
  on or before its first night. Each fitting counts once, by its earliest standing finding, and only
  if its type's life, as it's now set, should have reached that night.
- A night with no recorder is empty, and not lost.
- If several recorders stand at a turbine, the night gets the best of their results. Of the
  doubtful ones, awaiting a test is best, then a visit in the dark, and then a failed microphone. Of
  the lost ones, out of action is the reason that's given first.
- A season is a run of up to 366 nights, with the number that every turbine needs. Seasons may
  overlap, and changing or removing one changes no visit.
- The calendar opens on the season that's under way, or else the last one, or else the next. Every
  turbine is in every season.
- Nights that aren't over are drawn as they'll be if nobody visits. "Tonight" is the night of today's
  evening, even in the small hours.
- A turbine's badge is the first of these that would give it its nights: those covered ("Enough
  nights"), those awaiting a test ("Needs a mic test"), those that its recorders should still get
  ("On course"), and all the rest whose dusk hasn't passed ("Needs a visit"). Otherwise it "Falls
  short". No badge hopes for a night that's doubtful for a visit in the dark, even if a new time zone
  has put its dusk ahead again.
- No visit saves a night once its dusk has passed. The list of recorders has it among a silent
  recorder's lost nights from midnight, and a turbine's tally from 09:00.
- "Visit by" gives the last day on which a visit in daylight loses no night. "Visit today" stays until
  midnight. A recorder with a dead microphone counts as stopped, as does one that's out of action,
  and those that have been silent longest come first.
- A change of time zone leaves each visit's day and time as they are. If that puts a visit on a day
  that hasn't come, it still stands, and its recorder is listed as that visit left it.
- A change of time zone leaves a finding's dates as they are too, so it may reach tonight or tomorrow
  night. Its recorder is then listed as stopping on the first night that it loses, even if it's only
  out of action for that night. No visit to it can save such a night, but a badge still hopes for
  one whose dusk is ahead, since another recorder could get it.
- A correction or a striking out is refused if it would leave a recorder in two places. To replace
  a wrong collection, log the right one and then strike the wrong one out.
- A stay is one recorder's run of visits at one turbine, from the one that sets it out through the
  one that takes it away, or through the latest. Setting it out again begins another, even in the
  same minute. A collection with no setting out is a stay of one visit.
- A visit at base belongs to no stay, and nor does one that's struck out. That isn't counted, doesn't
  end a stay or stop its move, and goes on naming the old turbine, which then can't be removed.
- A stay can be moved to any other turbine in the setup, even one where another recorder stands.
- A move is refused if the stay no longer has just the visits that were shown, or if one of those has
  since been corrected in any way, even if that was then undone. A visit that joined the stay and left
  it again needn't stop the move, and renaming its recorder or its turbine doesn't.
- If several people logged a stay, its move's screen says whose visit is in the way. To put it right,
  strike out its visits from the first on, and log them again from the last back.
- A date has to be in the years 2000 to 2199.
- Names are compared without regard to case, to invisible characters or to spaces at their ends, and
  any run of spaces of any kind counts as one. A name is saved as it was typed.
- A person's name is compared with every other account's, even one that's invited or disabled. An
  invitation that's refused sends no mail.
- People, or things in the setup, that already share a name keep it, and can be edited or invited again
  under it. Any change to the name, even of its case, has to be to a free one. An admin who's added at
  start-up is always let in, as "Admin".

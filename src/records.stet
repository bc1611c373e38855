// The rows that the server saves. A form shows the message that follows each `where`.
import json { Json }
import time
import ../share/cause { Cause }
import ../share/daylight { Dawn, Dusk, time_of }
import ../share/mic_test { MicTest }
import ../share/supply_kind { SupplyKind }

pub type UserName = Text
  where not it.is_blank() and it.char_count() <= 100, "Enter a name of up to 100 characters."

pub type Name = Text
  where not it.is_blank() and it.char_count() <= 60, "Enter a name of up to 60 characters."

pub type Notes = Text where it.char_count() <= 1_000, "Keep this to 1,000 characters."

pub type Reason = Text
  where not it.is_blank() and it.char_count() <= 200, "Say why, in up to 200 characters."

pub type NightCount = Int where 1 <= it <= 366, "Enter a number from 1 to 366."

// This catches a year that's typed as 27, or with a digit wrong.
pub type SurveyDate = time.Date where 2000 <= it.year <= 2199, "Check the year."

// ## The setup
// A lead sets every field of these rows, and the whole team may read them. So those that are `Json`
// go to and from the page as they are.

pub data Farm {
  name: Name = "Wind farm",
  time_zone: Text = "UTC",
  dusk: Dusk = time_of(20, 0),
  dawn: Dawn = time_of(6, 0),
}

pub data Season {
  name: Name,
  first_night: SurveyDate,
  last_night: SurveyDate,
  nights_needed: NightCount,
}
  where first_night <= last_night, "The last night can't be before the first.",
    time.days_between(first_night, last_night) < 366, "A season can't be longer than a year.",
    nights_needed <= time.days_between(first_night, last_night) + 1,
    "The season doesn't have that many nights."

pub data Turbine { name: Name, notes: Notes = "" }
pub data Recorder { name: Name, notes: Notes = "" }

// A type of battery or of card.
pub data Supply { kind: SupplyKind, name: Name, nights: NightCount }

pub Farm is Json
pub Season is Json
pub Turbine is Json
pub Recorder is Json

// ## The log

// What a surveyor says of a visit. `turbine_id` is none for one at base, and `battery_id` and
// `card_id` are the types of any fresh ones that were fitted.
pub data Report {
  recorder_id: Text,
  day: SurveyDate,
  time: time.TimeOfDay,
  turbine_id: Text?,
  is_taken_away: Bool,
  battery_id: Text?,
  card_id: Text?,
  mic_test: MicTest,
  notes: Notes = "",
}

// `earlier` is what the visit said until then.
pub data Correction { at: Moment, earlier: Report }

// A visit or a finding that's struck out stays in the log, but doesn't count.
pub data Strike { by_id: Text, at: Moment, reason: Reason }

pub data Visit {
  surveyor_id: Text,
  logged_at: Moment,
  report: Report,
  corrections: List<Correction> = [],
  strike: Strike? = none,
}

// ## Findings

// What someone says that a recorder missed, once they've read its card.
pub data Loss {
  cause: Cause,
  first_night: SurveyDate,
  last_night: SurveyDate? = none,
  note: Notes = "",
}
  where cause == :other or last_night is none, "Only \"Something else\" can have a last night.",
    first_night <= (last_night else first_night), "The last night can't be before the first.",
    cause != :other or not note.is_blank(), "Say in the note what happened."

pub data Finding {
  recorder_id: Text,
  author_id: Text,
  recorded_at: Moment,
  loss: Loss,
  strike: Strike? = none,
}

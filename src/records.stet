// The rows that the server saves. A form shows the message that follows each `where`.
import json { Json }
import ../share/supply_kind { SupplyKind }

pub type UserName = Text
  where not it.is_blank() and it.char_count() <= 100, "Enter a name of up to 100 characters."

pub type Name = Text
  where not it.is_blank() and it.char_count() <= 60, "Enter a name of up to 60 characters."

pub type Notes = Text where it.char_count() <= 1_000, "Keep this to 1,000 characters."

pub type NightCount = Int where 1 <= it <= 366, "Enter a number from 1 to 366."

// ## The setup
// A lead sets every field of these rows, and the whole team may read them. So those that are `Json`
// go to and from the page as they are.

pub data Turbine { name: Name, notes: Notes = "" }
pub data Recorder { name: Name, notes: Notes = "" }

// A type of battery or of card.
pub data Supply { kind: SupplyKind, name: Name, nights: NightCount }

pub Turbine is Json
pub Recorder is Json

// The rows that the server saves. A form shows the message that follows each `where`.
import json { Json }

pub type UserName = Text
  where not it.is_blank() and it.char_count() <= 100, "Enter a name of up to 100 characters."

pub type Name = Text
  where not it.is_blank() and it.char_count() <= 60, "Enter a name of up to 60 characters."

pub type Notes = Text where it.char_count() <= 1_000, "Keep this to 1,000 characters."

// ## The setup
// A lead sets all that's in these rows, and the whole team may read it, so they're sent as they
// are.

pub data Turbine { name: Name, notes: Notes = "" }
pub Turbine is Json

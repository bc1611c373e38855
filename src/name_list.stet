// What a lead types for turbines and recorders, which share their forms.
import calls
import unicode
import ./records { Name, Notes }

// What can be edited of one.
pub data Named { name: Name, notes: Notes = "" }

// They're added several at a time, as in "T1, T2, T3".
pub type NameList = Text where it.char_count() <= 2_000, "Add fewer at a time."

pub fn split(names: NameList) -> List<Name> {
  typed = names.split(',').map(part => Text(unicode.trim(part))).filter(it => not it.is_empty())
  if typed.is_empty() {
    fail calls.invalid("Enter at least one name.", field: "names")
  }

  typed.map(part => {
    Name.of(part) else fail calls.invalid("Keep each name to 60 characters.", field: "names")
  })
}

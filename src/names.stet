// When two names count as the same.
import unicode

// Names share a key if they differ only in case, in invisible characters, in spaces at their ends,
// or in the kind and number of spaces between their words.
pub fn key_of(name: Str) -> Text {
  var visible = ""
  for c in name.chars {
    if not is_invisible(c) { visible.push_char(c) }
  }

  unicode.name_key(unicode.words(visible).join(" "))
}

fn is_invisible(c: Char) -> Bool {
  unicode.is_default_ignorable(c) or (unicode.category(c) is :control and not c.is_space())
}

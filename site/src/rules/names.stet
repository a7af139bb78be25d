// Which names count as the same. Every claim about names takes this as it comes.
import unicode

pub fn is_same_name(a: Str, b: Str) -> Bool { name_key(a) == name_key(b) }

// Leaves out a name's case, and all that the page wouldn't show: which spaces are between its
// words, and characters that aren't drawn.
pub fn name_key(name: Str) -> Text {
  drawn = unicode.split_where(name, unicode.is_default_ignorable).join("")
  unicode.name_key(unicode.words(drawn).join(" "))
}

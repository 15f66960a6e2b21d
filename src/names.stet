// How the names in people's files are compared.
import unicode

// Two names have the same key if they differ only in case, in their spacing, or by invisible
// characters. Pasted text is full of such differences, and nobody can see them to mend them.
pub fn key(name: Str) -> Text {
  visible = unicode.split_where(name, char => unicode.is_default_ignorable(char)).join("")
  unicode.name_key(unicode.words(visible).join(" "))
}

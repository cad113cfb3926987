// The names that people give to activities and to areas.
import calls
import unicode

pub type ShortName = Text
  where not unicode.trim(it).is_empty() and it.char_count() <= 40,
    "Enter a name of up to 40 characters."

// Gives a name as it's to be saved. It's refused if it shows as nothing, or reads the same as one
// that's taken, which is then passed to `say_taken` for the message.
pub fn checked(name: ShortName, taken: [Text], say_taken: fn(Str) -> Text) -> ShortName {
  wanted = as_read(name)
  if wanted.is_empty() { fail calls.invalid("Enter a name.", field: "name") }
  if taken.first_where(it => as_read(it) == wanted) is some(existing) {
    fail calls.invalid(say_taken(existing), field: "name")
  }

  unicode.trim(name)
}

// A name without its case, its spacing or any invisible characters. Two that read the same couldn't
// be told apart, and would split one activity's nights between two findings.
fn as_read(name: Str) -> Text {
  var visible = ""
  for character in name.chars {
    if not unicode.is_default_ignorable(character) { visible.push_char(character) }
  }

  unicode.name_key(unicode.words(visible).join(" "))
}

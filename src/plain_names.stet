// The plain form of a name, by which rooms, wearers, takes and conditions are matched and shown.
import unicode

// Returns a name's plain form. Its case, its invisible characters and the spaces around it don't
// count, and each run of white space inside it is one space.
pub fn name_of(written: Str) -> Text {
  // Most names have nothing to remove, and a large collection has millions of them.
  if written.bytes.all(byte => byte is ' '..='~') and not written.contains("  ") {
    return unicode.name_key(written)
  }

  visible = unicode.split_where(written, unicode.is_default_ignorable).join("")
  with_plain_i(unicode.name_key(unicode.words(visible).join(" ")))
}

const dot_above = '\u{307}'

// Turkish pairs I with ı and İ with i, so all four count as i. A key has İ as an i with a dot
// above, which may come after the letter's other accents.
fn with_plain_i(take key: Text) -> Text {
  if not key.contains("ı") and not key.contains("{dot_above}") { return key }

  var plain = "", is_on_i = false
  for char in unicode.nfd(key.replace("ı", "i")).chars {
    if unicode.category(char) is not :nonspacing_mark { is_on_i = char == 'i' }
    if not (is_on_i and char == dot_above) { plain.push_char(char) }
  }

  unicode.nfc(plain)
}

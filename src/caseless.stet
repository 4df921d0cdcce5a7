// Says when two labels, or two authors, are the same.
import unicode

const dot_above: Char = '\u{307}'

// Two texts have one key if they differ only in capitals, or in how an accent was typed. Turkish
// pairs i with İ and ı with I, where English pairs i with I, so all four are one letter.
pub fn key(text: Str) -> Text {
  // This leaves ı alone, and turns İ into an i with a separate dot.
  folded = unicode.name_key(text)
  if not folded.chars.any(c => c == 'ı' or c == dot_above) { return folded }

  var plain = "", is_on_i = false
  for c in unicode.nfd(folded).replace("ı", "i").chars {
    if is_on_i and c == dot_above { continue }
    plain.push_char(c)
    is_on_i = c == 'i' or (is_on_i and goes_before_dot(c))
  }

  unicode.nfc(plain)
}

// Unicode puts some accents, such as those below a letter, between it and its dot.
fn goes_before_dot(c: Char) -> Bool {
  c > dot_above and unicode.nfd("{dot_above}{c}") == "{c}{dot_above}"
}

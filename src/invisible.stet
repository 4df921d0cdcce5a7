// What the curator can't see mustn't decide anything, so it's dropped before text is read.
import unicode

// These are the characters that Unicode calls ignorable, such as a soft hyphen or a mark that turns
// text around, and the control characters. White space isn't invisible, since it leaves a gap.
fn is_invisible(c: Char) -> Bool {
  is_control = c is '\u{0}'..='\u{1f}' | '\u{7f}'..='\u{9f}'
  if is_control { not c.is_space() } else { unicode.is_default_ignorable(c) }
}

// This is for text that's never printed, such as a heading.
pub fn drop_all(typed: Str) -> Text { unicode.split_where(typed, c => is_invisible(c)).join("") }

// This is for text that may be printed. A control character or a direction mark could change how
// that looks, so those are left for the caller to refuse.
pub fn drop_harmless(typed: Str) -> Text {
  var kept = ""
  for c in typed.chars {
    if not is_invisible(c) or c.is_unsafe_to_print() { kept.push_char(c) }
  }

  kept
}

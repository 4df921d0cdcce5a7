// Lets a proof follow the hyphens of an epithet one letter at a time.
part of adjectives

spec fn letters_of(text: [u8]) -> [u8] { text.filter(byte => byte != '-') }

proof fn replace_leaves_the_letters(text: [u8]) {
  decreases text.size
  claim text.replace("-", "") == letters_of(text)

  if text.find_bytes("-") is some(at) {
    replace_leaves_the_letters(text[at + 1..])
    prove letters_of(text[..at]) == text[..at]
  }
}

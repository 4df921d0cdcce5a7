// Epithets that are adjectives, and so have a form for each gender.

// Hyphens make no difference to an adjective, so its forms are kept without them.
pub type Form = Text where not it.bytes.has('-')

pub data Adjective { masculine: Form, feminine: Form, neuter: Form }

pub fn Adjective.new(masculine: Str, feminine: Str, neuter: Str) -> Adjective {
  Adjective {
    masculine: masculine.replace("-", ""),
    feminine: feminine.replace("-", ""),
    neuter: neuter.replace("-", ""),
  }
}

pub fn Adjective.forms(self) -> List<Text> { [@masculine, @feminine, @neuter] }

pub fn Adjective.has(self, epithet: Str) -> Bool { @forms().has(epithet.replace("-", "")) }

// Returns none if the ending doesn't show what the other forms are.
pub fn regular(epithet: Str) -> Adjective? {
  letters = epithet.replace("-", "")

  // -ae is a genitive, and nigra gives niger where obscura gives obscurus.
  if ["ae", "ra", "rum"].any(ending => letters.ends_with(ending)) { return none }

  if stem_of(letters, ["us", "a", "um"]) is some(stem) {
    return Adjective("{stem}us", "{stem}a", "{stem}um")
  }

  stem = try stem_of(letters, ["is", "e"])
  Adjective("{stem}is", "{stem}is", "{stem}e")
}

fn stem_of(letters: Str, endings: [Str]) -> Text? {
  for ending in endings {
    if letters.strip_suffix(ending) is some(stem) { return stem }
  }

  none
}

// Epithets that are adjectives, and so have a form for each gender.
import ./hyphens

part proofs/adjectives

pub type Gender = masculine | feminine | neuter

// Hyphens make no difference to an adjective, so its forms are kept without them.
pub type Form = Text where not it.bytes.has('-')

pub data Adjective { masculine: Form, feminine: Form, neuter: Form }

pub fn Adjective.new(masculine: Str, feminine: Str, neuter: Str) -> Adjective {
  Adjective {
    masculine: hyphens.drop(masculine),
    feminine: hyphens.drop(feminine),
    neuter: hyphens.drop(neuter),
  }
}

pub fn Adjective.form(self, gender: Gender) -> Form {
  match gender {
    :masculine => @masculine
    :feminine => @feminine
    :neuter => @neuter
  }
}

pub fn Adjective.forms(self) -> List<Text> { [@masculine, @feminine, @neuter] }

pub fn Adjective.has(self, epithet: Str) -> Bool { @forms().has(hyphens.drop(epithet)) }

// Returns none if the ending doesn't show what the other forms are.
pub fn regular(epithet: Str) -> Adjective? {
  letters = hyphens.drop(epithet)

  // -ae is a genitive, and nigra gives niger where obscura gives obscurus.
  if ["ae", "ra", "rum"].any(ending => letters.ends_with(ending)) { return none }

  if stem_of(letters, ["us", "a", "um"]) is some(stem) {
    return Adjective("{stem}us", "{stem}a", "{stem}um")
  }

  stem = try stem_of(letters, ["is", "e"])
  Adjective("{stem}is", "{stem}is", "{stem}e")
}

fn stem_of(letters: Str, endings: [Str]) -> Text? {
  for ending in endings {
    if letters.strip_suffix(ending) is some(stem) { return stem }
  }

  none
}

// Gives the form the epithet's hyphens, each after as many letters, if a letter still follows.
pub fn hyphenate(form: Form, epithet: Str) -> Text {
  claim result.replace("-", "") == form

  var spelling = ""
  for letter in form.chars {
    invariant letters_of(spelling.bytes) + _rest.bytes == form.bytes

    if epithet.get(spelling.size) == '-' { spelling.push('-') }
    spelling.push_char(letter)
  }

  proof replace_leaves_the_letters(spelling.bytes)
  spelling
}

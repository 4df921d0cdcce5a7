// A published name, and how it's cited.
import unicode
import ./adjectives { Adjective, Gender }
import ./dates { Published }
import ./hyphens
import ./rules

// An author who came with parentheses would make an unmoved species look moved, and one who came
// with a year would be cited with two.
pub type Author = Text where it.size > 0 and it[0] != '(' and is_bare(it)

fn is_bare(author: Str) -> Bool {
  narrow = unicode.nfkc(author)  // This turns wide parentheses and digits into ASCII ones.
  has_year = narrow.bytes.split_where(b => not b.is_digit()).any(digits => digits.size >= 4)
  not narrow.starts_with("(") and not has_year
}

pub type Ruling = suppressed | protected

pub data Name {
  species: Int,      // Names with the same number are judged to mean the same species.
  species_id: Text,  // This is the curator's label for that species, and may be empty.
  epithet: Text,     // This is as its row has it. Compare epithets by `epithet_key`.
  author: Author,
  published: Published,
  original_genus: Text,
  current_genus: Text,
  ruling: Ruling?,
  ruling_source: Text,                   // This is like "Opinion 2027", and may be empty.
  adjective: Frozen<Adjective>? = none,  // The epithet is spelled like one of this one's forms.
  // The epithet never changes, even if it's spelled like an adjective.
  is_invariable: Bool = false,
  gender: Gender? = none,  // This is the gender of its current genus.
}

// Two epithets are identical if they differ only by hyphens, or are forms of one adjective.
pub fn Name.epithet_key(self) -> Text {
  if @adjective is some(adjective) { adjective.masculine } else { hyphens.drop(@epithet) }
}

// Returns none if the curator gave the name no species_id.
pub fn Name.labeled_species(self) -> Int? {
  if @species_id.is_empty() { none } else { @species }
}

// Compares two names' `labeled_species`. It takes two different labels to rule one species out.
pub fn may_be_one_species(one: Int?, other: Int?) -> Bool {
  one is none or other is none or one == other
}

pub fn Name.is_suppressed(self) -> Bool { @ruling == :suppressed }

pub fn Name.is_protected(self) -> Bool { @ruling == :protected }

// Protection comes before age, and age decides between two names that both have it or both lack it.
pub fn Name.surely_outranks(self, other: Name) -> Bool {
  if @is_protected() != other.is_protected() { return @is_protected() }
  @published.is_surely_before(other.published)
}

pub fn Name.has_moved(self) -> Bool { @current_genus != @original_genus }

// `genus` may be typed with any capitals.
pub fn Name.sits_in(self, genus: Str) -> Bool { @current_genus.equals_no_case_ascii(genus) }

pub fn Name.authorship(self) -> Text {
  claim result.size > 0 and (result[0] == '(') == (@current_genus != @original_genus)
  claim if @current_genus == @original_genus {
    result == "{@author}, {@published.year()}"
  } else {
    result == "({@author}, {@published.year()})"
  }

  year = @published.year()
  if @has_moved() { "({@author}, {year})" } else { "{@author}, {year}" }
}

// An adjective agrees with the genus where its species sits now.
pub fn Name.cited_epithet(self) -> Text {
  claim match (@adjective, @is_invariable, @gender) {
    (some(forms), false, some(:masculine)) => result.replace("-", "") == forms.masculine
    (some(forms), false, some(:feminine)) => result.replace("-", "") == forms.feminine
    (some(forms), false, some(:neuter)) => result.replace("-", "") == forms.neuter
    else => result == @epithet
  }

  if @adjective is some(adjective) and not @is_invariable and @gender is some(gender) {
    adjectives.hyphenate(adjective.form(gender), @epithet)
  } else {
    @epithet
  }
}

// Every name is cited in the genus where its species sits now, even one that lost.
pub fn Name.citation(self) -> Text { "{@current_genus} {@cited_epithet()} {@authorship()}" }

// Puts names oldest first, in an order that owes nothing to the order of the records.
pub fn sort(edit names: List<Name>) {
  claim is_permutation(names, old names)
  claim if rules.is_catalog(old names) { rules.is_catalog(names) }
  claim if rules.has_one_grammar(old names) { rules.has_one_grammar(names) }

  names.sort_by(
    name => (
      (name.published.earliest, name.published.latest, name.published.written[..]),
      (name.original_genus[..], name.epithet[..], name.author[..]),
      (name.current_genus[..], name.species_id[..]),
      (name.is_protected(), name.is_suppressed(), name.ruling_source[..]),
    )
  )
}

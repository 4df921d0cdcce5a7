// Finds rows that may be one name, though one is suppressed and the other has no ruling.
import ./caseless
import ./names { Name, Ruling }
import ./rules

// Rows are kept only if their epithet's key is in `suppressed_epithets`, as few are.
pub type Sightings {
  pub readonly suppressed_epithets: Set<Text>,
  by_heading: Map<Heading, List<Sighting>> = Map(),
}

// The ruling is part of this, so that a row is compared only with those that it could contradict.
data Heading { group: Group, epithet: Text, ruling: Ruling? }

// Each row is in one group of each kind.
type Group =
  | described_in(genus: Text)
  | sits_in(genus: Text, author: Text)
  | labeled_in(genus: Text, author: Text, label: Text?)

data Sighting { line: Int, label: Text?, author: Text, first_year: Int, last_year: Int }

fn sighting_of(name: Name, line: Int) -> Sighting {
  Sighting {
    line,
    label: if name.species_id.is_empty() { none } else { caseless.key(name.species_id) },
    author: caseless.key(name.author),
    first_year: name.published.earliest.year,
    last_year: name.published.latest.year,
  }
}

fn Sighting.looks_like(self, other: Sighting) -> Bool {
  if @last_year < other.first_year or other.last_year < @first_year { return false }
  @label is none or other.label is none or @label == other.label or @author == other.author
}

// Whatever looks like the other row in this group looks like this one too.
fn Sighting.stands_for(self, other: Sighting, group: Group) -> Bool {
  @first_year <= other.first_year
    and other.last_year <= @last_year
    and @author == other.author
    and (group is not :described_in(_) or @label == other.label)
}

pub fn Sightings.new(take suppressed_epithets: Set<Text>) -> Sightings {
  Sightings { suppressed_epithets }
}

pub spec fn Sightings.expects(self, name: Name) -> Bool {
  name.ruling != :suppressed or @suppressed_epithets.has(rules.headword(name))
}

pub spec fn Sightings.has(self, name: Name) -> Bool {
  if not @suppressed_epithets.has(rules.headword(name)) { return name.ruling != :suppressed }
  if not (sighting_of(name, 0) returns _) { return false }
  sighting = sighting_of(name, 0)
  @lists(name, :described_in(name.original_genus), sighting)
    and @lists(name, :sits_in(name.current_genus, sighting.author), sighting)
    and @lists(name, :labeled_in(name.current_genus, sighting.author, sighting.label), sighting)
}

spec fn Sightings.lists(self, name: Name, group: Group, sighting: Sighting) -> Bool {
  name.epithet_key() returns _
    and @by_heading.get(Heading { group, epithet: name.epithet_key(), ruling: name.ruling })
      is some(sightings)
    and any each in sightings { each.stands_for(sighting, group) }
}

// Returns the line of the first row that looks like this one, if one of the two is suppressed and
// the other has no ruling.
pub fn Sightings.add(edit self, name: Name, line: Int) -> Int? {
  proved require @expects(name)

  claim @has(name)
  claim every other: Name {
    if (old self).has(other) { @has(other) }
  }

  claim every other: Name {
    if result is none and (old self).has(other) {
      not rules.escapes_ruling(name, other) and not rules.escapes_ruling(other, name)
    }
  }

  if not @suppressed_epithets.has(name.epithet_key()) { return none }

  sighting = sighting_of(name, line)
  original = Group.described_in(name.original_genus)
  current = Group.sits_in(name.current_genus, sighting.author)
  own_label = Group.labeled_in(name.current_genus, sighting.author, sighting.label)
  no_label = Group.labeled_in(name.current_genus, sighting.author, none)

  // In a current genus, another label is enough to tell two rows apart.
  twin = earlier(
    @find(name, original, sighting),
    if sighting.label is none {
      @find(name, current, sighting)
    } else {
      earlier(@find(name, own_label, sighting), @find(name, no_label, sighting))
    },
  )

  @keep(name, original, sighting)
  @keep(name, current, sighting)
  @keep(name, own_label, sighting)
  twin
}

fn earlier(line: Int?, other_line: Int?) -> Int? {
  if line is some(one) and other_line is some(other) { return min(one, other) }
  line else other_line
}

fn Sightings.find(self, name: Name, group: Group, sighting: Sighting) -> Int? {
  ruling: Ruling? = match name.ruling {
    none => :suppressed
    some(:suppressed) => none
    some(:protected) => return none
  }

  sightings = try @by_heading.get(Heading { group, epithet: name.epithet_key(), ruling })
  sightings.first_where(each => each.looks_like(sighting))?.line
}

fn Sightings.keep(edit self, name: Name, group: Group, sighting: Sighting) {
  heading = Heading { group, epithet: name.epithet_key(), ruling: name.ruling }
  edit sightings = @by_heading.get_or_insert(heading, [])

  // This keeps a current genus's groups short. In an original genus it would seldom save a row.
  if group is :described_in(_) or not sightings.any(each => each.stands_for(sighting, group)) {
    sightings.push(sighting)
  }
}

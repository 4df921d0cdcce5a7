// Finds rows that may be one name, though one is suppressed and the other has no ruling.
import ./caseless
import ./names { Name, Ruling }
import ./rows { Record }
import ./rules

// What's compared of a row, beyond its epithet and its genera.
data Sighting { line: Int, species: Int?, author: Text, first_year: Int, last_year: Int }

fn sighting_of(name: Name, line: Int) -> Sighting {
  Sighting {
    line,
    species: name.labeled_species(),
    author: caseless.key(name.author),
    first_year: name.published.earliest.year,
    last_year: name.published.latest.year,
  }
}

type SharedGenus = original | current

// This is the whole rule, for two rows that have one epithet and share a genus.
fn Sighting.looks_like(self, other: Sighting, shared_genus: SharedGenus) -> Bool {
  if @last_year < other.first_year or other.last_year < @first_year { return false }
  may_be_one_species = names.may_be_one_species(@species, other.species)
  match shared_genus {
    :original => may_be_one_species or @author == other.author
    :current => may_be_one_species and @author == other.author
  }
}

// The rest of this file only saves comparing each row with all the others. A row is filed in one
// group of each kind, and its look-alikes are sought in just the groups that could hold them.
type Group =
  // Every row searches this, for those that share its original genus.
  | described_in(genus: Text)
  // A row with no label searches this, for those that share its current genus.
  | sits_in(genus: Text, author: Text)
  // A row with a label searches two of these instead, its own and the one with none. So it passes
  // over the other species in its current genus.
  | labeled_in(genus: Text, author: Text, species: Int?)

table shared_genus_of(group: Group) -> SharedGenus {
  :described_in(_)                       => :original
  :sits_in(_, _) or :labeled_in(_, _, _) => :current
}

// The ruling is part of this, so that a row is compared only with those that it could contradict.
data GroupKey { group: Group, epithet: Text, ruling: Ruling? }

// A row can only contradict another if some row suppresses its epithet. Few epithets are, so it
// saves time to keep just those rows.
pub type Sightings {
  pub readonly suppressed_epithets: Set<Text>,
  by_group: Map<GroupKey, List<Sighting>> = Map(),
}

// `rows` are all those that will be added, since an epithet may be suppressed in the last.
pub fn Sightings.expecting(rows: [Record]) -> Sightings {
  claim every row in rows { result.expects(row.name) }

  var suppressed_epithets = Set<Text>()
  for row in rows {
    if row.name.is_suppressed() { suppressed_epithets.add(row.name.epithet_key()) }
  }

  Sightings { suppressed_epithets }
}

// Any search of this group that would find the other row finds this one too. Their labels make
// no difference in `sits_in`, since only a row with no label searches that.
fn Sighting.stands_for(self, other: Sighting, group: Group) -> Bool {
  @first_year <= other.first_year
    and other.last_year <= @last_year
    and @author == other.author
    and (group is :sits_in(_, _) or @species == other.species)
}

pub spec fn Sightings.expects(self, name: Name) -> Bool {
  name.ruling != :suppressed or @suppressed_epithets.has(rules.headword(name))
}

pub spec fn Sightings.has(self, name: Name) -> Bool {
  if not @suppressed_epithets.has(rules.headword(name)) { return name.ruling != :suppressed }
  if not (sighting_of(name, 0) returns _) { return false }
  sighting = sighting_of(name, 0)
  @lists(name, :described_in(name.original_genus), sighting)
    and @lists(name, :sits_in(name.current_genus, sighting.author), sighting)
    and @lists(name, :labeled_in(name.current_genus, sighting.author, sighting.species), sighting)
}

spec fn Sightings.lists(self, name: Name, group: Group, sighting: Sighting) -> Bool {
  name.epithet_key() returns _
    and @by_group.get(GroupKey { group, epithet: name.epithet_key(), ruling: name.ruling })
      is some(sightings)
    and any each in sightings { each.stands_for(sighting, group) }
}

spec fn is_numbered_like(name: Name, other: Name) -> Bool {
  if rules.share_label(name, other) { name.species == other.species }
}

// Returns the line of the first row that looks like this one, if one of the two is suppressed and
// the other has no ruling. The name's species has to be numbered already.
pub fn Sightings.add(edit self, name: Name, line: Int) -> Int? {
  proved require @expects(name)

  claim @has(name)
  claim every other: Name {
    if (old self).has(other) { @has(other) }
  }

  claim every other: Name {
    if result is none and (old self).has(other) and is_numbered_like(name, other) {
      not rules.escapes_ruling(name, other) and not rules.escapes_ruling(other, name)
    }
  }

  if not @suppressed_epithets.has(name.epithet_key()) { return none }

  sighting = sighting_of(name, line)
  original = Group.described_in(name.original_genus)
  current = Group.sits_in(name.current_genus, sighting.author)
  own_label = Group.labeled_in(name.current_genus, sighting.author, sighting.species)
  no_label = Group.labeled_in(name.current_genus, sighting.author, none)

  twin = earlier(
    @find(name, original, sighting),
    if sighting.species is none {
      @find(name, current, sighting)
    } else {
      earlier(@find(name, own_label, sighting), @find(name, no_label, sighting))
    },
  )

  @keep(name, original, sighting)
  @keep(name, current, sighting)
  @keep(name, own_label, sighting)
  twin
}

fn earlier(line: Int?, other_line: Int?) -> Int? {
  if line is some(one) and other_line is some(other) { return min(one, other) }
  line else other_line
}

fn Sightings.find(self, name: Name, group: Group, sighting: Sighting) -> Int? {
  ruling: Ruling? = match name.ruling {
    none => :suppressed
    some(:suppressed) => none
    some(:protected) => return none
  }

  sightings = try @by_group.get(GroupKey { group, epithet: name.epithet_key(), ruling })
  shared_genus = shared_genus_of(group)
  sightings.first_where(each => each.looks_like(sighting, shared_genus))?.line
}

fn Sightings.keep(edit self, name: Name, group: Group, sighting: Sighting) {
  key = GroupKey { group, epithet: name.epithet_key(), ruling: name.ruling }
  edit sightings = @by_group.get_or_insert(key, [])

  // This keeps a current genus's groups short. In an original genus it would seldom save a row.
  if group is :described_in(_) or not sightings.any(each => each.stands_for(sighting, group)) {
    sightings.push(sighting)
  }
}

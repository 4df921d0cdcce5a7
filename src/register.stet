// Collects names one row at a time. It gives each its species, and refuses any that contradicts an
// earlier row.
import ./caseless
import ./dates { Published }
import ./look_alikes { Sightings }
import ./names { Name }
import ./rows { Mistake, Record }
import ./rules

part proofs/register

pub type Register {
  pub readonly names: List<Name> = [],
  next_number: Int = 0,
  species_by_id: Map<Text, FirstRow> = Map(),
  mentions_by_name: Map<Identity, List<Mention>> = Map(),
  sightings: Sightings,
}
  claim rules.is_catalog(@names)

  // The rest say why: no number is given out twice, and no name is forgotten.
  claim is_numbered(@names, @species_by_id, @next_number)
  claim every name in @names { has_first_row(name, @species_by_id) }
  claim every name in @names { is_mentioned(name, @mentions_by_name) }
  claim every name in @names { @sightings.has(name) }

type FirstRow { line: Int, species: Int, current_genus: Text }
type Mention { line: Int, species: Int?, published: Published }

// Two rows that agree on these may be the same name, unless their dates set them apart.
data Identity { genus: Text, epithet: Text, author: Text }

fn identity_of(name: Name) -> Identity {
  Identity {
    genus: name.original_genus,
    epithet: name.epithet_key(),
    author: caseless.key(name.author),
  }
}

// Returns an empty register, to which any of these rows may be added.
pub fn Register.expecting(rows: [Record]) -> Register {
  claim result.names.is_empty() and every row in rows { result.expects(row.name) }

  Register { sightings: Sightings.expecting(rows) }
}

pub spec fn Register.expects(self, name: Name) -> Bool { @sightings.expects(name) }

// Adds the name as it is, except that this numbers its species.
pub fn Register.add(edit self, take name: Name, line: Int) {
  proved require @expects(name)

  claim every other: Name { @expects(other) == (old self).expects(other) }
  claim if fails {
    @names == old @names
  } else {
    @names.last() is some(added)
      and @names == old @names + [Name { ..old name, species: added.species }]
  }

  name.species = @next_number
  @next_number += 1
  var wrong_genus: Mistake? = none
  if not name.species_id.is_empty() {
    first = @species_by_id.get_or_insert(caseless.key(name.species_id), FirstRow {
      line,
      species: name.species,
      current_genus: name.current_genus,
    })

    name.species = first.species
    wrong_genus = genus_mistake(name, line, first)
  }

  // The row is sighted even if it's refused below, so that its look-alikes are reported too.
  twin_line = @sightings.add(name, line)
  if wrong_genus is some(mistake) { fail mistake }

  spec before = @mentions_by_name
  prove every earlier in @names { is_mentioned(earlier, before) }
  refuse_repeat(edit @mentions_by_name, name, line)
  prove every earlier in @names {
    if rules.is_repeat(name, earlier) { identity_of(earlier) == identity_of(name) }
  }

  prove every earlier in @names {
    if rules.share_label(name, earlier) { earlier.species == name.species }
  }

  prove every earlier in @names { not rules.is_repeat(name, earlier) }

  // This comes last, so that a repeat is reported as one, even if it repeats a look-alike.
  if twin_line is some(twin) {
    fail Mistake { line, message: look_alike_message(name, twin) }
  }

  @names.push(name)
}

fn genus_mistake(name: Name, line: Int, first: FirstRow) -> Mistake? {
  if first.current_genus == name.current_genus { return none }
  Mistake {
    line,
    message: "current_genus is {name.current_genus}, but line {first.line} puts the same species"
      + " in {first.current_genus}",
  }
}

// A second row for a name could get it accepted despite a ruling in the first. An author may have
// given one name to two species at once, but then two species_ids have to say so.
fn refuse_repeat(edit mentions_by_name: Map<Identity, List<Mention>>, name: Name, line: Int) {
  claim if succeeds and (old mentions_by_name).get(identity_of(name)) is some(earlier_mentions) {
    every mention in earlier_mentions {
      not mention.published.overlaps(name.published)
        or (mention.species is some(number) and number != name.species and name.species_id != "")
    }
  }

  species = name.labeled_species()
  edit mentions = mentions_by_name.get_or_insert(identity_of(name), [])
  for earlier in mentions {
    may_be_one_species = names.may_be_one_species(earlier.species, species)
    if may_be_one_species and earlier.published.overlaps(name.published) {
      fail Mistake { line, message: repeat_message(earlier, name.published) }
    }
  }

  mentions.push(Mention { line, species, published: name.published })
}

fn repeat_message(earlier: Mention, published: Published) -> Text {
  if earlier.published.has_same_days(published) {
    "this repeats the name on line {earlier.line}"
  } else {
    "this may repeat the name on line {earlier.line}, since their dates overlap"
  }
}

fn look_alike_message(name: Name, twin_line: Int) -> Text {
  if name.is_suppressed() {
    "this is suppressed, but looks like the name on line {twin_line}, which has no ruling"
  } else {
    "this has no ruling, but looks like the suppressed name on line {twin_line}"
  }
}

pub fn Register.into_names(take self) -> List<Name> {
  claim result == old @names

  take @names
}

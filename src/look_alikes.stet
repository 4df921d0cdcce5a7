// Finds rows that may be one name, though one is suppressed and the other has no ruling.
import unicode
import ./names { Name, Ruling }
import ./rules

pub type Sightings { by_heading: Map<Heading, List<Sighting>> = Map() }

// Two rows can look alike in the genus where both were described, or in the one where both sit now.
type Way = original | current

// The ruling is part of this, so that a row is compared only with those that it could contradict.
// The author is part of it just for a current genus.
data Heading { genus: Text, epithet: Text, author: Text?, ruling: Ruling? }

data Sighting { line: Int, label: Text?, author: Text, first_year: Int, last_year: Int }

fn heading_of(name: Name, way: Way, ruling: Ruling?) -> Heading {
  epithet = name.epithet_key()
  match way {
    :original => Heading { genus: name.original_genus, epithet, author: none, ruling }
    :current => Heading {
      genus: name.current_genus,
      epithet,
      author: unicode.name_key(name.author),
      ruling,
    }
  }
}

fn sighting_of(name: Name, line: Int) -> Sighting {
  Sighting {
    line,
    label: if name.species_id.is_empty() { none } else { unicode.name_key(name.species_id) },
    author: unicode.name_key(name.author),
    first_year: name.published.earliest.year,
    last_year: name.published.latest.year,
  }
}

fn Sighting.looks_like(self, other: Sighting, way: Way) -> Bool {
  if @last_year < other.first_year or other.last_year < @first_year { return false }
  @label is none
    or other.label is none
    or @label == other.label
    or (way == :original and @author == other.author)
}

pub fn Sightings.new() -> Sightings { Sightings {} }

pub spec fn Sightings.has(self, name: Name) -> Bool {
  @lists(name, :original) and @lists(name, :current)
}

spec fn Sightings.lists(self, name: Name, way: Way) -> Bool {
  heading_of(name, way, name.ruling) returns _
    and @by_heading.get(heading_of(name, way, name.ruling)) is some(sightings)
    and any each in sightings {
      sighting_of(name, each.line) returns _ and each == sighting_of(name, each.line)
    }
}

// Returns the line of the first row that looks like this one, if one of the two is suppressed and
// the other has no ruling.
pub fn Sightings.add(edit self, name: Name, line: Int) -> Int? {
  claim @has(name)
  claim every other: Name {
    if (old self).has(other) { @has(other) }
  }

  claim every other: Name {
    if result is none and (old self).has(other) {
      not rules.escapes_ruling(name, other) and not rules.escapes_ruling(other, name)
    }
  }

  sighting = sighting_of(name, line)
  original_twin = @find(name, :original, sighting)
  current_twin = @find(name, :current, sighting)
  @by_heading.get_or_insert(heading_of(name, :original, name.ruling), []).push(sighting)
  @by_heading.get_or_insert(heading_of(name, :current, name.ruling), []).push(sighting)

  if original_twin is some(one) and current_twin is some(other) { return min(one, other) }
  original_twin else current_twin
}

fn Sightings.find(self, name: Name, way: Way, sighting: Sighting) -> Int? {
  opposite: Ruling? = match name.ruling {
    none => :suppressed
    some(:suppressed) => none
    some(:protected) => return none
  }

  sightings = try @by_heading.get(heading_of(name, way, opposite))
  sightings.first_where(earlier => earlier.looks_like(sighting, way))?.line
}

// Finds rows that may be one name, though one is suppressed and the other has no ruling.
import unicode
import ./names { Name, Ruling }
import ./rules

pub type Sightings { by_heading: Map<Heading, List<Sighting>> = Map() }

// The ruling is part of this, so that a row is compared only with those that it could contradict.
data Heading { genus: Text, epithet: Text, ruling: Ruling? }

data Sighting { line: Int, label: Text?, author: Text, first_year: Int, last_year: Int }

fn heading_of(name: Name, ruling: Ruling?) -> Heading {
  Heading { genus: name.original_genus, epithet: name.epithet_key(), ruling }
}

fn sighting_of(name: Name, line: Int) -> Sighting {
  Sighting {
    line,
    label: if name.species_id.is_empty() { none } else { unicode.name_key(name.species_id) },
    author: unicode.name_key(name.author),
    first_year: name.published.earliest.year,
    last_year: name.published.latest.year,
  }
}

fn Sighting.looks_like(self, other: Sighting) -> Bool {
  if @last_year < other.first_year or other.last_year < @first_year { return false }
  @label is none or other.label is none or @label == other.label or @author == other.author
}

pub fn Sightings.new() -> Sightings { Sightings {} }

pub spec fn Sightings.has(self, name: Name) -> Bool {
  heading_of(name, name.ruling) returns _
    and @by_heading.get(heading_of(name, name.ruling)) is some(sightings)
    and any each in sightings {
      sighting_of(name, each.line) returns _ and each == sighting_of(name, each.line)
    }
}

// Returns the line of the first row that looks like this one, if one of the two is suppressed and
// the other has no ruling.
pub fn Sightings.add(edit self, name: Name, line: Int) -> Int? {
  claim @has(name)
  claim every other: Name {
    if (old self).has(other) { @has(other) }
  }

  claim every other: Name {
    if result is none and (old self).has(other) {
      not rules.escapes_ruling(name, other) and not rules.escapes_ruling(other, name)
    }
  }

  sighting = sighting_of(name, line)
  twin = match name.ruling {
    none => @find(heading_of(name, :suppressed), sighting)
    some(:suppressed) => @find(heading_of(name, none), sighting)
    some(:protected) => none
  }

  @by_heading.get_or_insert(heading_of(name, name.ruling), []).push(sighting)
  twin
}

fn Sightings.find(self, heading: Heading, sighting: Sighting) -> Int? {
  sightings = try @by_heading.get(heading)
  sightings.first_where(earlier => earlier.looks_like(sighting))?.line
}

// Lays the checklist out as text.
import unicode
import ./checklist { Entry }
import ./homonyms { Candidate }
import ./names { Name }
import ./priority { Loss }

// The species are in alphabetical order. Those that aren't settled are listed again at the end.
pub fn render(entries: [Entry]) -> Text {
  var sections = alphabetical(entries.map(entry => section(entry)))
  sections.push(summary(entries) + unchecked_endings(entries))
  sections.join("\n")
}

// Sorts passages by their first lines, whatever their capitals.
fn alphabetical(passages: [Text]) -> List<Text> {
  var keyed = passages.map(passage => (unicode.name_key(passage.cut('\n').0), passage))
  keyed.sort()
  keyed.map(((_, passage)) => passage)
}

fn section(entry: Entry) -> Text {
  var text = "{heading(entry)}\n"
  match entry.species.verdict {
    :accepted(name) => {
      if described_as(name) is some(original) { text.add("    Described as {original}.\n") }
      text.add("    Accepted: {why_accepted(name, entry)}.\n")
    }
    :undecided(contenders) => {
      text.add("    The dates are too vague to settle this. It needs closer dates or a ruling.\n")
      for each in contenders { text.add(listing('?', each.name, why_in_contention(each))) }
    }
    :needs_new_name => text.add("    None of its names is usable.\n")
  }

  for synonym in entry.species.synonyms {
    text.add(listing('=', synonym.name, why_lost(synonym.name, synonym.loss)))
  }

  text
}

fn heading(entry: Entry) -> Text {
  match entry.species.verdict {
    :accepted(name) => name.citation()
    :undecided(_) => "{placeholder(entry.first)}: UNDECIDED"
    :needs_new_name => "{placeholder(entry.first)}: NEEDS A NEW NAME"
  }
}

// Stands for a species that has no accepted name, in a way that leads back to its records.
fn placeholder(name: Name) -> Text {
  label = if name.species_id.is_empty() { name.epithet } else { name.species_id }
  "{name.current_genus} sp. [{label}]"
}

// Returns none if the name is cited just as it was described.
fn described_as(name: Name) -> Text? {
  if not name.has_moved() and name.cited_epithet() == name.epithet { return none }
  "{name.original_genus} {name.epithet}"
}

fn listing(mark: Char, name: Name, reasons: [Text]) -> Text {
  origin = if described_as(name) is some(original) { ", described as {original}" } else { "" }
  var text = "  {mark} {name.citation()}{origin}\n"
  for reason in reasons { text.add("      {reason}\n") }
  text
}

fn why_accepted(name: Name, entry: Entry) -> Text {
  if name.is_protected() { return "protected by {ruling_source(name)}" }
  if entry.species.synonyms.is_empty() { "its only name" } else { "its oldest usable name" }
}

fn ruling_source(name: Name) -> Text {
  if name.ruling_source.is_empty() { "a ruling" } else { name.ruling_source }
}

fn why_in_contention(candidate: Candidate) -> List<Text> {
  name = candidate.name
  protection = if name.is_protected() { ", and protected by {ruling_source(name)}" } else { "" }
  dated = "In contention: dated {name.published.written}{protection}."
  :doubtful(rival) = candidate.standing else return [dated]
  [
    dated,
    "Possibly a junior homonym of {rival.citation()}, dated {rival.published.written}.",
    where_they_clash(rival, name),
  ]
}

fn why_lost(name: Name, loss: Loss) -> List<Text> {
  match loss {
    :suppressed => ["Suppressed by {ruling_source(name)}."]
    :outranked(winner) => ["Synonym of {winner.citation()}, {advantage(winner, name)}."]
    :overshadowed(senior) => [
      "Can't win against {senior.citation()}, {advantage(senior, name)}.",
      "If that proves to be a junior homonym, so does this.",
    ]
    :homonym(rival) => [
      "Homonym of {rival.citation()}, {advantage(rival, name)}.",
      where_they_clash(rival, name),
    ]
  }
}

fn advantage(winner: Name, loser: Name) -> Text {
  if not winner.published.is_surely_before(loser.published) {
    return "which is protected by {ruling_source(winner)}"
  }

  // The dates are given in full, since the years in the citations may be the same.
  dates = "{winner.published.written} against {loser.published.written}"
  if loser.is_protected() {
    "which is also protected, and older: {dates}"
  } else {
    "which is older: {dates}"
  }
}

// A protected rival wins in the genus where both sit now, wherever they were described.
fn where_they_clash(rival: Name, name: Name) -> Text {
  turns_on_protection = rival.is_protected() and rival.current_genus == name.current_genus
  if rival.original_genus == name.original_genus and not turns_on_protection {
    "That's another species, and both were described in {name.original_genus}."
  } else {
    "That's another species, and both now sit in {name.current_genus}."
  }
}

fn summary(entries: [Entry]) -> Text {
  names = entries.sum(entry => entry.species.name_count()).with_noun("name", "names")
  accepted = entries.count(entry => entry.species.verdict is :accepted(_)).with_commas()
  undecided = entries.count(entry => entry.species.verdict is :undecided(_)).with_commas()
  nameless = entries.count(entry => entry.species.verdict is :needs_new_name).with_commas()
  totals = "{entries.size.with_commas()} species from {names}: {accepted} accepted,"
    + " {undecided} undecided, {nameless} needing a new name.\n"

  unsettled = entries.filter_map(entry => {
    if entry.species.verdict is :accepted(_) { none } else { some("  {heading(entry)}\n") }
  })

  if unsettled.is_empty() { return totals }
  "{totals}For your attention:\n{alphabetical(unsettled).join("")}"
}

fn has_unchecked_ending(name: Name) -> Bool {
  name.adjective is not none and not name.is_invariable and name.gender is none
}

fn unchecked_endings(entries: [Entry]) -> Text {
  var genera = Set<Text>()
  for entry in entries {
    if entry.species.any_name(has_unchecked_ending) { genera.add(entry.first.current_genus) }
  }

  if genera.is_empty() { return "" }
  "Endings not checked, since no gender is given for: {genera.keys().sorted().join(", ")}.\n"
}

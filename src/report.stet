// Lays the checklist out as text.
import ./checklist { Entry }
import ./names { Name }
import ./priority { Loss, Verdict }

// The species are in alphabetical order. Those that aren't settled are listed again at the end.
pub fn render(entries: [Entry]) -> Text {
  var sections = entries.map(entry => section(entry))
  sections.sort()
  sections.push(summary(entries))
  sections.join("\n")
}

fn section(entry: Entry) -> Text {
  var text = "{heading(entry)}\n"
  match entry.species.verdict {
    :accepted(name) => {
      if name.has_moved() {
        text.add("    Described as {name.original_genus} {name.epithet}.\n")
      }

      text.add("    Accepted: {why_accepted(entry)}.\n")
    }
    :undecided(contenders) => {
      text.add("    The dates are too vague to settle this. Find closer ones.\n")
      for name in contenders {
        text.add(listing('?', name, "in contention: dated {name.published.written}"))
      }
    }
  }

  for synonym in entry.species.synonyms {
    text.add(listing('=', synonym.name, why_lost(synonym.name, synonym.loss)))
  }

  text
}

fn heading(entry: Entry) -> Text {
  match entry.species.verdict {
    :accepted(name) => name.citation()
    :undecided(_) => "{placeholder(entry.first)}: UNDECIDED"
  }
}

// Stands for a species that has no accepted name, in a way that leads back to its records.
fn placeholder(name: Name) -> Text {
  label = if name.species_id.is_empty() { name.epithet } else { name.species_id }
  "{name.current_genus} sp. [{label}]"
}

fn listing(mark: Char, name: Name, reason: Str) -> Text {
  origin = if name.has_moved() { ", described as {name.original_genus} {name.epithet}" } else { "" }
  "  {mark} {name.citation()}{origin}\n      {reason}\n"
}

fn why_accepted(entry: Entry) -> Str {
  if entry.species.synonyms.is_empty() { "its only name" } else { "its oldest usable name" }
}

fn why_lost(name: Name, loss: Loss) -> Text {
  match loss {
    :outranked(winner) => "junior synonym: {winner.citation()} is older {dates_of(winner, name)}"
  }
}

// Citations give only years, which may not show why one name is the older.
fn dates_of(rival: Name, name: Name) -> Text {
  "[{rival.published.written} against {name.published.written}]"
}

fn name_count(entry: Entry) -> Int {
  entry.species.synonyms.size + match entry.species.verdict {
    :accepted(_) => 1
    :undecided(contenders) => contenders.size
  }
}

fn summary(entries: [Entry]) -> Text {
  names = entries.sum(entry => name_count(entry)).with_noun("name", "names")
  accepted = entries.count(entry => entry.species.verdict is :accepted(_))
  undecided = entries.count(entry => entry.species.verdict is :undecided(_))
  totals = "{entries.size} species from {names}: {accepted} accepted, {undecided} undecided.\n"

  var unsettled = entries.filter_map(entry => {
    if entry.species.verdict is :accepted(_) { none } else { some("  {heading(entry)}\n") }
  })

  if unsettled.is_empty() { return totals }
  unsettled.sort()
  "{totals}For your attention:\n{unsettled.join("")}"
}

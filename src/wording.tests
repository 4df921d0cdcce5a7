// Checks every line of a printed checklist against the model. A name can often be given several
// true reasons, so this lists them all, and the checklist has to give one. It calls nothing of the
// program's.
import ./model { World }

type Wording { world: World, histories: List<List<Int>>, only_genus: model.Genus? }

fn Wording.rows(self) -> List<Int> { List.filled_by(@world.rows.size, i => i) }

// These rows belong in the checklist. The others may still be their rivals.
fn Wording.listed_rows(self) -> List<Int> {
  @rows().filter(i => @only_genus is none or @only_genus == @world.home(i))
}

fn Wording.may_win(self, i: Int) -> Bool { @histories.any(each => @world.winner(each, i) == i) }

fn Wording.is_settled(self, i: Int) -> Bool {
  @histories.all(each => @world.winner(each, i) == @world.winner(@histories[0], i))
}

// Returns the row that's accepted for row i's species.
fn Wording.accepted(self, i: Int) -> Int? {
  if @is_settled(i) { @world.winner(@histories[0], i) } else { none }
}

fn Wording.heading(self, i: Int) -> Text {
  if @accepted(i) is some(winner) { return @world.citation(winner) }
  flag = if @is_settled(i) { "NEEDS A NEW NAME" } else { "UNDECIDED" }
  "{@world.home(i).text()} sp. [{@world.label(i)}]: {flag}"
}

// Returns the lines about row i's species that come before its list of names.
fn Wording.opening(self, i: Int) -> Text {
  heading = @heading(i)
  if not @is_settled(i) {
    return "{heading}\n    The dates are too vague to settle this. It needs closer dates or a ruling."
  }

  winner = @accepted(i) else return "{heading}\n    None of its names is usable."
  why = if @world.is_protected(winner) {
    "protected by {@world.source(winner)}"
  } else if @rows().count(other => @world.is_same_species(other, i)) == 1 {
    "its only name"
  } else {
    "its oldest usable name"
  }

  origin = if @world.has_changed(winner) {
    "\n    Described as {@world.first_name(winner)}."
  } else {
    ""
  }

  "{heading}{origin}\n    Accepted: {why}."
}

// Returns each way in which the name may be listed, with its species' heading above it.
fn Wording.listings(self, i: Int) -> List<Text> {
  (mark, reasons) = if @may_win(i) { ('?', @doubts(i)) } else { ('=', @losses(i)) }
  origin = if @world.has_changed(i) { ", described as {@world.first_name(i)}" } else { "" }
  above = "{@heading(i)}\n  {Char(mark)} {@world.citation(i)}{origin}\n      "
  reasons.map(reason => above + reason.replace("\n", "\n      "))
}

fn Wording.doubts(self, i: Int) -> List<Text> {
  protection = if @world.is_protected(i) { ", and protected by {@world.source(i)}" } else { "" }
  dated = "In contention: dated {@world.rows[i].when.written}{protection}."
  if @histories.all(each => @world.is_usable(each, i)) { return [dated] }

  var found = List<Text>()
  for rival in @rows() {
    if rival == i { continue }
    as_junior = @histories.filter(each => model.is_older(each, rival, i))
    if as_junior.is_empty() { continue }
    possibly = "Possibly a junior homonym of {@world.citation(rival)},"
      + " dated {@world.rows[rival].when.written}."
    for clash in @clashes(as_junior, rival, i) { found.push("{dated}\n{possibly}\n{clash}") }
  }

  found
}

fn Wording.losses(self, i: Int) -> List<Text> {
  if @world.rows[i].ruling == :suppressed { return ["Suppressed by {@world.source(i)}."] }

  var found = List<Text>()
  for rival in @rows() {
    if rival == i { continue }
    advantage = @advantage(rival, i) else continue
    cited = "{@world.citation(rival)}, {advantage}."
    if not @world.is_same_species(rival, i) {
      for clash in @clashes(@histories, rival, i) { found.push("Homonym of {cited}\n{clash}") }
    } else if @histories.all(each => @world.is_usable(each, rival)) {
      found.push("Synonym of {cited}")
    } else if @stands_or_falls_with(i, rival) {
      found.push("Can't win against {cited}\nIf that proves to be a junior homonym, so does this.")
    }
  }

  found
}

fn Wording.stands_or_falls_with(self, i: Int, senior: Int) -> Bool {
  @histories.any(each => @world.is_usable(each, senior))
    and @histories.all(each => @world.is_usable(each, senior) or not @world.is_usable(each, i))
}

// Age is given as the reason wherever it's enough.
fn Wording.advantage(self, winner: Int, loser: Int) -> Text? {
  is_older = @histories.all(each => model.is_older(each, winner, loser))
  dates = "{@world.rows[winner].when.written} against {@world.rows[loser].when.written}"
  match (is_older, @world.is_protected(winner), @world.is_protected(loser)) {
    (true, _, false) => "which is older: {dates}"
    (true, true, true) => "which is also protected, and older: {dates}"
    (false, true, false) => "which is protected by {@world.source(winner)}"
    else => none
  }
}

// A genus may be named only if sharing it is enough for the rival to win, in all these histories.
fn Wording.clashes(self, histories: [List<Int>], rival: Int, i: Int) -> List<Text> {
  var found = List<Text>()
  if histories.all(each => @world.displaced_then(each, rival, i)) {
    found.push(
      "That's another species, and both were described in {@world.rows[i].original.text()}."
    )
  }

  if histories.all(each => @world.displaces_now(each, rival, i)) {
    found.push("That's another species, and both now sit in {@world.home(i).text()}.")
  }

  found
}

// `species` has a row of each.
fn Wording.summary(self, species: [Int]) -> Text {
  flagged = species.filter(i => @accepted(i) is none)
  undecided = flagged.count(i => not @is_settled(i))
  totals = "{species.size} species from {@listed_rows().size.with_noun("name", "names")}:"
    + " {species.size - flagged.size} accepted, {undecided} undecided,"
    + " {flagged.size - undecided} needing a new name.\n"
  if flagged.is_empty() { return totals }
  "{totals}For your attention:\n" + flagged.map(i => "  {@heading(i)}\n").sorted().join("")
}

fn Wording.last_line(self) -> Text {
  unchecked = @listed_rows().filter(i => @world.has_adjective(i) and @world.genders(i).is_empty())
  if unchecked.is_empty() { return "" }
  genera = model.Genus.all.filter(genus => unchecked.any(i => @world.home(i) == genus))
  listed = genera.map(genus => "{genus.text()}").join(", ")
  "Endings not checked, since no gender is given for: {listed}.\n"
}

// Each name has a listing of its own among those printed, though two may be cited alike.
fn can_pair(printed: [Text], allowed: [List<Text>]) -> Bool {
  choices = allowed.first() else return printed.is_empty()
  for at, listing in printed {
    if choices.has(listing) and can_pair(printed[..at] + printed[at + 1..], allowed[1..]) {
      return true
    }
  }

  false
}

pub fn expect_true_of(world: World, checklist: Str, only_genus: model.Genus? = none) {
  var sections = checklist.split_text("\n\n").list()
  summary = sections.pop() else panic("a split has a part")
  var openings = List<Text>(), printed = List<Text>()
  for section in sections {
    parts = section.replace("\n  ? ", "\t  ? ").replace("\n  = ", "\t  = ")
    for at, part in parts.split('\t').list() {
      if at == 0 { openings.push(part) } else { printed.push("{section.lines()[0]}\n{part}") }
    }
  }

  wording = Wording { world, histories: world.histories(), only_genus }
  rows = wording.listed_rows()
  species = rows.filter(i => not rows.any(other => other < i and world.is_same_species(other, i)))
  expect openings == species.map(i => wording.opening(i)).sorted()
  expect summary == wording.summary(species) + wording.last_line()

  allowed = rows.filter(i => wording.accepted(i) != i).map(i => wording.listings(i))
  expect printed.filter(listing => not allowed.any(choices => choices.has(listing))) == []
  expect can_pair(printed, allowed)
}

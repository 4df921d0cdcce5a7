// A slow and obvious model of the rules, which calls nothing of the program's.
//
// It knows nothing of doubt. It tries every order in which the names could really have appeared,
// and a species is settled only if every order gives it the same name.

pub type Genus = aus | bus
pub type Epithet = albus | niger
pub type Taxon = one | two | three
pub type Ruling = no_ruling | suppressed | protected

// `from` and `to` number the days in order, and only their order matters.
pub table When | written: Str    | cited: Str     | from: Int | to: Int {
  early        | "1800"          | "1800"         | 1         | 2
  first        | "1850-01-01"    | "1850"         | 3         | 3
  june         | "1850-06"       | "1850"         | 4         | 5
  year         | "1850"          | "1850"         | 3         | 6
  range        | "1850-12..1900" | "1850-1900"    | 6         | 8
  late         | "1900"          | "1900"         | 7         | 8
  lost         | "unknown"       | "date unknown" | 0         | 9
}

pub data Row { taxon: Taxon, original: Genus, epithet: Epithet, when: When, ruling: Ruling }

// `homes` has each taxon's current genus.
pub data World { rows: List<Row>, homes: [Genus; 3] } where rows.size <= 5

fn Genus.text(self) -> Str {
  if self == :aus { "Aus" } else { "Bus" }
}

fn World.home(self, i: Int) -> Genus { @homes[Int(@rows[i].taxon)] }

pub fn World.csv_rows(self) -> List<Text> {
  List.filled_by(@rows.size, i => {
    row = @rows[i]
    ruling = if row.ruling == :no_ruling { "" } else { row.ruling.name }
    "{row.taxon.name},{row.original.text()},{row.epithet.name},Author{i},{row.when.written},"
      + "{@home(i).text()},{ruling}"
  })
}

pub fn World.citation(self, i: Int) -> Text {
  row = @rows[i]
  plain = "Author{i}, {row.when.cited}"
  authorship = if row.original == @home(i) { plain } else { "({plain})" }
  "{@home(i).text()} {row.epithet.name} {authorship}"
}

// Returns every order of the rows, oldest first, that their dates allow.
pub fn World.histories(self) -> List<List<Int>> { @histories_after([], 0) }

fn World.histories_after(self, so_far: List<Int>, day: Int) -> List<List<Int>> {
  if so_far.size == @rows.size { return [so_far] }
  var found = List<List<Int>>()
  for i, row in @rows {
    if so_far.has(i) or row.when.to < day { continue }
    found.append(@histories_after(so_far + [i], max(day, row.when.from)))
  }

  found
}

pub fn is_older(history: [Int], a: Int, b: Int) -> Bool {
  history.first_where(i => i == a or i == b) == a
}

pub fn World.beats(self, history: [Int], a: Int, b: Int) -> Bool {
  if @rows[a].ruling == :protected and @rows[b].ruling != :protected { return true }
  if @rows[b].ruling == :protected and @rows[a].ruling != :protected { return false }
  is_older(history, a, b)
}

pub fn World.displaces(self, history: [Int], a: Int, b: Int) -> Bool {
  (rival, row) = (@rows[a], @rows[b])
  if rival.taxon == row.taxon or rival.epithet != row.epithet { return false }
  if rival.ruling == :suppressed { return false }
  clash_now = @home(a) == @home(b) and @beats(history, a, b)
  clashed_then = rival.original == row.original and is_older(history, a, b)
  clash_now or (clashed_then and row.ruling != :protected)
}

pub fn World.is_usable(self, history: [Int], i: Int) -> Bool {
  @rows[i].ruling != :suppressed and not history.any(rival => @displaces(history, rival, i))
}

// Returns the row of the taxon's accepted name, or none if it needs a new one.
pub fn World.winner(self, history: [Int], taxon: Taxon) -> Int? {
  usable = history.filter(i => @rows[i].taxon == taxon and @is_usable(history, i))
  protected = usable.filter(i => @rows[i].ruling == :protected)
  protected.first() else usable.first()
}

pub fn World.heading(self, taxon: Taxon) -> Text {
  winners = @histories().map(history => @winner(history, taxon))
  placeholder = "{@homes[Int(taxon)].text()} sp. [{taxon.name}]"
  if winners.any(winner => winner != winners[0]) { return "{placeholder}: UNDECIDED" }
  if winners[0] is some(i) { @citation(i) } else { "{placeholder}: NEEDS A NEW NAME" }
}

pub fn World.may_win(self, i: Int) -> Bool {
  @histories().any(history => @winner(history, @rows[i].taxon) == i)
}

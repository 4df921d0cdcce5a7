// A slow and obvious model of the rules, which calls nothing of the program's.
//
// It knows nothing of doubt. It tries every order in which the names could really have appeared,
// and a species is settled only if every order gives it the same name.

pub type Genus = aus | bus
pub type Epithet = albus | niger
pub type Gender = masculine | feminine | neuter
pub type Taxon = one | two | three
pub type Ruling = no_ruling | suppressed | protected

// `backward` gives the forms from neuter to masculine, which makes them another adjective.
pub type Grammar = unsaid | adjective | backward | invariable

table form_of(epithet: Epithet, gender: Gender) -> Str {
  :albus | :masculine => "albus"
  :albus | :feminine  => "alba"
  :albus | :neuter    => "album"
  :niger | :masculine => "niger"
  :niger | :feminine  => "nigra"
  :niger | :neuter    => "nigrum"
}

pub table Hyphen | letters_before: Int {
  no_hyphen      | 0
  after_one      | 1
  after_two      | 2
  after_four     | 4
}

// `from` and `to` number the days in order, and only their order matters.
pub table When | written: Str | cited: Str | from: Int | to: Int | first_year: Int
    | last_year: Int {
  early | "1800"          | "1800"         | 1 | 2 | 1800 | 1800
  first | "1850-01-01"    | "1850"         | 3 | 3 | 1850 | 1850
  june  | "1850-06"       | "1850"         | 4 | 5 | 1850 | 1850
  year  | "1850"          | "1850"         | 3 | 6 | 1850 | 1850
  range | "1850-12..1900" | "1850-1900"    | 6 | 8 | 1850 | 1900
  late  | "1900"          | "1900"         | 7 | 8 | 1900 | 1900
  lost  | "unknown"       | "date unknown" | 0 | 9 | 0    | 9999
}

pub type Author = Int where 0 <= it < 3

pub data Row {
  taxon: Taxon,
  has_id: Bool = true,  // Without one it's a species on its own, in the same genus as its taxon.
  original: Genus,
  epithet: Epithet,
  hyphen: Hyphen = :no_hyphen,  // This changes how the epithet is written, and nothing else.
  author: Author,
  when: When,
  ruling: Ruling,
  opinion: u8? = none,          // This is the ruling's source, if there's a ruling.
  ending: Gender = :masculine,  // This says which form of the epithet the row has.
  grammar: Grammar = :unsaid,
  genus_gender: Gender? = none,
}

// `homes` has each taxon's current genus.
pub data World { rows: List<Row>, homes: [Genus; 3] } where rows.size <= 5

pub fn Genus.text(self) -> Str {
  if self == :aus { "Aus" } else { "Bus" }
}

fn Row.spelling(self) -> Text { @spelling_as(@ending) }

// A hyphen needs a letter after it, both in the row's own form and in this one.
fn Row.spelling_as(self, ending: Gender) -> Text {
  letters = form_of(@epithet, ending)
  at = @hyphen.letters_before
  has_hyphen = 0 < at < min(letters.size, form_of(@epithet, @ending).size)
  if has_hyphen { "{letters[..at]}-{letters[at..]}" } else { letters }
}

fn Row.grammar_cell(self) -> Text {
  forms = Gender.all.map(gender => form_of(@epithet, gender))
  match @grammar {
    :unsaid => ""
    :adjective => if @epithet == :albus { "adjective" } else { forms.join("/") }
    :backward => forms.reversed().join("/")
    :invariable => "invariable"
  }
}

// Here each epithet has one ending, and no row gives a gender or any grammar.
pub fn World.without_grammar(self) -> World {
  rows = @rows.map(row => Row { ..row, ending: :masculine, grammar: :unsaid, genus_gender: none })
  World { rows, homes: @homes }
}

// Some row says this of row i's epithet.
fn World.says(self, i: Int, grammar: Grammar) -> Bool {
  @rows.any(row => row.epithet == @rows[i].epithet and row.grammar == grammar)
}

fn World.is_a_form(self, i: Int) -> Bool { @says(i, :adjective) or @says(i, :backward) }

pub fn World.has_adjective(self, i: Int) -> Bool {
  @is_a_form(i) and @rows[i].grammar != :invariable
}

fn World.share_epithet(self, a: Int, b: Int) -> Bool {
  @rows[a].epithet == @rows[b].epithet and (@rows[a].ending == @rows[b].ending or @is_a_form(a))
}

// Returns each gender that's given for row i's current genus.
pub fn World.genders(self, i: Int) -> List<Gender> {
  var found = List<Gender>()
  for other, row in @rows {
    if @home(other) == @home(i) and row.genus_gender is some(gender) { found.push_unique(gender) }
  }

  found
}

fn World.cited_ending(self, i: Int) -> Gender {
  if not @has_adjective(i) { return @rows[i].ending }
  gender = @genders(i).first() else return @rows[i].ending
  if @says(i, :backward) { Gender.all[2 - Int(gender)] } else { gender }
}

pub fn World.home(self, i: Int) -> Genus { @homes[Int(@rows[i].taxon)] }

pub fn World.has_species_in(self, genus: Genus) -> Bool {
  @rows.any(row => @homes[Int(row.taxon)] == genus)
}

pub fn World.has_changed(self, i: Int) -> Bool {
  @rows[i].original != @home(i) or @cited_ending(i) != @rows[i].ending
}

pub fn World.is_protected(self, i: Int) -> Bool { @rows[i].ruling == :protected }

pub fn World.is_same_species(self, a: Int, b: Int) -> Bool {
  a == b or (@rows[a].has_id and @rows[b].has_id and @rows[a].taxon == @rows[b].taxon)
}

// This asks about every pair both ways round, so the order of the rows plays no part.
pub fn World.is_refused(self) -> Bool {
  rows = List.filled_by(@rows.size, i => i)
  rows.any(a => rows.any(b => a != b and (@is_repeat(a, b) or @escapes_ruling(a, b))))
    or rows.any(i => @genders(i).size > 1 or (@says(i, :adjective) and @says(i, :backward)))
}

fn World.is_repeat(self, a: Int, b: Int) -> Bool {
  (one, other) = (@rows[a], @rows[b])
  (one.original, one.author) == (other.original, other.author)
    and @share_epithet(a, b)
    and max(one.when.from, other.when.from) <= min(one.when.to, other.when.to)
    and (not one.has_id or not other.has_id or one.taxon == other.taxon)
}

fn World.escapes_ruling(self, a: Int, b: Int) -> Bool {
  (one, other) = (@rows[a], @rows[b])
  are_two_species = one.has_id and other.has_id and one.taxon != other.taxon
  (one.ruling, other.ruling) == (:no_ruling, :suppressed)
    and @share_epithet(a, b)
    and max(one.when.first_year, other.when.first_year)
      <= min(one.when.last_year, other.when.last_year)
    and ((one.original == other.original and not (are_two_species and one.author != other.author))
      or (@home(a) == @home(b) and one.author == other.author and not are_two_species))
}

pub fn World.label(self, i: Int) -> Text {
  if @rows[i].has_id { @rows[i].taxon.name } else { @rows[i].spelling() }
}

pub fn World.source(self, i: Int) -> Text {
  @rows[i].opinion.map(number => "Opinion {number}") else "a ruling"
}

pub fn World.first_name(self, i: Int) -> Text { "{@rows[i].original.text()} {@rows[i].spelling()}" }

pub const header =
  "species_id,original_genus,epithet,author,date,current_genus,ruling,ruling_source,"
    + "genus_gender,grammar\n"

pub fn World.csv_rows(self) -> List<Text> {
  List.filled_by(@rows.size, i => {
    row = @rows[i]
    id = if row.has_id { row.taxon.name } else { "" }
    ruling = if row.ruling == :no_ruling { "" } else { row.ruling.name }
    source = if row.ruling != :no_ruling and row.opinion is not none { @source(i) } else { "" }
    gender = row.genus_gender?.name else ""
    "{id},{row.original.text()},{row.spelling()},Author{row.author},{row.when.written},"
      + "{@home(i).text()},{ruling},{source},{gender},{row.grammar_cell()}"
  })
}

pub fn World.citation(self, i: Int) -> Text {
  row = @rows[i]
  plain = "Author{row.author}, {row.when.cited}"
  authorship = if row.original == @home(i) { plain } else { "({plain})" }
  "{@home(i).text()} {row.spelling_as(@cited_ending(i))} {authorship}"
}

// Returns every order of the rows, oldest first, that their dates allow.
pub fn World.histories(self) -> List<List<Int>> { @histories_after([], 0) }

fn World.histories_after(self, so_far: List<Int>, day: Int) -> List<List<Int>> {
  if so_far.size == @rows.size { return [so_far] }
  var found = List<List<Int>>()
  for i, row in @rows {
    if so_far.has(i) or row.when.to < day { continue }
    found.append(@histories_after(so_far + [i], max(day, row.when.from)))
  }

  found
}

pub fn is_older(history: [Int], a: Int, b: Int) -> Bool {
  history.first_where(i => i == a or i == b) == a
}

fn World.beats(self, history: [Int], a: Int, b: Int) -> Bool {
  if @rows[a].ruling == :protected and @rows[b].ruling != :protected { return true }
  if @rows[b].ruling == :protected and @rows[a].ruling != :protected { return false }
  is_older(history, a, b)
}

fn World.are_rivals(self, a: Int, b: Int) -> Bool {
  not @is_same_species(a, b) and @share_epithet(a, b) and @rows[a].ruling != :suppressed
}

pub fn World.displaces_now(self, history: [Int], a: Int, b: Int) -> Bool {
  @are_rivals(a, b) and @home(a) == @home(b) and @beats(history, a, b)
}

pub fn World.displaced_then(self, history: [Int], a: Int, b: Int) -> Bool {
  @are_rivals(a, b)
    and @rows[a].original == @rows[b].original
    and is_older(history, a, b)
    and not @is_protected(b)
}

pub fn World.is_usable(self, history: [Int], i: Int) -> Bool {
  @rows[i].ruling != :suppressed
    and not history.any(
      rival => @displaces_now(history, rival, i) or @displaced_then(history, rival, i)
    )
}

// Returns the row that's accepted for this row's species, or none if it needs a new name.
pub fn World.winner(self, history: [Int], row: Int) -> Int? {
  usable = history.filter(i => @is_same_species(i, row) and @is_usable(history, i))
  protected = usable.filter(i => @is_protected(i))
  protected.first() else usable.first()
}

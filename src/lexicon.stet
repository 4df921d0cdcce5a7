// What one row says of an adjective, or of the gender of a genus, holds for the whole file.
import ./adjectives { Adjective, Gender }
import ./names { Name }
import ./records { Mistake, Record }

type Lexicon {
  genders_by_genus: Map<Text, FirstGender> = Map(),
  adjectives_by_form: Map<Text, FirstAdjective> = Map(),
}

type FirstGender { line: Int, gender: Gender }
type FirstAdjective { line: Int, adjective: Frozen<Adjective> }

// Tells each row what the others say, and returns a mistake for each disagreement.
pub fn share(edit rows: List<Record>) -> List<Mistake> {
  var lexicon = Lexicon {}, mistakes = List<Mistake>()
  for row in rows {
    if lexicon.add_gender(row) is some(mistake) { mistakes.push(mistake) }
    if lexicon.add_adjective(row) is some(mistake) { mistakes.push(mistake) }
  }

  for edit row in rows { lexicon.fill_in(edit row.name) }
  mistakes
}

fn Lexicon.add_gender(edit self, row: Record) -> Mistake? {
  gender = try row.name.gender
  genus = row.name.current_genus
  first = @genders_by_genus.get_or_insert(genus, FirstGender { line: row.line, gender })
  if first.gender == gender { return none }
  Mistake {
    line: row.line,
    message: "genus_gender is {gender.name}, but line {first.line} makes {genus}"
      + " {first.gender.name}",
  }
}

fn Lexicon.add_adjective(edit self, row: Record) -> Mistake? {
  adjective = try row.name.adjective
  for form in adjective.forms() {
    if @adjectives_by_form.get(form) is some(first) and first.adjective != adjective {
      return Mistake {
        line: row.line,
        message: "grammar makes {form} a form of {adjective.forms().join("/")}, but line"
          + " {first.line} makes it a form of {first.adjective.forms().join("/")}",
      }
    }
  }

  for form in adjective.forms() {
    _ = @adjectives_by_form.get_or_insert(form, FirstAdjective { line: row.line, adjective })
  }

  none
}

fn Lexicon.fill_in(self, edit name: Name) {
  name.gender = @genders_by_genus.get(name.current_genus)?.gender
  name.adjective = @adjectives_by_form.get(name.epithet.replace("-", ""))?.adjective
}

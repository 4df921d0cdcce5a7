// What one row says of an adjective, or of the gender of a genus, holds for the whole file.
import ./adjectives { Adjective, Gender }
import ./hyphens
import ./names { Name }
import ./rows { Mistake, Record }
import ./rules

part proofs/lexicon

type Lexicon {
  genders_by_genus: Map<Text, FirstGender> = Map(),
  adjectives_by_form: Map<Text, FirstAdjective> = Map(),
}
  // Each adjective is found by its own three forms, and by nothing else.
  claim every form, first in @adjectives_by_form {
    first.adjective.forms().has(form) and every other in first.adjective.forms() {
      @adjectives_by_form.get(other)?.adjective == first.adjective
    }
  }

type FirstGender { line: Int, gender: Gender }
type FirstAdjective { line: Int, adjective: Frozen<Adjective> }

// Tells each row what the others say, and returns a mistake for each disagreement.
pub fn share(edit rows: List<Record>) -> List<Mistake> {
  claim every a in rows, b in rows { rules.share_grammar(a.name, b.name) }

  // Unless there's a mistake, what any row gives reaches each row that it's about.
  claim if result.is_empty() {
    every giver in old rows, row in rows {
      (if giver.name.gender is not none and giver.name.current_genus == row.name.current_genus {
        row.name.gender == giver.name.gender
      })
        and if giver.name.adjective is some(adjective)
            and rules.is_form_of(row.name, adjective.value) {
              row.name.adjective == giver.name.adjective
            }
    }
  }

  // Nothing is made up, and nothing else changes.
  claim every row in rows {
    row.name.gender is none or any giver in old rows {
      giver.name.current_genus == row.name.current_genus and giver.name.gender == row.name.gender
    }
  }

  claim every row in rows {
    row.name.adjective is none
      or any giver in old rows { giver.name.adjective == row.name.adjective }
  }

  claim rows.size == old rows.size and every i, row in rows {
    row.name
      == Name { ..(old rows)[i].name, adjective: row.name.adjective, gender: row.name.gender }
  }

  var lexicon = Lexicon {}, mistakes = List<Mistake>()
  for at, row in rows {
    invariant lexicon.comes_from(rows)
    invariant if mistakes.is_empty() {
      every done in rows[..at] {
        lexicon.has_gender_of(done.name) and lexicon.has_adjective_of(done.name)
      }
    }

    if lexicon.add_gender(row) is some(mistake) { mistakes.push(mistake) }
    if lexicon.add_adjective(row) is some(mistake) { mistakes.push(mistake) }
  }

  for edit row in rows { lexicon.fill_in(edit row.name) }
  prove every row in rows { lexicon.describes(row.name) }
  prove every a in rows, b in rows { rules.share_grammar(a.name, b.name) } by {
    described_names_agree(lexicon, a.name, b.name)
  }

  mistakes
}

fn Lexicon.add_gender(edit self, row: Record) -> Mistake? {
  gender = try row.name.gender
  genus = row.name.current_genus
  first = @genders_by_genus.get_or_insert(genus, FirstGender { line: row.line, gender })
  if first.gender == gender { return none }
  Mistake {
    line: row.line,
    message: "genus_gender is {gender.name}, but line {first.line} makes {genus}"
      + " {first.gender.name}",
  }
}

fn Lexicon.add_adjective(edit self, row: Record) -> Mistake? {
  adjective = try row.name.adjective
  for form in adjective.forms() {
    if @adjectives_by_form.get(form) is some(first) and first.adjective != adjective {
      return Mistake {
        line: row.line,
        message: "grammar makes {form} a form of {adjective.forms().join("/")}, but line"
          + " {first.line} makes it a form of {first.adjective.forms().join("/")}",
      }
    }
  }

  for form in adjective.forms() {
    _ = @adjectives_by_form.get_or_insert(form, FirstAdjective { line: row.line, adjective })
  }

  none
}

fn Lexicon.fill_in(self, edit name: Name) {
  name.gender = @genders_by_genus.get(name.current_genus)?.gender
  name.adjective = @adjectives_by_form.get(hyphens.drop(name.epithet))?.adjective
}

import ./records { parse }
import ./samples { header, mistakes_in }

test "rows with one species_id are one species, and a row with none stands alone" {
  starts = ["lion,Aus,bus", ",Aus,cus", "LION,Aus,dus", ",Aus,fus", "tiger,Aus,eus"]
  rows = starts.map(start => "{start},Smith,1758,Aus,")
  expect parse(header + rows.join("\n")).map(each => each.species) == [0, 1, 0, 3, 4]
}

test "a species sits in one genus" {
  expect mistakes_in(header + "1,Aus,bus,Smith,1758,Aus,\n1,Aus,cus,Smith,1760,Bus,\n")
    == ["3: current_genus is Bus, but line 2 puts the same species in Aus"]
}

test "a name can't be listed twice, unless it's for two different species_ids" {
  (first, second) = each(("1", "1"), ("", ""), ("1", ""), ("", "1"))
  rows = "{first},Aus,bus,Smith,1758,Aus,\n{second},Aus,bus,SMITH,1758,Aus,suppressed\n"
  expect mistakes_in(header + rows) == ["3: this repeats the name on line 2"]
  expect mistakes_in(header + "1,Aus,bus,Smith,1758,Aus,\n2,Aus,bus,Smith,1758,Aus,\n").is_empty()
}

test "a name is the same one however its date is written" {
  date = each("1758..1758", "1758-01..1758-12", "1758-01-01..1758")
  rows = "1,Aus,bus,Smith,1758,Aus,suppressed\n1,Aus,bus,Smith,{date},Aus,\n"
  expect mistakes_in(header + rows) == ["3: this repeats the name on line 2"]
}

test "a second row can't escape a ruling by a closer or a vaguer date" {
  id = each("1", "")
  date = each("1758-03", "1758-12-31..1760", "unknown")
  rows = "{id},Aus,bus,Smith,1758,Aus,suppressed\n{id},Aus,bus,Smith,{date},Aus,\n"
  expect mistakes_in(header + rows)
    == ["3: this may repeat the name on line 2, since their dates overlap"]
}

test "an author can publish a name again later, or give it to two species" {
  second = each(
    "1,Aus,bus,Smith,1759-01-01,Aus,",
    "2,Aus,bus,Smith,1758-03,Aus,suppressed",
    "2,Aus,bus,Smith,1758-03,Aus,protected",
  )

  expect mistakes_in(header + "1,Aus,bus,Smith,1758,Aus,suppressed\n" + second).is_empty()
}

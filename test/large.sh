#!/bin/sh
# Runs a million names through the built program, and checks the totals.
set -eu

# Prints a header, with any extra columns in $2, and then the rows that the awk code in $1 prints.
# There word(n) is a different word for each number. It has no vowel and no r, so it takes any
# adjective's ending.
make_records() {
  echo "species_id,original_genus,epithet,author,date,current_genus,ruling${2-}"
  awk 'function word(n,  text) {
    do { text = text substr("bcdfghklmn", n % 10 + 1, 1); n = int(n / 10) } while (n > 0)
    return text
  }'"
  BEGIN { $1 }"
}

# Runs the program with the arguments after $1, and checks that its line of totals is $1. It leaves
# the checklist in checklist.txt.
expect_totals() {
  echo "$1" > totals
  shift
  timeout 60 "$PROGRAM" "$@" > checklist.txt
  grep 'species from' checklist.txt | diff totals -
}

make_records '
  # Each genus has one species that is accepted, one that needs a new name and one that is undecided.
  for (g = 0; g < 150000; g++) {
    genus = "G" word(g)
    printf "a%d,%s,primus,Adler,1758,%s,suppressed\n", g, genus, genus
    printf "a%d,%s,albus,Brandt,1800,%s,\n", g, genus, genus
    printf "a%d,%s,serus,Castro,1900,%s,\n", g, genus, genus
    printf "b%d,%s,albus,Dubois,1850,Other%s,\n", g, genus, genus
    printf "c%d,%s,vagus,Eriksen,1850,%s,\n", g, genus, genus
    printf "c%d,%s,exactus,Faure,1850-06,%s,\n", g, genus, genus
  }

  # One species has 98,000 names, and one name was given to 2,000 species in the same year.
  for (i = 0; i < 98000; i++) printf "many,Aus,e%s,Gray,%d,Aus,\n", word(i), i == 5 ? 1758 : 1900
  for (i = 0; i < 2000; i++) printf ",Bus,idem,Author %s,1850,Bus,\n", word(i)
' > names.csv

expect_totals \
  '452,001 species from 1,000,000 names: 150,001 accepted, 152,000 undecided, 150,000 needing a new name.' \
  names.csv
grep -qx 'Aus eh Gray, 1758' checklist.txt

expect_totals \
  '1 species from 98,000 names: 1 accepted, 0 undecided, 0 needing a new name.' \
  --genus aus names.csv
tail -n 1 checklist.txt | grep -q 'species from'
test "$(grep -c '^  = ' checklist.txt)" -eq 97999

# One species has 100,000 names that may each be a homonym, and they mustn't be compared in pairs.
make_records '
  for (i = 0; i < 100000; i++) {
    epithet = word(i)
    printf "many,Aus,%s,Adler,1850,Aus,\n,Aus,%s,Brandt,1850,Aus,\n", epithet, epithet
  }
' > doubts.csv

expect_totals \
  '100,001 species from 200,000 names: 0 accepted, 100,001 undecided, 0 needing a new name.' \
  doubts.csv

# Each of 100,000 genera has two forms of its own adjective, and every other genus has a gender.
make_records '
  for (i = 0; i < 100000; i++) {
    stem = word(i)
    printf ",G%s,%sa,Adler,1800,G%s,,,\n", stem, stem, stem
    printf ",G%s,%sus,Brandt,1850,G%s,,%s,adjective\n", stem, stem, stem, i % 2 ? "" : "neuter"
  }
' ,genus_gender,grammar > adjectives.csv

expect_totals \
  '200,000 species from 200,000 names: 100,000 accepted, 0 undecided, 100,000 needing a new name.' \
  adjectives.csv
test "$(grep -c '^G.*um Adler, 1800$' checklist.txt)" -eq 50000
test "$(tail -n 1 checklist.txt | sed 's/.*: //' | wc -w)" -eq 50000

# One author's name has moved into one genus from 300,000 others, and is suppressed in half of them.
# Labels or years tell the rows apart, and they mustn't be compared in pairs.
make_records '
  print "oldest,Aus,bus,Smith,1758,Aus,"
  for (i = 0; i < 300000; i++) {
    genus = "G" word(i)
    ruling = i % 2 ? "suppressed" : ""
    if (i < 200000) printf "s%d,%s,bus,Smith,1800,Aus,%s\n", i, genus, ruling
    else printf ",%s,bus,Smith,%d,Aus,%s\n", genus, 1900 + i % 2, ruling
  }
' > moved.csv

expect_totals \
  '300,001 species from 300,001 names: 1 accepted, 0 undecided, 300,000 needing a new name.' \
  moved.csv

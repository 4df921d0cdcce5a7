#!/bin/sh
# Runs a million names through the built program, and checks the totals.
set -eu

awk 'function word(n,  text) {
  text = ""
  do { text = text substr("abcdefghijklmnopqrstuvwxyz", n % 26 + 1, 1); n = int(n / 26) } while (n > 0)
  return text
}
BEGIN {
  print "species_id,original_genus,epithet,author,date,current_genus,ruling"

  # Each genus has one species that is accepted, one that needs a new name and one that is undecided.
  for (g = 0; g < 150000; g++) {
    genus = "G" word(g)
    printf "a%d,%s,primus,Adler,1758,%s,suppressed\n", g, genus, genus
    printf "a%d,%s,albus,Brandt,1800,%s,\n", g, genus, genus
    printf "a%d,%s,serus,Castro,1900,%s,\n", g, genus, genus
    printf "b%d,%s,albus,Dubois,1850,Other%s,\n", g, genus, genus
    printf "c%d,%s,vagus,Eriksen,1850,%s,\n", g, genus, genus
    printf "c%d,%s,exactus,Faure,1850-06,%s,\n", g, genus, genus
  }

  # One species has 98,000 names, and one name was given to 2,000 species in the same year.
  for (i = 0; i < 98000; i++) printf "many,Aus,e%s,Gray,%d,Aus,\n", word(i), i == 5 ? 1758 : 1900
  for (i = 0; i < 2000; i++) printf ",Bus,idem,Author %s,1850,Bus,\n", word(i)
}' > names.csv

"$PROGRAM" names.csv > checklist.txt
grep 'species from' checklist.txt > totals
echo '452,001 species from 1,000,000 names: 150,001 accepted, 152,000 undecided, 150,000 needing a new name.' |
  diff - totals
grep -qx 'Aus ef Gray, 1758' checklist.txt

"$PROGRAM" --genus aus names.csv > checklist.txt
tail -n 1 checklist.txt > totals
echo '1 species from 98,000 names: 1 accepted, 0 undecided, 0 needing a new name.' | diff - totals
test "$(grep -c '^  = ' checklist.txt)" -eq 97999

# One species has 100,000 names that may each be a homonym, and they mustn't be compared in pairs.
awk 'BEGIN {
  print "species_id,original_genus,epithet,author,date,current_genus,ruling"
  for (i = 100000; i < 200000; i++) {
    epithet = ""
    for (at = 1; at <= 6; at++) epithet = epithet substr("abcdefghij", substr(i, at, 1) + 1, 1)
    printf "many,Aus,%s,Adler,1850,Aus,\n,Aus,%s,Brandt,1850,Aus,\n", epithet, epithet
  }
}' > doubts.csv

timeout 60 "$PROGRAM" doubts.csv > checklist.txt
grep 'species from' checklist.txt > totals
echo '100,001 species from 200,000 names: 0 accepted, 100,001 undecided, 0 needing a new name.' |
  diff - totals

# Each of 100,000 genera has two forms of its own adjective, and every other genus has a gender.
awk 'BEGIN {
  print "species_id,original_genus,epithet,author,date,current_genus,ruling,genus_gender,grammar"
  for (i = 100000; i < 200000; i++) {
    stem = ""
    for (at = 1; at <= 6; at++) stem = stem substr("bcdfghklmn", substr(i, at, 1) + 1, 1)
    printf ",G%s,%sa,Adler,1800,G%s,,,\n", stem, stem, stem
    printf ",G%s,%sus,Brandt,1850,G%s,,%s,adjective\n", stem, stem, stem, i % 2 ? "" : "neuter"
  }
}' > adjectives.csv

timeout 60 "$PROGRAM" adjectives.csv > checklist.txt
grep 'species from' checklist.txt > totals
echo '200,000 species from 200,000 names: 100,000 accepted, 0 undecided, 100,000 needing a new name.' |
  diff - totals
test "$(grep -c '^G.*um Adler, 1800$' checklist.txt)" -eq 50000
test "$(tail -n 1 checklist.txt | sed 's/.*: //' | wc -w)" -eq 50000

# One author's name has moved into one genus from 300,000 others, and is suppressed in half of them.
# Labels or years tell the rows apart, and they mustn't be compared in pairs.
awk 'BEGIN {
  print "species_id,original_genus,epithet,author,date,current_genus,ruling"
  print "oldest,Aus,bus,Smith,1758,Aus,"
  for (i = 100000; i < 400000; i++) {
    genus = "G"
    for (at = 1; at <= 6; at++) genus = genus substr("abcdefghij", substr(i, at, 1) + 1, 1)
    ruling = i % 2 ? "suppressed" : ""
    if (i < 300000) printf "s%d,%s,bus,Smith,1800,Aus,%s\n", i, genus, ruling
    else printf ",%s,bus,Smith,%d,Aus,%s\n", genus, 1900 + i % 2, ruling
  }
}' > moved.csv

timeout 60 "$PROGRAM" moved.csv > checklist.txt
grep 'species from' checklist.txt > totals
echo '300,001 species from 300,001 names: 1 accepted, 0 undecided, 300,000 needing a new name.' |
  diff - totals

# Notes

## Open questions about the spec
- Should more cells of several lines be refused? The rule for ditto marks in README.md leaves two gaps
  in rule 12, where the file reads as honest CSV: a mark with text after it, like `" again`, and one
  that ends the header while the next begins the only row, which gives a checklist of no names. Both
  are read as CSV, since no other cell of several lines is to be refused.

## Rules that must always hold
1. A disqualified name is never accepted, whether it's suppressed or a younger homonym.
2. A species gets its oldest usable name, unless a ruling protects another. It's flagged as needing
   a new name exactly when all of its names are disqualified.
3. No two species are accepted in one genus under the same epithet, as it's printed or as its row has
   it, hyphens aside, or under two forms of one adjective.
4. The program never guesses. If the dates can't settle which name wins, I'm told so, and if they
   can, I'm given the name. A name is marked as in contention only if it wins in some order of
   publication that the dates allow.
5. Author and year are in parentheses exactly when the species sits outside the name's original genus.
6. Every name that I gave is in the checklist, under its own species, and one that lost has a true
   reason beside it. With `--genus`, that holds for every species that sits in that genus, and no
   other species is listed.
7. No checklist accepts a name, or leaves it in contention, when it has no ruling of its own and
   looks like a suppressed one, in either of the two ways that README.md gives.
8. The order of the rows changes neither the checklist nor whether the records are refused.
9. Where a genus has a gender, every adjective cited in it has that gender's form. No other epithet
   is ever respelled, and a gender never changes which row wins.
10. The totals agree with what's listed.
11. `--genus` judges names against the whole file, and then picks the genus. So it needn't give what
    a file of that genus's rows alone would.
12. A ditto mark never makes a row vanish, and nothing invisible in a heading turns its column off.
13. Capitals never decide whether two labels or two authors are the same.

## Other rules
- Characters that can't be seen, such as a zero-width space or a soft hyphen, are dropped from cells
  and headings. A cell with a control character, or a mark that turns text around, is refused, but a
  heading is read without them. White space counts as a space in both.
- In the rule for ditto marks, any white space or invisible character counts as a space, and a lone
  carriage return as a line break. Such a cell is reported ahead of its row's other mistakes. Nothing
  below it is checked if it's a heading, or leaves its row with the wrong number of cells.
- In a label or an author, a dot that's typed separately over an i counts for nothing, as in İ. Other
  accents count, so í isn't i. The kinds of i are still different letters for alphabetical order.
- Two names can be homonyms if they were described in one genus, even if they've since moved apart,
  or if they sit in one genus now. A name that has left a genus doesn't clash with one that only
  moved into it.
- An adjective's three forms are typed with no spaces around the slashes. Hyphens in them are never
  printed, and a hyphen in an epithet doesn't hide its ending.
- The older homonym of a protected name is unusable if both sit in one genus now, even if the
  protected name lost to another in its own species. If they sit in different genera, it keeps its
  name.
- If two protected names compete, for one species or for one name in a genus, age decides between
  them, and the checklist says so.
- A suppressed name counts for nothing: it doesn't make a younger homonym unusable.
- Any other name does, even if it's a junior synonym or is itself a younger homonym.
- If two homonyms share both genera, the checklist names the one that they were described in, unless
  the rival is protected. Then it names the one that they sit in now.
- Identical names that were given to the same species are synonyms, and not homonyms.
- A name has lost if an identical name of its species comes before it, and each possible homonym of
  that one would disqualify both. The checklist says that it "can't win".
- Two names of the very same day are undecided, like two whose dates overlap.
- Two rows with the same original genus, epithet and author can't have dates that overlap, like
  1758 and 1758-03, unless they have two different species_ids. Then the two are homonyms of each
  other, but they still look alike, so one can't be suppressed while the other has no ruling.
- A row is reported for one mistake: a bad cell, or else a gender that disagrees, or else an
  adjective that does, or else its current genus, or else a repeat, or else the first row above it
  that it looks like. That row counts even if it was refused, unless it has a bad cell.
- A gender or an adjective that disagrees with an earlier one counts for nothing while the other rows
  are checked, and nor does one in a row with a bad cell. Any other counts, even in a refused row.
- An empty NAME for `--genus` is a wrong command line, and so is a second `--genus`.
- If no species sits in NAME, it's repeated as typed, between double quotes. Each byte of a character
  that's unsafe to print is escaped once, like `\x0d`. A tab is printed as itself.

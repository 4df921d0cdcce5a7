# Notes

## Rules that must always hold
1. A disqualified name is never accepted, whether it's suppressed or a younger homonym.
2. A species gets its oldest usable name, unless a ruling protects another. It's flagged as needing
   a new name exactly when all of its names are disqualified.
3. No two species are accepted in one genus under the same epithet, as it's printed or as its row has
   it, hyphens aside, or under two forms of one adjective.
4. The program never guesses. If the dates can't settle which name wins, the curator is told so, and
   if they can, is given the name. A name is marked as in contention only if it wins in some order of
   publication that the dates allow.
5. Author and year are in parentheses exactly when the species sits outside the name's original genus.
6. Every name in the records is in the checklist, under its own species, and one that lost has a true
   reason beside it.
7. No checklist accepts a name, or leaves it in contention, when it has no ruling of its own and
   looks like a suppressed one, in either of the two ways that README.md gives.
8. The order of the rows changes neither the checklist nor whether the records are refused.
9. Where a genus has a gender, every adjective cited in it has that gender's form. No other epithet
   is ever respelled, and a gender never changes which row wins.
10. The totals agree with what's listed.
11. `--genus` judges names against the whole file, and then lists every species that sits in that
    genus, with all of its names, and no other. So it needn't give what a file of that genus's rows
    alone would.
12. A ditto mark never makes a row vanish, with two exceptions: a mark with text after it in its own
    cell, like `" again`, and one that ends the header while the next begins the first row. The
    second gets through only if that's the only row, or marks join all the others in the same way.
13. Capitals never decide whether two labels or two authors are the same.
14. Nothing invisible in a heading turns its column off.

## Other rules
### Choosing a name
- A name that has left a genus doesn't clash with one that only moved into it.
- A name that isn't suppressed makes its younger homonyms unusable, even if it's a junior synonym or
  is itself a younger homonym.
- The older homonym of a protected name is unusable if both sit in one genus now, even if the
  protected name lost to another in its own species. If they sit in different genera, it keeps its
  name.
- If two protected names compete, for one species or for one name in a genus, age decides between
  them, and the checklist says so.
- If two homonyms share both genera, the checklist names the one that they were described in, unless
  the rival is protected. Then it names the one that they sit in now.
- A name has lost if an identical name of its species comes before it, and each possible homonym of
  that one would disqualify both. The checklist says that it "can't win".

### Reading cells
- Characters that can't be seen, such as a zero-width space or a soft hyphen, are dropped from a cell,
  but one with a control character, or a mark that turns text around, is refused. Any white space
  counts as a space, in a heading too.
- In the rule for ditto marks, any white space or invisible character counts as a space, and a lone
  carriage return as a line break.
- In a label or an author, a dot that's typed separately over an i counts for nothing, as in İ. Other
  accents count, so í isn't i.
- An adjective's three forms are typed with no spaces around the slashes. Hyphens in them are never
  printed, and a hyphen in an epithet doesn't hide its ending.

### Reporting mistakes
- A row is reported for one mistake: a ditto mark, or else a bad cell, or else a gender that
  disagrees, or else an adjective that does, or else its current genus, or else a repeat, or else the
  first row above it that it looks like. Nothing is checked below a header with a mistake.
- While the other rows are checked, a row with a ditto mark or a bad cell counts for nothing. Any
  other refused row can still have a look-alike, and its gender and its adjective each count unless
  they disagree with an earlier one.

### The command line
- An empty NAME for `--genus` is a wrong command line, and so is a second `--genus`.
- If no species sits in NAME, it's repeated as typed, between double quotes. Each byte of a character
  that's unsafe to print, other than a tab, is escaped once, like `\x0d`.

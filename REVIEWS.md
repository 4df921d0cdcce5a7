# Reviews

## 2027-01-06, of cb1f7f2
Rows below are species_id, original_genus, epithet, author, date, current_genus, ruling.

### What was tried
- 20,000 random files of 2 to 7 names, with vague dates, rulings, adjectives and genders, against a
  separate model that tries every order of publication. Each was also shuffled, and run with
  `--genus` for each genus. Every verdict, citation, total and refusal matched.
- Odd dates, authors, hyphens and command lines, a byte-order mark, CRLF, UTF-16, stray quotes, a
  file given twice, one cut short, a link, a full disk, and the checklist piped back in.
- A million names with a few common genera and epithets took 18 seconds and 2.1 GB. A million bad
  rows, 300,000 tied names in one species and cells of several megabytes each took a few seconds.
  Nothing panicked.

### Bugs
**1. Two ditto marks swallow a row, with no warning.** In a file that's typed by hand:

    a,Aus,bus,Smith,1850,Aus,
    ",Aus,cus,Jones,1800,Aus,
    ",Aus,dus,Gray,1820,Aus,

- *Right answer:* a mistake on line 3, and exit 1. Read as three rows, every name has to be listed
  (NOTES.md, rule 6). Read as CSV, the two marks quote a species_id with a line break in it, and
  NOTES.md says that a cell with a control character is refused.
- *What it did:* exit 0, with Aus bus and Aus dus each accepted as "its only name", and "2 species
  from 2 names". Aus cus, the oldest, appears nowhere.
- Ditto marks in `ruling_source`, or in an unused column of notes, lose a row too. The file is valid
  CSV, and a test accepts a line break in an author on purpose, so not every line break is a slip.

**2. (Minor) A NAME with a double quote or a backslash isn't repeated as it was typed.**

    tmp/main --genus '"Panthera"' test/example.csv

- *Right answer:* the message has `"Panthera"`, since the ticket asks for "NAME as I typed it".
- *What it did:* `no species sits in the genus "\x22Panthera\x22"`. A backslash is shown as `\x5c`,
  and a NAME that ends in a carriage return, as from a list saved on Windows, as
  `Panthera\x5cx0d`. The exit code is 2, as it should be.

### For the owner to decide
These follow the written rules, but could hurt.

1. **A suppressed name can be accepted from a second row,** with no warning. Beside
   `a,Aus,bus,Smith,1800,Cus,suppressed`, the row `a,Cus,bus,Smith,1800,Cus,` is the same name with
   its present genus typed as the original one. It's accepted, and without parentheses. A second row
   that's a year off, or is marked `protected`, is accepted too. README.md gives that limit. Should a
   row with the same species, epithet, author and year as a suppressed one be refused, whatever its
   original genus?
2. **A slip in an optional heading turns that column off.** With `grammer` for `grammar`, Aus albus
   and Aus alba are both accepted, and the line about unchecked endings doesn't appear. Should the
   columns that were ignored be named?
3. **A file that's cut short can pass.** If it stops just before the last row's `suppressed`, that
   name is accepted. Should a missing final line break bring a warning?
4. **`--genus` can differ from a copy of that genus's rows,** as NOTES.md asks. With
   `a,Aus,bus,Smith,1800,Cus,` and `b,Aus,bus,Jones,1850,Aus,`, `--genus Aus` says that b needs a new
   name, and cites Cus bus, which isn't listed. The copy accepts the younger homonym, so today's
   answer looks the safer one.
5. **`adjective` trusts the ending,** as README.md says: minus is printed as mina in a feminine genus.
6. **A placeholder in `species_id` is a label.** Rows that an export fills with `NA` become synonyms
   of one another, if they sit in one genus.
7. **A row with too many or too few cells hides the mistakes below it.** An unquoted
   `Smith, Jones & Lee` is enough, so such rows are found one run at a time.

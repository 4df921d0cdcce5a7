# Reviews

## 2027-01-06, of cb1f7f2
Rows below are species_id, original_genus, epithet, author, date, current_genus, ruling.

### What was tried
- 20,000 random files of 2 to 7 names, with vague dates, rulings, adjectives and genders, against a
  separate model that tries every order of publication. Each was also shuffled, and run with
  `--genus` for each genus. Every verdict, citation, total and refusal matched.
- Odd dates, authors, hyphens and command lines, a byte-order mark, CRLF, UTF-16, stray quotes, a
  file given twice, one cut short, a link, a full disk, and the checklist piped back in.
- A million names with a few common genera and epithets took 18 seconds and 2.1 GB. A million bad
  rows, 300,000 tied names in one species and cells of several megabytes each took a few seconds.
  Nothing panicked.

### Bugs
**1. Two ditto marks swallow a row, with no warning.** In a file that's typed by hand:

    a,Aus,bus,Smith,1850,Aus,
    ",Aus,cus,Jones,1800,Aus,
    ",Aus,dus,Gray,1820,Aus,

- *Right answer:* a mistake on line 3, and exit 1. Read as three rows, every name has to be listed
  (NOTES.md, rule 6). Read as CSV, the two marks quote a species_id with a line break in it, and
  NOTES.md says that a cell with a control character is refused.
- *What it did:* exit 0, with Aus bus and Aus dus each accepted as "its only name", and "2 species
  from 2 names". Aus cus, the oldest, appears nowhere.
- Ditto marks in `ruling_source`, or in an unused column of notes, lose a row too. The file is valid
  CSV, and a test accepts a line break in an author on purpose, so not every line break is a slip.

**2. (Minor) A NAME with a double quote or a backslash isn't repeated as it was typed.**

    tmp/main --genus '"Panthera"' test/example.csv

- *Right answer:* the message has `"Panthera"`, since the ticket asks for "NAME as I typed it".
- *What it did:* `no species sits in the genus "\x22Panthera\x22"`. A backslash is shown as `\x5c`,
  and a NAME that ends in a carriage return, as from a list saved on Windows, as
  `Panthera\x5cx0d`. The exit code is 2, as it should be.

### For the owner to decide
These follow the written rules, but could hurt.

1. **A suppressed name can be accepted from a second row,** with no warning. Beside
   `a,Aus,bus,Smith,1800,Cus,suppressed`, the row `a,Cus,bus,Smith,1800,Cus,` is the same name with
   its present genus typed as the original one. It's accepted, and without parentheses. A second row
   that's a year off, or is marked `protected`, is accepted too. README.md gives that limit. Should a
   row with the same species, epithet, author and year as a suppressed one be refused, whatever its
   original genus?
2. **A slip in an optional heading turns that column off.** With `grammer` for `grammar`, Aus albus
   and Aus alba are both accepted, and the line about unchecked endings doesn't appear. Should the
   columns that were ignored be named?
3. **A file that's cut short can pass.** If it stops just before the last row's `suppressed`, that
   name is accepted. Should a missing final line break bring a warning?
4. **`--genus` can differ from a copy of that genus's rows,** as NOTES.md asks. With
   `a,Aus,bus,Smith,1800,Cus,` and `b,Aus,bus,Jones,1850,Aus,`, `--genus Aus` says that b needs a new
   name, and cites Cus bus, which isn't listed. The copy accepts the younger homonym, so today's
   answer looks the safer one.
5. **`adjective` trusts the ending,** as README.md says: minus is printed as mina in a feminine genus.
6. **A placeholder in `species_id` is a label.** Rows that an export fills with `NA` become synonyms
   of one another, if they sit in one genus.
7. **A row with too many or too few cells hides the mistakes below it.** An unquoted
   `Smith, Jones & Lee` is enough, so such rows are found one run at a time.

## 2027-01-06, of 4f34fef
The code is as in the review above, so this one looked elsewhere. Rows have the same columns.

### What was tried
- 5,000 random files of 3 to 150 rows, full of mistakes, against a separate model of NOTES.md. Each
  mistake had the right line and kind, and pointed to the right earlier line.
- 1,500 sound files of 20 to 300 names. Every name was printed once with the right parentheses, the
  rivals, dates, genera and ruling sources in the reasons were true, and shuffling changed nothing.
- Unicode's control, format and space characters in a heading, and labels and authors beyond ASCII.
- Line numbers after blank lines and cells of several lines, Latin-1, semicolons, and lone CRs.
- A named pipe, a slow pipe, a folder, closed standard input and output, and odd file names.
- 16,000 unused columns, a million empty rows, one row 300,000 times, and one epithet in 300,000
  genera each took under 3 seconds. Identical names in one genus are as slow as README.md says: 11
  seconds for 20,000, and 45 for 40,000. Nothing panicked.

### Bugs
**1. An invisible mark in an optional heading turns the column off, and a younger homonym is
accepted.** Here `grammar` is followed by a left-to-right mark (U+200E), which can come with pasted
text. The heading looks just as it should.

    h=species_id,original_genus,epithet,author,date,current_genus,ruling
    printf "$h,grammar\342\200\216\n%s\n%s\n" \
      a,Aus,albus,Smith,1800,Aus,,adjective b,Aus,alba,Jones,1850,Aus,,adjective | tmp/main

- *Right answer:* what it gives without the mark, that b needs a new name, or else a mistake on
  line 1. NOTES.md says that characters that can't be seen are dropped from cells and headings, and
  that a cell with a mark that turns text around is refused. This one is neither dropped nor refused.
- *What it did:* exit 0, with Aus albus and Aus alba both accepted, against rules 1 and 3. There's no
  warning, and no line about unchecked endings.
- The same goes for U+200F, U+061C, U+202A to U+202E, U+2066 to U+2069, and control characters other
  than white space. Each of those is refused in an author. With U+202A and U+202C around
  `genus_gender`, README.md's cheetah is printed as Acinonyx jubata.
- Unlike the `grammer` of the last review, the curator can't find this by reading the header.

**2. (Minor) Capitals do decide, in a label or an author with the Turkish dotless ı.**

    a,Aus,bus,Yıldırım,1990,Aus,suppressed
    b,Aus,bus,YILDIRIM,1990,Aus,

- *Right answer:* line 3 looks like the suppressed name, and exit 1, as it is when both rows have
  `Yıldırım`, or the first has `Yildirim`. README.md says "Capitals decide nothing".
- *What it did:* exit 0, with Aus bus YILDIRIM, 1990 accepted.
- Likewise, the species_ids `kırmızı` and `KIRMIZI` make two species, and both names are accepted.

### For the owner to decide
1. **Punctuation that looks the same counts as different,** with no warning. With `d'Orbigny` and
   `d’Orbigny` as the authors in bug 2, the second row is accepted. The label `moth-1` is two species
   if one row has a non-breaking hyphen (U+2011). Should such marks be compared as one?
2. **Ditto marks that a spreadsheet has saved are a label.** A species_id of `"` is saved as `""""`,
   and all such rows in one genus become synonyms of each other, and not of the rows above them. No
   row is lost, so mending bug 1 of the last review may leave this. Should that label be refused?
3. **A file that isn't UTF-8 is refused with no line.** One Müller in Latin-1 gives just "the records
   must be saved as UTF-8", which is little help where two files were joined.
4. **An unused column can get a file refused.** A row that's empty but for a running number is
   reported as having no original_genus, though without that column it's skipped. README.md says that
   extra columns make no difference. A last line of just a space is refused too.
5. **Two species can have the same heading.** Two younger homonyms with no species_id are both
   `Aus sp. [bus]: NEEDS A NEW NAME`, so "For your attention" doesn't tell them apart.
6. **Accented labels come after z.** `Aus sp. [élan]` is listed after `Aus sp. [zèbre]`.

# synonymy

This command is for a museum curator who has records of the names that animal species have been
given. It reads those records and prints a checklist, which gives each species' accepted name with
its author and year, and the names that lost with the reasons. It also says where a species needs a
new name, and where the dates are too vague to decide.

## Running it
`stet build` writes the program to tmp/main. Give it a CSV file, or the records on standard input:

    tmp/main test/example.csv

[test/example.csv](test/example.csv) has most kinds of case, nearly all invented, and
[test/example.txt](test/example.txt) is its checklist. Here's a shorter one:

    tmp/main <<'END'
    species_id,original_genus,epithet,author,date,current_genus,ruling
    lion,Leo,africanus,Brehm,1829,Panthera,
    lion,Felis,leo,Linnaeus,1758,Panthera,
    moth,Fictum,vetitum,Moreau,1805,Fictum,suppressed
    END

It prints:

    Fictum sp. [moth]: NEEDS A NEW NAME
        None of its names is usable.
      = Fictum vetitum Moreau, 1805
          Suppressed by a ruling.

    Panthera leo (Linnaeus, 1758)
        Described as Felis leo.
        Accepted: its oldest usable name.
      = Panthera africanus (Brehm, 1829), described as Leo africanus
          Synonym of Panthera leo (Linnaeus, 1758), which is older: 1758 against 1829.

    2 species from 3 names: 1 accepted, 0 undecided, 1 needing a new name.
    For your attention:
      Fictum sp. [moth]: NEEDS A NEW NAME

Species are in the alphabetical order of their printed headings. `?` marks a name that's still in
contention in an `UNDECIDED` species, since it wins in some order of publication that the dates
allow. `=` marks one that lost. The `?` names come before the `=` names, and each kind is listed
oldest first. Every name is cited in the current genus.

The exit code is 0 if the checklist was printed, even if some species need attention. It's 1 if the
records have mistakes, which are listed by line in place of a checklist, 2 if the file can't be
read, the command line is wrong or no species sits in the genus that you asked for, and 3 if the
output couldn't be written.

### One genus
This lists the genus Panthera from the longer example:

    tmp/main --genus Panthera test/example.csv

`--genus NAME` lists just the species whose `current_genus` is NAME, from a file or from standard
input. So the lion is under Panthera with all of its names, and isn't under Felis. NAME is one whole
genus, and its capitals make no difference. The totals, the list for your attention and the line
about unchecked endings cover only that genus.

The whole file is still read and judged. A mistake in any row is reported, and an adjective or a
homonym still counts if its row is in another genus, so the reason for a loss may cite a species
that isn't listed. If the records are sound but no species sits in NAME, you're told so on standard
error, and no checklist is printed.

## How a name is chosen
The records say which names mean the same species. The program chooses among those by a simplified
model of zoological practice, which has three rules.

1. **Priority.** The species gets its oldest usable name, and the others are its synonyms.
2. **Homonymy.** Homonyms are identical epithets of different species that sit in one genus now, or
   were described in one, even if they've since moved apart. The younger is unusable. Identical names
   of one species are just synonyms.
3. **Rulings** override both. A `suppressed` name is never accepted, and doesn't make a younger
   homonym unusable. A `protected` name wins over its species' unprotected names, and isn't lost to an
   unprotected homonym.

If the oldest name is unusable, the next oldest takes over. If none is left, the species is flagged
`NEEDS A NEW NAME`.

One name is older than another only if every day that its date could mean is earlier. So 1850 is
neither older nor younger than 1850-06, and two names of the very same day are tied. If the winner
depends on which really came first, the species is flagged `UNDECIDED`.

Author and year are put in parentheses exactly when the species now sits outside the genus that the
name was described in. [NOTES.md](NOTES.md) has the finer rules.

## The records
The file is UTF-8 CSV with a header, and a row for each name. Columns may be in any order, and unused
ones are ignored. Capitals decide nothing, but an author, a label or a source is printed with them.

| Column | Holds |
|-|-|
| `species_id` | Any label. Rows with the same one are judged to be the same species. If it's empty, the name is a species on its own. |
| `original_genus` | The genus that the name was described in, in the letters a to z. |
| `epithet` | Such as `leo` or `c-album`, with no accents. |
| `author` | With no year (four digits in a row), and no parentheses around it. |
| `date` | `1758`, `1758-03`, `1758-03-21`, a range such as `1830..1835-06`, or `unknown`. Each year has to be from 1757 to 2099. |
| `current_genus` | The genus that the species sits in now. All of its rows have to agree. |
| `ruling` | `suppressed`, `protected` or empty. |
| `ruling_source` | Such as `Opinion 2027`. This column may be left out. |
| `genus_gender` | `masculine`, `feminine`, `neuter` or empty. This column may be left out. |
| `grammar` | `adjective`, three forms such as `niger/nigra/nigrum`, `invariable` or empty. This column may be left out. |

`1801-02` is February 1801. Two years are typed `1801..1802`.

Hyphens make no difference wherever two epithets are compared, but each is printed, and put in
order, with its own row's hyphens.

### Adjectives and genders
An epithet that's an adjective takes the gender of its genus, if the last two columns say how:

    species_id,original_genus,epithet,author,date,current_genus,ruling,genus_gender,grammar
    cheetah,Felis,jubata,Schreber,1775,Acinonyx,,masculine,adjective

This gives `Acinonyx jubatus (Schreber, 1775)`, described as Felis jubata.

`genus_gender` gives the gender of the row's current genus for the whole file. Two different genders
for one genus are a mistake.

| `grammar` | Means |
|-|-|
| `adjective` | The epithet is regular. One ending in -us, -a or -um has those three forms, as masculine, feminine and neuter. One ending in -is or -e has -is, -is and -e. Any other ending is refused, and so are -ae, -ra and -rum (nigra gives niger, but obscura gives obscurus), so give the three forms. |
| `niger/nigra/nigrum` | These are the masculine, feminine and neuter forms. Each has to be a valid epithet, and the row's own has to be among them. |
| `invariable` | This row's epithet never changes, as for a noun. |
| empty | This row says nothing about its epithet. |

One row gives an adjective for the whole file: every row whose epithet is one of its forms has it,
unless that row is `invariable`. Two adjectives that share a form, but aren't the same three in the
same order, are a mistake. An epithet that no row makes an adjective is compared letter by letter,
and never respelled.

An adjective's forms are one epithet wherever two are compared, with or without a gender. So if any
row makes albus an adjective, Aus albus and Aus alba are homonyms.

Wherever a name is cited, an adjective takes the form for its own current genus. The row's hyphens
stay after the same number of letters, if a letter still follows. "Described as" gives the row's
spelling, and appears if the genus or the ending changed. A changed ending alone brings no
parentheses. A label like `Aus sp. [alba]`, and the order of names within a species, go by the row's
spelling.

In a genus with no gender, an adjective is printed as its row has it. The checklist then ends with a
line that names each such genus, even if the adjective's name lost:

    Endings not checked, since no gender is given for: Aus, Bus.

## Rare cases
### Repeated rows
Two rows with the same original genus, epithet and author are refused as a repeat if their dates
overlap, as 1758 and 1758-03 do. If they have two different species_ids, neither empty, they're
homonyms instead.

### Rows that look alike
Two rows *look alike* if they have the same epithet, their dates reach into a common year (`unknown`
reaches every year), and either of these holds:
- They have the same original genus, unless they have both two different species_ids, neither empty,
  and different authors.
- They have the same current genus and author, unless they have two different species_ids, neither
  empty.

If two rows look alike, and one is suppressed while the other has no ruling, the records are refused,
since they can't show whether the two are one name.

If the two rows are one name, keep just the one with the ruling. If both are true, do one of these:
- If the other name has a ruling too, enter it. Don't mark it `protected` just to get it through,
  since that overrides priority.
- If they appeared in different years, give dates that show it.
- If they're different species, with different authors or original genera, give each its own
  species_id.
- Otherwise leave out the suppressed row, and add it to the checklist by hand. A suppressed name
  counts for nothing, so the same names are accepted without it. A species that has no other name
  won't be listed, and needs a new one.

### Capitals
In judging whether two labels or two authors are the same, i, I and the Turkish ı and İ are one
letter. So `kırmızı` and `KIRMIZI` are one label, and therefore so are `kir` and `kır`. Each is still
printed as it was typed.

### Ditto marks
CSV reads two ditto marks (`"`) as quotes around one cell, which would swallow a row. So a quoted cell
is refused if it runs over several lines, holds a comma, and begins, spaces aside, with a comma or a
line break. That goes for every column, even an unused one, and for headings. The mistake is reported
on the line where the row starts. Type out what the mark stands for, or if the cell really is one
long note, begin it with a word.

## Limits
**Some slips aren't noticed.**
- Any species_id is a label, even `NA` or a ditto mark that a spreadsheet saved. So the rows that have
  it are taken for one species.
- Punctuation that looks alike still differs, so d'Orbigny and d’Orbigny are two authors.
- A misspelled optional heading, such as `grammer`, is an unused column.
- A file that's cut short in its last cell can pass, as when it stops just before `suppressed`.
- A ditto mark with text after it in its own cell, as in `" again`, is taken for an opening quote, and
  can swallow the rows down to the next mark.
- A ditto mark that ends the header swallows the first row if that begins with another. This passes if
  it's the only row, or if marks join all the others in the same way.

**A ruling is followed only so far.**
- It reaches just the rows that repeat it or look like it. Aus bus L., 1759 can still be accepted
  beside a suppressed Aus bus Linnaeus, 1758.
- A `protected` row isn't refused for looking like a suppressed one.

**Some refusals are little help.**
- A row with the wrong number of cells hides the mistakes below it, and so does any other broken CSV.
- A file that isn't UTF-8 is refused with no line.
- An empty row is skipped, but one that's empty apart from an unused cell is refused.

**The grammar is simple.**
- `adjective` trusts the ending, so minus needs `minor/minor/minus`.
- A noun that's spelled like an adjective's form still clashes with it, even if it's `invariable`.
- One file can't have both setifer and setiferus as adjectives, since they share setifera.

**The layout is plain.**
- Two species with no species_id can share a heading, such as `Aus sp. [bus]: NEEDS A NEW NAME`.
- Accented letters in labels come after z, so élan follows zèbre. The Turkish ı comes after z too, and
  İ comes between i and j.

**Large files take time.** A million names take about 9 seconds and 2 GB. Identical names in one genus
are compared in pairs, so 20,000 of them with one date take about 12 seconds, and 20,000 that are
suppressed take about 3 to check against as many with no ruling.

## What's proved, and what's only tested
The proofs cover the decisions. They begin once a row's cells have been read, and end before the
checklist is laid out. So where a rule below says that a name is listed or marked, it's proved that
the program decides so, and printing that is only tested.

A name is *disqualified* if it's suppressed, or surely loses to a homonym. It's *usable* if it isn't
suppressed, and is safe from every homonym however the dates fall. Vague dates can leave it neither.

**Proved of the records,** whenever they aren't refused:
- No name is there twice, with the same original genus, epithet and author and with dates that
  overlap, unless its rows have two different species_ids.
- No name without a ruling [looks like](#rows-that-look-alike) a suppressed one.
- Every date is `unknown`, or lies within the years 1757 to 2099.
- Two names are of one species exactly when they have the same species_id, which isn't empty.
- A species sits in one genus, a genus has at most one gender, and no two adjectives share a form.
- Two epithets count as the same exactly when they differ only by hyphens, or are forms of one
  adjective.

**Proved of each species' name:**
- A name whose row says `suppressed` is never accepted. A second row for that name is caught only if
  it breaks one of the first two rules above.
- Unless it's protected, an accepted name is older than each of its homonyms that isn't suppressed.
- An accepted name is usable, and beats each of its species' other names that isn't disqualified:
  first by protection, and then by age.
- No two species are accepted in one genus under the same epithet, whether as cited or as typed.
  Other hyphens, or another form of one adjective, don't make it a different epithet.
- A species is flagged as needing a new name exactly when all of its names are disqualified.
- The program never guesses. Of all the orders of publication that the dates allow, an accepted name
  wins in every one, a `?` name in only some, and a `=` name in none. So a species is undecided
  exactly when the order matters.
- A `?` name that isn't usable is given a homonym that it really could lose to.

**Proved of what's listed:**
- Every name that's judged is listed under its own species, and none is added. That every row of the
  file gets judged is only tested.
- A name that lost did lose for the reason that's given, and to the name that's given, if any.
- `--genus` lists each species that sits in that genus once, with all of its names, and nothing else.
  Each has the same verdict and reasons as in the whole checklist.
- Author and year are in parentheses exactly when a name's current genus isn't its original one.
- A gender or an adjective that one row gives reaches every row that it's about, unless rows
  disagree. None is made up.
- In a genus that has a gender, an adjective takes that gender's form, unless its row is
  `invariable`. No other epithet is respelled.

Reading the records is also proved to end, whatever the file holds.

Where these rules speak of the same species_id or author, the proofs take the program's word for it.
That capitals never decide this is only tested. They trust Stet's libraries to ignore a genus's
capitals and to drop hyphens, and say nothing of a run that crashes or runs out of memory.

**Only tested:**
- **Reading.** Tests check the CSV, its cells and its dates, that no row is dropped, that sound
  records aren't refused, and that each mistake is reported with its line. Random rows, typed in
  different ways, are compared with a plain model, and damaged records cause no crash. An invisible
  character that's safe to print, or an unused column, leaves the example's checklist as it was, and
  an author with a year or wide parentheses is refused. With ditto marks in any two cells of a
  sample sheet, it's refused or every row is read.
- **Capitals.** Labels and authors are tried with every letter that has capitals, and each kind of i.
- **Grammar.** Tests check the forms that `adjective` gives, where a respelled epithet's hyphens go,
  and that a gender never changes which row wins.
- **Printing.** Tests check that every species and name is printed as it was decided, the wording of
  the reasons, the cited year, "Described as", the totals, the list for your attention and the line
  about unchecked endings. On random records of up to five names, every line is compared with a
  model that tries every order in which they could have appeared, both for the whole checklist and
  for each genus.
- **The command line.** Tests check the options, that `--genus` hands NAME on, and the exit codes.
- **Order.** Tests check that species are alphabetical, names are oldest first, and the order of the
  rows makes no difference, either to the checklist or to whether the records are refused.

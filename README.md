# synonymy

Builds a checklist of animal species from naming records. It chooses each accepted name by priority,
homonymy and official rulings, lists the names that lost with the reasons, and says where a species
needs a new name or the dates are too vague to decide.

## Running it
`stet build` writes the program to tmp/main. Give it a CSV file, or the records on standard input:

    tmp/main test/example.csv

[test/example.csv](test/example.csv) has most kinds of case, nearly all invented, and
[test/example.txt](test/example.txt) is its checklist. Here's a shorter one:

    tmp/main <<'END'
    species_id,original_genus,epithet,author,date,current_genus,ruling
    lion,Leo,africanus,Brehm,1829,Panthera,
    lion,Felis,leo,Linnaeus,1758,Panthera,
    moth,Fictum,vetitum,Moreau,1805,Fictum,suppressed
    END

It prints:

    Fictum sp. [moth]: NEEDS A NEW NAME
        None of its names is usable.
      = Fictum vetitum Moreau, 1805
          Suppressed by a ruling.

    Panthera leo (Linnaeus, 1758)
        Described as Felis leo.
        Accepted: its oldest usable name.
      = Panthera africanus (Brehm, 1829), described as Leo africanus
          Synonym of Panthera leo (Linnaeus, 1758), which is older: 1758 against 1829.

    2 species from 3 names: 1 accepted, 0 undecided, 1 needing a new name.
    For your attention:
      Fictum sp. [moth]: NEEDS A NEW NAME

Species are in the alphabetical order of their printed headings. `?` marks a name that's still in
contention in an `UNDECIDED` species, since it wins in some order of publication that the dates
allow. `=` marks one that lost. The `?` names come before the `=` names, and each kind is listed
oldest first. Every name is cited in the current genus.

The exit code is 0 if the checklist was printed, even if some species need attention. It's 1 if the
records have mistakes, which are listed by line in place of a checklist, 2 if the file can't be
read, the command line is wrong or no species sits in the genus that you asked for, and 3 if the
output couldn't be written.

### One genus
    tmp/main --genus Panthera test/example.csv

`--genus NAME` lists just the species whose `current_genus` is NAME, from a file or from standard
input. So the lion is under Panthera with all of its names, and isn't under Felis. NAME is one whole
genus, and its capitals make no difference. The totals, the list for your attention and the line
about unchecked endings cover only that genus.

The whole file is still read and judged. A mistake in any row is reported, and an adjective or a
homonym still counts if its row is in another genus, so the reason for a loss may cite a species
that isn't listed. If the records are sound but no species sits in NAME, you're told so on standard
error, and no checklist is printed.

## The records
The file is UTF-8 CSV with a header, and a row for each name. Columns may be in any order, and others
are ignored. Capitals decide nothing, but an author, a label or a source is printed with them.

| Column | Holds |
|-|-|
| `species_id` | Any label. Rows with the same one are judged to be the same species. If it's empty, the name is a species on its own. |
| `original_genus` | The genus that the name was described in, in the letters a to z. |
| `epithet` | Such as `leo` or `c-album`, with no accents. |
| `author` | With no year (four digits in a row), and no parentheses around it. |
| `date` | `1758`, `1758-03`, `1758-03-21`, a range such as `1830..1835-06`, or `unknown`. Each year has to be from 1757 to 2099. |
| `current_genus` | The genus that the species sits in now. All of its rows have to agree. |
| `ruling` | `suppressed`, `protected` or empty. |
| `ruling_source` | Such as `Opinion 2027`. This column may be left out. |
| `genus_gender` | `masculine`, `feminine`, `neuter` or empty. This column may be left out. |
| `grammar` | `adjective`, three forms such as `niger/nigra/nigrum`, `invariable` or empty. This column may be left out. |

`1801-02` is February 1801. Two years are typed `1801..1802`.

One name is older than another only if every day that its date could mean is earlier. Homonyms are
identical epithets of different species that were described in one genus, or sit in one now.
Hyphens make no difference wherever two epithets are compared, but each is printed, and put in
order, with its own row's hyphens.
[NOTES.md](NOTES.md) has the finer rules.

### Adjectives and genders
    species_id,original_genus,epithet,author,date,current_genus,ruling,genus_gender,grammar
    cheetah,Felis,jubata,Schreber,1775,Acinonyx,,masculine,adjective

This gives `Acinonyx jubatus (Schreber, 1775)`, described as Felis jubata.

`genus_gender` gives the gender of the row's current genus for the whole file. Two different genders
for one genus are a mistake.

| `grammar` | Means |
|-|-|
| `adjective` | The epithet is regular. One ending in -us, -a or -um has those three forms, as masculine, feminine and neuter. One ending in -is or -e has -is, -is and -e. Any other ending is refused, and so are -ae, -ra and -rum (nigra gives niger, but obscura gives obscurus), so give the three forms. |
| `niger/nigra/nigrum` | These are the masculine, feminine and neuter forms. Each has to be a valid epithet, and the row's own has to be among them. |
| `invariable` | This row's epithet never changes, as for a noun. |
| empty | This row says nothing about its epithet. |

One row gives an adjective for the whole file: every row whose epithet is one of its forms has it,
unless that row is `invariable`. Two adjectives that share a form, but aren't the same three in the
same order, are a mistake. An epithet that no row makes an adjective is compared letter by letter,
and never respelled.

An adjective's forms are one epithet wherever two are compared, with or without a gender. So if any
row makes albus an adjective, Aus albus and Aus alba are homonyms.

Wherever a name is cited, an adjective takes the form for its own current genus. The row's hyphens
stay after the same number of letters, if a letter still follows. "Described as" gives the row's
spelling, and appears if the genus or the ending changed. A changed ending alone brings no
parentheses. A label like `Aus sp. [alba]`, and the order of names within a species, go by the row's
spelling.

In a genus with no gender, an adjective is printed as its row has it. The checklist then ends with a
line that names each such genus, even if the adjective's name lost:

    Endings not checked, since no gender is given for: Aus, Bus.

There are three limits:
- `adjective` trusts the ending, so minus needs `minor/minor/minus`.
- A noun that's spelled like an adjective's form still clashes with it, even if it's `invariable`.
- One file can't have both setifer and setiferus as adjectives, since they share setifera.

### Rows that look alike
Two rows *look alike* if they have the same original genus and epithet, and their dates reach into a
common year (`unknown` reaches every year). The one exception is rows that have both two different
species_ids, neither empty, and different authors.

If two rows look alike, and one is suppressed while the other has no ruling, the records are refused,
since they can't show whether the two are one name. That's as far as a ruling is followed: Aus bus L.,
1759 can still be accepted beside a suppressed Aus bus Linnaeus, 1758.

If the two rows are one name, keep just the one with the ruling. If both are true, do one of these:
- If the other name has a ruling too, enter it. Don't mark it `protected` just to get it through,
  since that overrides priority.
- If they appeared in different years, give dates that show it.
- If they're different species by different authors, give each its own species_id.
- Otherwise leave out the suppressed row, and add it to the checklist by hand. A suppressed name
  counts for nothing, so the same names are accepted without it. A species that has no other name
  won't be listed, and needs a new one.

## What's proved, and what's only tested
These are proved of the names that the program goes on to judge, from any records that it takes:
- No two names have the same original genus, epithet and author, and dates that overlap, unless two
  different species_ids say that the name was given to two species.
- No name without a ruling looks like a suppressed one.
- Every date is `unknown`, or lies within the years 1757 to 2099.
- Two names are of one species exactly when they have the same species_id, which isn't empty.
- All of a species' names agree on its current genus.
- All of a genus's names agree on its gender, and no two different adjectives share a form.
- Two epithets count as the same exactly when they differ only by hyphens, or are forms of one
  adjective.

The step that passes genders and adjectives between rows is proved to make up none, and, unless it
reports a mistake, to pass each one to every row that it's about.

Reading the records is also proved to end, whatever the file holds.

These are proved for any such list:
- An accepted name is never suppressed, in its own row or in one that repeats it as above.
- A name that has no ruling and looks like a suppressed one is neither accepted nor marked `?`.
- Unless it's protected, an accepted name is older than each of its homonyms that isn't suppressed.
- An accepted name is usable, and comes before its species' other names that aren't disqualified:
  first by protection, and then by age.
- No two species are accepted in one genus under the same epithet, as it's cited or as its row has it,
  hyphens aside, or under two forms of one adjective.
- A species is flagged as needing a new name exactly when all of its names are disqualified.
- Of all the orders of publication that the dates allow, an accepted name wins in every one, a name
  marked `?` wins in some and not in others, and a name marked `=` wins in none. So a species is
  undecided exactly when the order matters.
- A name marked `?` is given a possible homonym unless it's surely usable. That's an identical name
  of another species, which shares a genus with it, isn't suppressed, overlaps it in date, and would
  displace it if it came first.
- Every name is listed under its own species, none is added, and each reason for a loss is true.
- With `--genus`, every species that sits in that genus is listed once, with all of its names, and
  no other species or name is. Each has the same verdict and reasons as in the whole checklist. None
  is found exactly when no species sits there.
- A name's author and year are in parentheses exactly when its current genus isn't its original one.
- Where a genus has a gender, the epithet that's worked out for citing an adjective in it has the
  letters of that gender's form. Any other epithet stays just as its row has it.

The proofs about names begin once a row's cells have been read, and end with the decisions, the
cited epithet and the authorship. They rely on the Unicode library to say when two authors or
species_ids are the same, and on the standard one to drop hyphens and ignore NAME's capitals. They
say nothing of a run that panics or runs out of memory.
These are only tested:
- **Reading** the CSV, its cells and its dates, that no row is dropped, that sound records aren't
  refused, and the line and message for each mistake. Drawn rows, typed in different ways, are
  compared with a plain model, and damaged records cause no crash. Invisible characters and extra
  columns make no difference, and an author with a year or wide parentheses is refused.
- **Grammar:** the forms that `adjective` gives, where a respelled epithet's hyphens go, and that a
  gender never changes which row wins. The model below picks its winners without looking at genders.
- **Printing:** that each citation uses the epithet that was worked out for it, "Described as", the
  line about unchecked endings, the cited year, the wording, the "Accepted:" line, the genus that's
  named for a clash, the totals and the list for your attention. On drawn records of up to five
  names, every line is compared with a model that tries every order in which they could have
  appeared, both for the whole checklist and for each genus.
- **The command line** and the exit codes.
- **Order:** species are alphabetical, names are oldest first, and the order of the rows makes no
  difference, either to the checklist or to whether the records are refused.

A million names take about 9 seconds and 2 GB. Identical names in one genus are compared in pairs, so
20,000 of them with one date take about 12 seconds, and 20,000 that are suppressed take about 4 to
check against as many with no ruling.

Exemplum album Adler, 1801
    Accepted: its only name.

Exemplum niveum (Eriksen, 1844)
    Described as Fictum niveum.
    Accepted: its oldest usable name.
  = Exemplum album (Dubois, 1820), described as Fictum album
      Homonym of Exemplum album Adler, 1801, which is older: 1801 against 1820.
      That's another species, and both now sit in Exemplum.

Exemplum sp. [moth-1]: UNDECIDED
    The dates are too vague to settle this. Find closer ones.
  ? Exemplum vagum Adler, 1850
      In contention: dated 1850.
  ? Exemplum exactum Brandt, 1850
      In contention: dated 1850-03-21.
  = Exemplum serum (Castro, 1861-1863), described as Fictum serum
      Synonym of Exemplum exactum Brandt, 1850, which is older: 1850-03-21 against 1861..1863.

Felis margarita Loche, 1858
    Accepted: its only name.

Fictum sp. [moth-3]: NEEDS A NEW NAME
    None of its names is usable.
  = Fictum album (Faure, 1833), described as Exemplum album
      Homonym of Exemplum album Adler, 1801, which is older: 1801 against 1833.
      That's another species, and both were described in Exemplum.

Fictum sp. [moth-4]: UNDECIDED
    The dates are too vague to settle this. Find closer ones.
  ? Fictum dubium Gray, 1870
      In contention: dated 1870.
      Possibly a junior homonym of Fictum dubium Horvath, 1870, dated 1870-06.
      That's another species, and both were described in Fictum.

Fictum sp. [moth-5]: UNDECIDED
    The dates are too vague to settle this. Find closer ones.
  ? Fictum dubium Horvath, 1870
      In contention: dated 1870-06.
      Possibly a junior homonym of Fictum dubium Gray, 1870, dated 1870.
      That's another species, and both were described in Fictum.

Panthera leo (Linnaeus, 1758)
    Described as Felis leo.
    Accepted: its oldest usable name.
  = Panthera africanus (Brehm, 1829), described as Leo africanus
      Synonym of Panthera leo (Linnaeus, 1758), which is older: 1758 against 1829.

8 species from 12 names: 4 accepted, 3 undecided, 1 needing a new name.
For your attention:
  Exemplum sp. [moth-1]: UNDECIDED
  Fictum sp. [moth-3]: NEEDS A NEW NAME
  Fictum sp. [moth-4]: UNDECIDED
  Fictum sp. [moth-5]: UNDECIDED

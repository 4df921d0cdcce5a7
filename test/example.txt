Exemplum album Adler, 1801
    Accepted: its only name.

Exemplum niveum (Eriksen, 1844)
    Described as Fictum niveum.
    Accepted: its oldest usable name.
  = Exemplum album (Dubois, 1820), described as Fictum album
      Homonym of Exemplum album Adler, 1801, which is older: 1801 against 1820.
      That's another species, and both now sit in Exemplum.

Exemplum notum Jansen, 1815
    Accepted: protected by Opinion 1.
  = Exemplum oblitum Ito, 1790
      Synonym of Exemplum notum Jansen, 1815, which is protected by Opinion 1.
  = Exemplum tutum Kovacs, 1830
      Synonym of Exemplum notum Jansen, 1815, which is also protected, and older: 1815 against 1830.

Exemplum sp. [moth-1]: UNDECIDED
    The dates are too vague to settle this. It needs closer dates or a ruling.
  ? Exemplum vagum Adler, 1850
      In contention: dated 1850.
  ? Exemplum exactum Brandt, 1850
      In contention: dated 1850-03-21.
  = Exemplum serum (Castro, 1861-1863), described as Fictum serum
      Synonym of Exemplum exactum Brandt, 1850, which is older: 1850-03-21 against 1861..1863.

Exemplum tertium Novak, 1810
    Accepted: its oldest usable name.
  = Exemplum notum (Lund, 1799), described as Fictum notum
      Homonym of Exemplum notum Jansen, 1815, which is protected by Opinion 1.
      That's another species, and both now sit in Exemplum.
  = Exemplum vetitum Moreau, 1805
      Suppressed by Opinion 2.

Felis margarita Loche, 1858
    Accepted: its only name.

Fictum sp. [moth-3]: NEEDS A NEW NAME
    None of its names is usable.
  = Fictum album (Faure, 1833), described as Exemplum album
      Homonym of Exemplum album Adler, 1801, which is older: 1801 against 1833.
      That's another species, and both were described in Exemplum.

Fictum sp. [moth-4]: UNDECIDED
    The dates are too vague to settle this. It needs closer dates or a ruling.
  ? Fictum dubium Gray, 1870
      In contention: dated 1870.
      Possibly a junior homonym of Fictum dubium Horvath, 1870, dated 1870-06.
      That's another species, and both were described in Fictum.

Fictum sp. [moth-5]: UNDECIDED
    The dates are too vague to settle this. It needs closer dates or a ruling.
  ? Fictum dubium Horvath, 1870
      In contention: dated 1870-06.
      Possibly a junior homonym of Fictum dubium Gray, 1870, dated 1870.
      That's another species, and both were described in Fictum.

Panthera leo (Linnaeus, 1758)
    Described as Felis leo.
    Accepted: its oldest usable name.
  = Panthera africanus (Brehm, 1829), described as Leo africanus
      Synonym of Panthera leo (Linnaeus, 1758), which is older: 1758 against 1829.

10 species from 18 names: 6 accepted, 3 undecided, 1 needing a new name.
For your attention:
  Exemplum sp. [moth-1]: UNDECIDED
  Fictum sp. [moth-3]: NEEDS A NEW NAME
  Fictum sp. [moth-4]: UNDECIDED
  Fictum sp. [moth-5]: UNDECIDED

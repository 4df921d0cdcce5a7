Exemplum sp. [moth-1]: UNDECIDED
    The dates are too vague to settle this. Find closer ones.
  ? Exemplum vagum Adler, 1850
      in contention: dated 1850
  ? Exemplum exactum Brandt, 1850
      in contention: dated 1850-03-21
  = Exemplum serum (Castro, 1861-1863), described as Fictum serum
      junior synonym: Exemplum exactum Brandt, 1850 is older [1850-03-21 against 1861..1863]

Felis margarita Loche, 1858
    Accepted: its only name.

Panthera leo (Linnaeus, 1758)
    Described as Felis leo.
    Accepted: its oldest usable name.
  = Panthera africanus (Brehm, 1829), described as Leo africanus
      junior synonym: Panthera leo (Linnaeus, 1758) is older [1758 against 1829]

3 species from 6 names: 2 accepted, 1 undecided.
For your attention:
  Exemplum sp. [moth-1]: UNDECIDED

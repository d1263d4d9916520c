title: 30

section: 1 Deregulation Act
enacted: 2010-01-01
repeals: 12 § 80
repeals: 12 § 90
  12 § 80 and 12 § 90 are repealed.

section: 2 Restoration Act
enacted: 2015-01-01
repeals: 30 § 1
revives: 12 § 80
  § 1 is repealed, and 12 § 80 is revived.

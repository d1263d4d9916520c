# Sunset Sweep Worker

Sweeps the titles of a legal code, on all cores, for sections that lapse before a date by sunset or
by repeal, and lists every section that cites one of them. Build it with `stet build`, and run:

    tmp/main --before 2028-01-01 sample/*.txt

```text
Review list, through 2027-12-31

Lapsing sections: 3
  12 § 90 Farm loans [repealed 2010-01-01]
  12 § 101 Small lender grants [sunset 2027-06-30]
  30 § 1 Deregulation Act [repealed 2015-01-01]

Sections to review: 2
  7 § 10 Exempt income [in force]
    cites 12 § 90 [repealed 2010-01-01]
    cites 12 § 101 [sunset 2027-06-30]
  12 § 102 Reports [in force]
    cites 12 § 101 [sunset 2027-06-30]

Sections with citations to check by hand: 1
  7 § 11 Interest [in force]

Sections whose repealer is repealed: 2
  12 § 80 Legal rate of interest [in force]
    repealed 2010-01-01 by 30 § 1, itself repealed 2015-01-01 by 30 § 2, which revives it
  12 § 90 Farm loans [repealed 2010-01-01]
    repealed 2010-01-01 by 30 § 1, itself repealed 2015-01-01 by 30 § 2, which doesn't revive it
```

Each status is as of the day before the chosen date. The exit code is 0 for a list, 1 for a mistake
in the titles, 2 for a bad command line or an unreadable file, and 3 if the list couldn't be written.
A million sections (1.1 GB) took about 4 seconds and 2 GB of memory on four cores.

## A title's file

```text
title: 30

section: 2 Restoration Act
enacted: 2015-01-01
sunset: 2035-01-01
repeals: 30 § 1
revives: 12 § 80
  A section's text is indented, and a blank line ends a paragraph.
```

Files are UTF-8. Every section needs `enacted`, the day that it and its repeals and revivals take
effect. `sunset` is the first day that it's no longer in force. `repeals` and `revives` may be
repeated, and name a section in one of the files given. A section may revive another only if it also
repeals an earlier repealer of that one.

## Citations

A title number is digits and then any capitals (`12`, `2A`). A section number is digits and letters,
with a period or a hyphen only before a digit (`101`, `101a`, `3.5`, `2000e-2`). Both start with a
digit from 1 to 9.

In text, `12 § 101`, `12 § 101(a)` and `12 U.S.C. § 101` all cite the same section, however they're
spaced or wrapped. With no number before it, `§ 101` is in the section's own title. Lists and ranges
(`§§ 101-105`) and citations in words (`section 101 of title 12`) aren't followed, so a section that
has one is listed to be checked by hand.

## What's proved, and what's tested

Proved:
- A citation's printed form parses back to the same citation, and no other text parses. Both its
  numbers pass the test of being well-formed. That the test matches the words above is only tested.
- A section is in force exactly when it's been enacted, its sunset hasn't come, and each repeal so far
  has been followed by a revival. A lapsed section stays lapsed unless a revival follows.
- The order of a section's repeal and revival records never changes its status.
- Recording an act adds a repeal or a revival to just the sections that it names for one, and takes
  none away. So repealing a repealer doesn't touch the original. That every act is read and recorded
  is only tested.

Checked at run time: no section's flag is raised twice.

Only tested: reading titles, refusing bad records, finding references, sharing the work and writing
the list. Whole lists are compared with a slow model's on generated codes, under many orders of the
workers, and the built program is run on 60,000 sections.

# Sunset Sweep Worker

Sweeps the titles of a legal code, on all cores, for sections that lapse before a date by sunset or
by repeal, and lists every section that cites one of them. Build it with `stet build`, and run:

    tmp/main --before 2028-01-01 sample/*.txt

```text
Review list, through 2027-12-31

Lapsing sections: 3
  12 § 90 Farm loans [repealed 2010-01-01]
  12 § 101 Small lender grants [sunset 2027-06-30]
  30 § 1 Deregulation Act [repealed 2015-01-01]

Sections to review: 2
  7 § 10 Exempt income [in force]
    cites 12 § 90 [repealed 2010-01-01]
    cites 12 § 101 [sunset 2027-06-30]
  12 § 102 Reports [in force]
    cites 12 § 101 [sunset 2027-06-30]

Sections with citations to check by hand: 1
  7 § 11 Interest [in force]

Sections whose repealer is repealed: 2
  12 § 80 Legal rate of interest [in force]
    repealed 2010-01-01 by 30 § 1, itself repealed 2015-01-01 by 30 § 2, which revives it
  12 § 90 Farm loans [repealed 2010-01-01]
    repealed 2010-01-01 by 30 § 1, itself repealed 2015-01-01 by 30 § 2, which doesn't revive it
```

Each status is as of the day before the chosen date. The exit code is 0 for a list, 1 for a mistake
in the titles, 2 for a bad command line or an unreadable file, and 3 if the list couldn't be written
(141 for a closed pipe).

A million sections (1.1 GB) took about 4 seconds and 2 GB of memory on four cores.

## A title's file

```text
title: 30

section: 2 Restoration Act
enacted: 2015-01-01
sunset: 2035-01-01
repeals: 30 § 1
revives: 12 § 80
  A section's text is indented, and a blank line ends a paragraph.
```

Files are UTF-8, and lines end with LF or CR LF. So that a record isn't taken for text, a line is
refused if text follows a carriage return in it, or if it's indented and starts like a sunset, a
repeal or a revival: that record's word in any case, a colon and a digit.

Every section needs `enacted`, the day that it and its repeals and revivals take effect. `sunset` is
the first day that it's no longer in force. `repeals` and `revives` may be repeated, and name a
section in one of the files given. A section may revive another only if it also repeals an earlier
repealer of that one.

## Citations

A title number is digits and then any capitals (`12`, `2A`). A section number is digits and letters,
with a period or a hyphen only before a digit (`101`, `101a`, `3.5`, `2000e-2`). Both start with a
digit from 1 to 9.

In text, `12 § 101`, `12 § 101(a)` and `12 U.S.C. § 101` all cite the same section, however their
parts are spaced or wrapped. With no number before it, `§ 101` is in the section's own title.

These aren't followed, so a section that has one is listed to be checked by hand:
- A list or a range: `§§ 101-105`, `§ 101 and 102`, `§ 101 through 105`, `§ 101 up to § 105`,
  `§ 101 through and including § 105`, `between § 101 and § 105` or `§ 101 et seq.`
- A citation with no sign: `section 101 of title 12`, `subsection 101(a)`, `s. 101`, `ss. 101-105`,
  `12 U.S.C. 101` or `12 Del. C. 101`.
- A title that may be misread: `12 Del. C. § 101`, `§ 12 AND § 101` or `chapter 5 § 101`, and
  `12, § 101` if title 12 is in the files.
- A sign with no title, after a citation of another title in the same paragraph:
  `12 § 100 and § 101` in title 7.
- A sign that names no section in the files given, such as `in 2020 § 101` or `§ 101-105`.

Such a section may also be flagged for what it seems to cite, so check its flags too. NOTES.md has
the exact words that count.

**Any other way of citing is missed, with no warning.** A section that only says
"the preceding section" or "this chapter" is in neither list when what it means lapses. Nor is one
whose citation is misread as another section that exists, as `paragraph 5 § 101` is if there's a
5 § 101.

## What's proved, and what's tested

The proofs start from the sections that were read, and end at the findings that the list is written
from. Reading a file's text into sections, and putting the findings into words, are only tested. A
proof says nothing of a run that panics. src/rules.stet has the rules on records in full.

Proved:
- **Records.** A code is accepted exactly when no section appears twice, each repeal names another
  section that's enacted no later, and each revival comes with the repeal of an earlier repealer.
  Which complaints a refused code gets is only tested.
- **Status.** A section is in force exactly when it's been enacted, its sunset hasn't come, and each
  repeal of it so far, in any title, has been followed by an act that states its revival. So
  repealing a repealer doesn't bring the original back. The order of the files, and of the sections
  in them, never changes a status.
- **Lapsing sections.** The sweep finds just the sections that have lapsed by its last day. That
  this is the day before the chosen date is only tested.
- **Finding references.** The search finds each citation of a lapsed section in a paragraph, and
  nothing else. `12 § 101` counts as one wherever it stands apart from the words around it. Evening
  out the spaces, and reading the title in the other forms (`§ 101`, `12 U.S.C. § 101`), are only
  tested.
- **Sections to review.** Every paragraph of every section is searched, and each lapsed section that
  it cites is found, other than itself and those that it repeals. No section is among the flags
  twice. That each find ends up as a flag rests on the check below. That nothing else is flagged is
  only tested.
- **Checking by hand.** No section sign is passed over: it's read as citing a section in the files,
  or the section that has it is listed. A section is listed if a sign that's read with no title
  follows one that's read with another title, in the same paragraph. It's also listed if a list, a
  range, a doubtful title or a citation with no sign is recognized, and those are looked for at
  every place in every paragraph. Recognizing them at a given place, and that no other section is
  listed, are only tested.
- **Repealed repealers.** An act is said to revive the original exactly when it states that. That
  every such act is shown is only tested.
- **No partial list.** Nothing of a list is written unless every file was read and accepted, and the
  sweep finished. If a file or a record is refused, the exit code isn't 0. Which code it is, is only
  tested.
- **Citations.** A citation's printed form parses back to the same citation, and no other text
  parses. Both its numbers pass the test of being well-formed. That the test matches the words above
  is only tested.

Checked on every run, since a proof can't follow the board of flags that the workers share: no
section's flag is raised twice, and the board ends up with all that the workers found. If either
check fails, the program panics and writes no list.

Also only tested: the order of the list, that the sweep succeeds, and that a line that may hide a
record is refused. Whole lists and complaints are compared with a slow model's, on generated codes
that cite in many of the forms above and have slips in their records, and lists under many orders of
the workers too. Each form that's checked by hand is tried with generated numbers, and at either end
of a long text. The built program's whole list is checked on 60,000 sections.

# Sunset Sweep Worker

Sweeps the titles of a legal code, on all cores, for sections that lapse before a date by sunset or
by repeal, and lists every section that cites one of them. Build it with `stet build`, and run:

    tmp/main --before 2028-01-01 sample/*.txt

```text
Review list, through 2027-12-31

Lapsing sections: 3
  12 § 90 Farm loans [repealed 2010-01-01]
  12 § 101 Small lender grants [sunset 2027-06-30]
  30 § 1 Deregulation Act [repealed 2015-01-01]

Sections to review: 2
  7 § 10 Exempt income [in force]
    cites 12 § 90 [repealed 2010-01-01] at sample/title-07.txt:5
    cites 12 § 101 [sunset 2027-06-30] at sample/title-07.txt:5, sample/title-07.txt:8
  12 § 102 Reports [in force]
    cites 12 § 101 [sunset 2027-06-30] at sample/title-12.txt:19

Sections with citations to check by hand: 1
  7 § 11 Interest [in force]
    at sample/title-07.txt:12

Sections whose repealer is repealed: 2
  12 § 80 Legal rate of interest [in force]
    repealed 2010-01-01 by 30 § 1, itself repealed 2015-01-01 by 30 § 2, which revives it
  12 § 90 Farm loans [repealed 2010-01-01]
    repealed 2010-01-01 by 30 § 1, itself repealed 2015-01-01 by 30 § 2, which doesn't revive it
```

Each status is as of the day before the chosen date. A place is a file's name, as given, and the
first line of a paragraph.

The exit code is 0 for a list, 1 for a mistake in the titles, 2 for a bad command line or an
unreadable file, and 3 if the list couldn't be written (141 for a closed pipe).

A million sections (1.2 GB) took about 10 seconds and 3.5 GB of memory on four cores.

## A title's file

```text
title: 30

section: 2 Restoration Act
enacted: 2015-01-01
sunset: 2035-01-01
repeals: 30 § 1
revives: 12 § 80
  A section's text is indented, and a blank line ends a paragraph.
```

Files are UTF-8, and lines end with LF or CR LF. So that a record isn't taken for text, a line is
refused if text follows a carriage return in it, or if it's indented and starts like a sunset, a
repeal or a revival: that record's word in any case, a colon and a digit.

**Any other near-record is taken for text, and lost with no warning.** That includes an indented
`Sunset: June 30, 2027` or `repeals: § 101`, an indented `Sunset:` whose date is on the next line,
and a record after a form feed or a Unicode line separator in a line of text.

Every section needs `enacted`, the day that it and its repeals and revivals take effect. `sunset` is
the first day that it's no longer in force. `repeals` and `revives` may be repeated, and name a
section in one of the files given. A section may revive another only if it also repeals an earlier
repealer of that one.

## Citations

A title number is digits and then any capitals (`12`, `2A`). A section number is digits and letters,
with a period or a hyphen only before a digit (`101`, `101a`, `3.5`, `2000e-2`). Both start with a
digit from 1 to 9.

Titles and sections are in order of their leading digits, as a number, and then of what follows. A
section's number is compared part by part, split at its periods and hyphens, and capitals come
before small letters. So the order is 99, 100, 100-1, 100.1, 100.2, 100.10, 100A, 100a, 101, 1010,
and title 2A comes between 2 and 3.

A leading zero counts as a digit, and fewer digits come first, so the order is 3.9, 3.01, 3.20,
3.015. Letters go as in a dictionary: 77a, 77aa, 77b. Codes differ on such numbers, so a title that
has a zero straight after a period, or two letters in a row, has its ranges checked by hand, unless
both ends are plain digits. **Nothing else is read as a sign of another order.** § 3.105 comes after
§ 3.11, so in a title with no such number, `§§ 3.10 through 3.11` misses it with no warning.

These are followed, however their parts are spaced or wrapped:
- **Signs and words.** `12 § 101`, `12 § 101(a)`, `12 U.S.C. § 101`, `12 U.S.C. 101` and
  `section 101 of title 12` all cite the same section. `§§`, `section`, `sections`, `sec.` and
  `secs.`, in any case, and `s.` and `ss.` work as a sign.
- **Lists.** Each number is cited, as in `section 100(a), 101, or 105`, and a list may hold ranges.
  A number that's the next citation's title ends it, as in `§ 100 and 7 § 101`.
- **Ranges.** `§§ 100 through 105`, `§ 100–105` and `12 § 100 to 12 § 105` cite both ends and every
  section of that title between them, in the order above. That takes in 101a and 104.5, but not
  105a. After a plural, `100-105` is a range or one section, whichever the files allow.
  `inclusive` is skipped, and `through, and including,` is `through`, with or without the commas.
- **Titles.** One before the sign, or `of title 12` after the last number, covers the whole list or
  range. `of this` and any word, or no title at all, means the section's own.

**Any number after a citation and a comma is part of a list,** so `§ 101, 30 days` cites § 30 too.

A citation is followed whole or not at all. These aren't, so a section that has one is listed to be
checked by hand:
- One that names a section that isn't in the files given, as `in 2020 § 101` and `§ 101-105` may.
- One that goes on, after any comma, with `and`, `or`, `nor`, `as well as` or a range's word, then
  up to three more words, then a number that belongs to no citation. That's so of
  `section 100 or, if applicable, 105`, and of `section 100 and within 30 days` too.
- A range that runs backward, is open-ended (`§ 101 et seq.`) or follows `between`.
- A range in a title whose order is in doubt, as `§§ 3.01 through 3.20` and `§§ 77a–77aa` are.
- Titles that disagree: `12 § 101 of title 7`, or `12 § 100 to 7 § 105`.
- A title that's given only in the middle of a list, as in `section 100 of title 12 and 101` and
  `§ 101 of this title, 30 days`. The same goes for a range, as in `§ 100 through 12 § 105` and
  `section 100 of title 12 through 105`, unless that title is the section's own.
- A citation straight after a title and a comma, as the second is in
  `section 100 of title 12, section 101 of title 7`.
- A plural that names just one section, or `§§ 10-15` if there are a § 10, a § 15 and a § 10-15.
- A title that may be misread: `12 Del. C. § 101`, `§ 12 AND § 101`, `chapter 5 § 101` or
  `5 section 101`, and `12, § 101` if title 12 is in the files.
- Any other `of` after it: `section 101 of the Banking Act`.
- One with no title and no `of this`, if its paragraph cites another title before it, or names one
  by `of title` after it: `12 § 100 and § 101`, or `§ 101 or § 100 of title 12`, in title 7.
- Other citations with no sign: `subsection 101(a)`, `title 12` alone, `12 USC 101` or
  `12 Del. C. 101`.

A single sign in such a citation still raises a flag for the number straight after it, in the title
before it or else the section's own, so check that section's flags too. NOTES.md has the exact words
that count, and a few rarer doubts.

**Any other way of citing is missed, with no warning.** A section that only says
"the preceding section" or "this chapter" is in neither list when what it means lapses. Nor is one
whose citation is misread as another section that exists, as `paragraph 5 § 101` is if there's a
5 § 101. § 105 is lost if it's more than three words on, as in
`section 100 or, as the case may be, 105`, or if other words or a semicolon lead to it, as in
`section 100 plus 105` and `section 100; and also 105`. In `section 100 through the end of
section 105`, only the two ends are cited.

## Other codes

`12 U.S.C. § 101` is read as this code's 12 § 101, unless you name U.S.C. as another code. Give
`--other-code NAME` once for each:

    tmp/main --before 2028-01-01 --other-code U.S.C. --other-code "Fed. Reg." sample/*.txt

A citation that gives such a name straight after its title is passed over. It raises no flag and
needs no checking by hand, whether or not its numbers are in the files. That's so with a sign, a
word for one or neither, and for its whole list or range, even an open-ended one:
`12 U.S.C. §§ 100 through 105`, `42 U.S.C. 1396 et seq.`, `title 42 U.S.C. sec. 1983` and
`section 1983 of title 42 U.S.C.` The option changes no section's status.

A name starts with a capital from A to Z, and has only ASCII letters, periods and spaces. Any other
is a bad command line. It matches whole and letter for letter, but spaces and line breaks in it
don't count. So `U.S.C.` matches `U. S. C.`, and not `USC` or `U.S.C.A.` A name that wasn't given is
read as it is without the option.

A number that has a named code after it is that code's title, and never one of this code's sections.
So `section 101 and 29 C.F.R. part 1910` cites § 101 alone. By the same rule,
`sections 99, 100 and 101 I.R.C.` is read as this code's § 99 and § 100, with no warning.

A name that's anywhere else in its citation raises no flag, but the section is checked by hand:
- A comma, a bracket or a part comes between it and the sign: `42 U.S.C., § 1983`,
  `12 U.S.C. (2018) § 101` or `40 C.F.R. part 60, § 101`.
- It has no title, or an ill-formed one: `I.R.C. § 101` or `17-A M.R.S. § 101`.
- It comes last: `section 101 of title 12, United States Code`, `section 101, I.R.C.` or
  `§ 101 of the I.R.C.`

**With any other words between the name and the sign, the sign is read as this code's,** so
`40 C.F.R. parts 60 and 61, § 101` raises a false flag. NOTES.md has the words that count as parts.

Where the words may cite this code too, the section is checked by hand as well:
- A later citation in the paragraph has no title, as in `12 U.S.C. § 100 and § 101`. That `§ 101`
  isn't part of a list, so it's flagged as the section's own title's too.
- The citation says `of this`, as in `42 U.S.C. § 1983 and 101 of this title`.
- It also gives a name that you didn't, as in `12 V.S.A. § 101 of title 12 U.S.C.` and
  `42 U.S.C. § 1983 and 101 of title 12 V.S.A.` An act's name doesn't count.
- It has two signs, or words for one, that don't each have the name, as in
  `apply 42 U.S.C. § 5 to section 101` and `the effect on § 101 of title 42 U.S.C. § 1983`. Two that
  `through` or `thru` joins raise no such doubt, unless the name comes between them, as in
  `§ 100 through 12 U.S.C. § 105`.

NOTES.md has a few rarer doubts.

**Other words that read as one citation of the other code are passed over, with no warning,** as
`apply 42 U.S.C. § 5 to 101`, `42 U.S.C. § 1983 and 101 of title 7` and
`42 U.S.C. § 5 through section 101` are. So is `Section 101 applies`, straight after a sentence that
ends with `title 42 U.S.C.`

## What's proved, and what's tested

The proofs start from the sections that were read, and end at the findings that the list is written
from. Reading the command line and the files, and putting the findings into words, are only tested.
A proof says nothing of a run that panics. src/rules.stet has the rules on records in full.

Proved of records and status, whatever other codes are named:
- **Records.** A code is accepted exactly when no section appears twice, each repeal names another
  section that's enacted no later, and each revival comes with the repeal of an earlier repealer.
  Which complaints a refused code gets is only tested.
- **Citations in records.** A citation's printed form parses back to the same citation, and nothing
  else parses once its spaces are evened out. Both its numbers pass the program's check for being
  well-formed. That the check matches the words above is only tested.
- **Status.** A section is in force exactly when it's been enacted, its sunset hasn't come, and each
  repeal of it so far, in any title, has been followed by an act that states its revival. So
  repealing a repealer doesn't bring the original back. The order of the files, and of the sections
  in them, never changes a status.
- **Lapsing sections.** The sweep finds just the sections that have lapsed by its last day. That
  this is the day before the chosen date is only tested.
- **Repealed repealers.** An act is said to revive the original exactly when it states that. That
  every such act is shown is only tested.
- **No partial list.** Nothing of a list is written unless every file was read and accepted, and the
  sweep finished. If a file or a record is refused, the exit code isn't 0. Which code it is, is only
  tested.

**It isn't proved that every section that cites a lapsed one is listed.** Reading a citation's
wording is only tested: recognizing its words and names, where it starts and ends, and which titles,
numbers and ranges it gives. The proofs cover what's done with a citation as it was read, so one
that's misread can still be missed or raise a false flag. REVIEWS.md has examples.

Proved of the citations in a section's text, as they were read:
- **Sections to review.** Every paragraph is searched, and each lapsed section that it cites is
  found, other than the section itself and those that it repeals. No section is among the flags
  twice. That each find becomes a flag is checked on every run, as told below. That nothing else is
  flagged, and that a paragraph has the right line number, are only tested.
- **Checking by hand.** Citations are looked for at every place in a paragraph, and it's listed
  unless each one is followed or passed over. That no other paragraph is listed is only tested.
- **Finding signs.** The search for signs finds each one that cites a lapsed section, and nothing
  else. It may skip a sign only in another code's citation, or in a citation that's followed and has
  no number straight before that sign. So `12 § 101` counts wherever it stands apart from the words
  around it, unless it's read as part of another code's citation.
- **Following a citation.** One that's followed cites each of its numbers and ranges. Its titles
  agree, the sections that it names are in the files, and no range runs backward. That every sound
  citation is followed, and the rules on plurals and on a hyphen's two readings, are only tested.
- **Ranges.** A range finds exactly the lapsed sections from one end to the other, all in its own
  title, and a single section finds only itself. This goes by the program's order of sections. That
  it's the order described above is only tested. A range over more than one section isn't followed
  in a title whose order is in doubt, unless both ends are plain digits. Telling which numbers are
  plain, and which put the order in doubt, is only tested.
- **Lists and ranges at every sign.** A list or a range is looked for straight after the number of
  every sign, or of a citation with no sign. If one is found, the citation takes in the list's next
  number or both ends of the range, or else isn't followed. If an open end is found there, it isn't
  followed. Anything later is only tested, such as the end of `§§ 100, 101 et seq.` A number
  straight after a joining word or `title`, as in `100 AND 101`, doesn't count as a new citation.
- **Titles behind a name or a comma.** At each of those same places, a citation with a title like
  that in `12 Del. C. § 101` or `12, § 101` isn't followed. It may be if that number is really a
  section, cited by its own sign or as the end of a range, or if the sign starts a range's second
  end, as in `§ 100 Through § 105`.
- **Other doubts.** A citation isn't followed if it opens with a word such as `subsection`, after
  `between`, or with a title as in `chapter 5 § 101` or `5 section 101`. Nor is one with no title,
  if its paragraph cites another title or code before it, or names another by `of title` after it.
  The remaining doubts are only tested.
- **Other codes.** A sign straight after a title and a name that you gave is never searched, and a
  citation that's read as another code's is never followed. A paragraph whose citations are all
  passed over cites nothing, and is in no doubt. With no name given, no citation is read as another
  code's. These are only tested: that no other part of a named code's citation raises a flag, that
  none of this code's citations is passed over, and that the lists without the option are unchanged.

Checked on every run, since a proof can't follow the board of flags that the workers share: no
section's flag is raised twice, and the board ends up with all that the workers found. If either
check fails, the program panics and writes no list.

Also only tested: the order of the list and of its places, that the sweep succeeds, and that a line
that may hide a record is refused. Whole lists and complaints are compared with a slow model's, on
generated codes that cite in many of the forms above and have slips in their records, and lists
under many orders of the workers too. Most forms are also tried with generated numbers, and at
either end of a long text. The built program's whole list is checked on 60,000 sections, with and
without other codes, and ranges that span all of them are timed against narrow ones.

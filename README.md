# Sunset Sweep Worker

A section of a legal code lapses when its sunset date comes or when it's repealed, and every section
that cites it then needs review. This program finds those sections for a legislative drafter. You
give it a date and the code's titles, as text files, and it prints a review list.

It can't read every way of citing, so see [what it gets wrong](#what-goes-wrong-with-no-warning)
before you rely on a list.

## Running a sweep

Run these commands in this folder. They build the program, and sweep the three sample titles for
what lapses before 2028:

    stet build
    tmp/main --before 2028-01-01 sample/*.txt

The sweep prints this list:

```text
Review list, through 2027-12-31

Lapsing sections: 3
  12 § 90 Farm loans [repealed 2010-01-01]
  12 § 101 Small lender grants [sunset 2027-06-30]
  30 § 1 Deregulation Act [repealed 2015-01-01]

Sections to review: 2
  7 § 10 Exempt income [in force]
    cites 12 § 90 [repealed 2010-01-01] at sample/title-07.txt:5
    cites 12 § 101 [sunset 2027-06-30] at sample/title-07.txt:5, sample/title-07.txt:8
  12 § 102 Reports [in force]
    cites 12 § 101 [sunset 2027-06-30] at sample/title-12.txt:19

Sections with citations to check by hand: 1
  7 § 11 Interest [in force]
    at sample/title-07.txt:12

Sections whose repealer is repealed: 2
  12 § 80 Legal rate of interest [in force]
    repealed 2010-01-01 by 30 § 1, itself repealed 2015-01-01 by 30 § 2, which revives it
  12 § 90 Farm loans [repealed 2010-01-01]
    repealed 2010-01-01 by 30 § 1, itself repealed 2015-01-01 by 30 § 2, which doesn't revive it
```

The brackets give a section's status on the day before the date that you chose. A place such as
`sample/title-07.txt:5` is a file's name, as you gave it, and the first line of a paragraph.

Each of the list's four parts asks something different of you:
1. **Lapsing sections** have ended by that day, however long ago. Check that each one is meant to
   end, and extend or reenact any that isn't.
2. **Sections to review** are *flagged*, because they cite a lapsing section. Go to each place, and
   decide whether to amend the citation, remove it or write out what it incorporated.
3. **Sections with citations to check by hand** have a citation that the program isn't sure of,
   whether or not anything lapses. Read each paragraph, and look for what it cites in the first
   part. If the section is in the second part too, its flags may be wrong or incomplete.
4. **Sections whose repealer is repealed** were repealed by a section that a later act repealed in
   turn. That doesn't bring the original back unless the later act says so. Check that the outcome
   is what was meant, and draft a revival if one is missing.

The exit code is 0 for a list, 1 for a mistake in the titles, 2 for a bad command line or an
unreadable file, and 3 if the list couldn't be written (141 for a closed pipe).

The sweep uses all of the machine's cores. On four, a million sections (1.2 GB) took about 10
seconds and 3.5 GB of memory.

## Writing a title's file

A file starts with its title's number. Each section then has its records, which start at the margin,
and its text:

```text
title: 30

section: 2 Restoration Act
enacted: 2015-01-01
sunset: 2035-01-01
repeals: 30 § 1
revives: 12 § 80
  A section's text is indented, and a blank line ends a paragraph.
```

Every section needs `enacted`, the day that it and its repeals and revivals take effect. `sunset` is
the first day that it's no longer in force. `repeals` and `revives` may be repeated, and name a
section in one of the files given. A section may revive another only if it also repeals an earlier
repealer of that one.

A title number is digits and then any capitals (`12`, `2A`). A section number is digits and letters,
with a period or a hyphen only before a digit (`101`, `101a`, `3.5`, `2000e-2`). Both start with a
digit from 1 to 9.

Files are UTF-8, and lines end with LF or CR LF. So that a record isn't taken for text, a line is
refused if text follows a carriage return in it, or if it's indented and starts like a sunset, a
repeal or a revival: that record's word in any case, a colon and a digit.

## Citations that are followed

To *follow* a citation is to flag its section for each lapsing section that it names. These are
followed, however their parts are spaced or wrapped:
- **One section.** `12 § 101`, `12 § 101(a)`, `section 101 of title 12`, `12 U.S.C. § 101` and
  `12 U.S.C. 101` all cite the same section. `§ 101` cites one in the section's own title, and so
  does `section 101 of this title`, with any word after `this`.
- **Lists.** Each number is cited, as in `section 100(a), 101, or 105`, and a list may hold ranges.
  A number that's the next citation's title ends the list, as in `§ 100 and 7 § 101`.
- **Ranges.** `§§ 100 through 105`, `§ 100–105` and `12 § 100 to 12 § 105` cite both ends and every
  section of that title between them. That takes in 101a and 104.5, but not 105a. After a plural,
  `100-105` is a range or one section, whichever the files allow. `inclusive` is skipped, and
  `through, and including,` is read as `through`, with or without the commas.

A *sign* is `§` or `§§`. The words `section`, `sections`, `sec.` and `secs.` work as one in any
case, and so do `s.` and `ss.` in lower case. A title before the sign, or `of title 12` after the
last number, covers a whole list or range.

### The order of sections

Titles and sections are in order of their leading digits, as a number, and then of what follows. A
section's number is compared part by part, split at its periods and hyphens, and capitals come
before small letters. So the order is 99, 100, 100-1, 100.1, 100.2, 100.10, 100A, 100a, 101, 1010,
and title 2A comes between 2 and 3.

A leading zero counts as a digit, and fewer digits come first, so the order is 3.9, 3.01, 3.20,
3.015. Letters go as in a dictionary: 77a, 77aa, 77b. Codes differ on such numbers, so a title's
order is *in doubt* if it has a number with a zero straight after a period, or two letters in a row.

## Citations that are checked by hand

A citation is followed whole or not at all. It isn't followed in any of these cases, and its section
is listed to be checked by hand:
- It names a section that isn't in the files given, as `in 2020 § 101` and `§ 101-105` may. That
  includes any section of a title that you left out.
- It has any other `of` after it, as `section 101 of the Banking Act` does.
- It's a range that is open-ended (`§ 101 et seq.`), runs backward or follows `between`.
- It has no sign, and isn't one of the forms above, as with `subsection 101(a)`, `title 12` alone,
  `12 USC 101` and `12 Del. C. 101`.
- It has no title and no `of this`, and its paragraph cites another title before it, or names one by
  `of title` after it. In title 7, that's so of the § 101 in `12 § 100 and § 101` and in
  `§ 101 or § 100 of title 12`.
- Its title may be misread, as in `12 Del. C. § 101`, `§ 12 AND § 101`, `chapter 5 § 101` and
  `5 section 101`, and in `12, § 101` if title 12 is in the files.
- It goes on, after any comma, with `and`, `or`, `nor`, `as well as` or a range's word, then up to
  three more words, and then a number that belongs to no citation. That's so of
  `section 100 or, if applicable, 105`, and of `section 100 and within 30 days` too.
- It's a range in a title whose order is in doubt, such as `§§ 3.01 through 3.20` or `§§ 77a–77aa`,
  unless both ends are plain digits.
- It's a plural that names just one section, or has two readings, as `§§ 10-15` does if there are a
  § 10, a § 15 and a § 10-15.
- It comes straight after a title and a comma, as the second does in
  `section 100 of title 12, section 101 of title 7`.
- Its titles disagree, as in `12 § 101 of title 7` and `12 § 100 to 7 § 105`.
- Its title is given only in the middle of a list, as in `section 100 of title 12 and 101` and
  `§ 101 of this title, 30 days`. The same goes for a range, as in `§ 100 through 12 § 105` and
  `section 100 of title 12 through 105`, unless that title is the section's own.

A single `§` in such a citation still raises a flag for the number straight after it, in the title
before it or else the section's own, so check that section's flags too. NOTES.md has the exact words
that count, and a few rarer doubts.

## Citations of other codes

`12 U.S.C. § 101` is read as this code's 12 § 101, unless you name U.S.C. as another code. Give
`--other-code NAME` once for each:

    tmp/main --before 2028-01-01 --other-code U.S.C. --other-code "Fed. Reg." sample/*.txt

A citation that gives such a name straight after its title is *passed over*. It raises no flag and
needs no checking by hand, whether or not its numbers are in the files. That's so with a sign, a
word for one or neither, and for its whole list or range, even an open-ended one:
`12 U.S.C. §§ 100 through 105`, `42 U.S.C. 1396 et seq.`, `title 42 U.S.C. sec. 1983` and
`section 1983 of title 42 U.S.C.` The option changes no section's status.

A name starts with a capital from A to Z, and has only ASCII letters, periods and spaces. Any other
is a bad command line. It matches whole and letter for letter, but spaces and line breaks in it
don't count. So `U.S.C.` matches `U. S. C.`, and not `USC` or `U.S.C.A.` A name that wasn't given is
read as it is without the option.

A number that has a named code after it is that code's title, and never one of this code's sections.
So `section 101 and 29 C.F.R. part 1910` cites § 101 alone.

If the name is anywhere else in its citation, no flag is raised, but the section is checked by hand:
- The name has no title, or an ill-formed one, as in `I.R.C. § 101` and `17-A M.R.S. § 101`.
- The name comes last, as in `section 101 of title 12, United States Code`, `section 101, I.R.C.`
  and `§ 101 of the I.R.C.`
- A comma, a bracket or a part comes between the name and the sign, as in `42 U.S.C., § 1983`,
  `12 U.S.C. (2018) § 101` and `40 C.F.R. part 60, § 101`.

The section is also checked by hand where the words may cite this code too:
- A later citation in the paragraph has no title, as in `12 U.S.C. § 100 and § 101`. That `§ 101`
  isn't part of a list, so it's flagged as the section's own title's too.
- The citation says `of this`, as in `42 U.S.C. § 1983 and 101 of this title`.
- It also gives a name that you didn't, as in `12 V.S.A. § 101 of title 12 U.S.C.` and
  `42 U.S.C. § 1983 and 101 of title 12 V.S.A.` An act's name doesn't count, so
  `12 U.S.C. § 101 of the Banking Act` is passed over.
- It has two signs, or words for one, that don't each have the name, as in
  `apply 42 U.S.C. § 5 to section 101` and `the effect on § 101 of title 42 U.S.C. § 1983`. Two that
  `through` or `thru` joins raise no such doubt, unless the name comes between them, as in
  `§ 100 through 12 U.S.C. § 105`.

NOTES.md has the words that count as parts, and a few rarer doubts.

## What goes wrong with no warning

**Any way of citing that isn't given above may be missed or misread, and the list won't say so.**
These are the known cases. None of them is listed to be checked by hand, so long as the sections
that it's read as are in the files. Search your titles for any that your code uses.

No citation is seen at all in `the preceding section`, `this chapter`, `subdivision 105(a)`,
`section(s) 105` or `Section No. 101`. Nor is one seen if the word `section` is hyphenated over two
lines, or has a zero-width space after it.

Part of each of these citations is lost:

| The text | What's lost |
|-|-|
| `§ 100 (et seq.)` or `§ 100 et.seq.` | the sections after § 100 |
| `§ 100 (or 105)` | § 105, which is in brackets |
| `sections 100 to 102, both inclusive, and 105` | § 105, which other words lead to |
| `section 100 plus 105` or `section 100; and also 105` | § 105, likewise |
| `section 100 or, as the case may be, 105` | § 105, which is more than three words on |
| `§§ 99, 100a-c` | § 100b and § 100c |
| `subsection (a) of section 100 through subsection (b) of section 105` | all between the two ends |
| `section 100 through the end of section 105` | all between the two ends |

Each of these is misread, so it can raise a false flag, and what it really cites may be missed:

| The text | How it's read |
|-|-|
| `§ 101, 30 days`, or any number after a citation and a comma | § 101 and § 30 |
| `comply with this section 30 days after` | § 30 |
| `§ 101-a` | § 101, and not § 101a |
| `12 V.S.A. chapter 6, section 101` or `12 V.S.A. at § 101` | § 101 of the section's own title |
| `Title XII, § 101` or `17-A § 101` | § 101 of the section's own title |
| `paragraph 5 § 101` | § 101 of title 5 |
| `a reference in section 100 to section 105 of title 12` | title 12's § 100 through § 105 |
| `SECTIONS 5, 10, AND 12 EXCEPT § 100` | § 5, § 10 and title 12's § 100 |
| `§ 10-15`, with a non-breaking hyphen or a line break after the hyphen | § 10 through § 15 |
| `12 C.F.R. § 101`, if you didn't name C.F.R. | this code's 12 § 101 |

When other codes are named, a citation can still be given to the wrong code:
- A sign is read as this code's if any words but a part or brackets come between it and the name, so
  `40 C.F.R. parts 60 and 61, § 101` raises a false flag.
- The number before a name is read as its title, so `sections 99, 100 and 101 I.R.C.` raises false
  flags for this code's § 99 and § 100.
- Words that read as one citation of the other code are all passed over. So this code's § 101 is
  missed in `apply 42 U.S.C. § 5 to 101`, `42 U.S.C. § 1983 and 101 of title 7` and
  `42 U.S.C. § 5 through section 101`. It's missed in `Section 101 applies` too, straight after a
  sentence that ends with `title 42 U.S.C.`

A record can be lost as well. A section that it would have ended then isn't listed, and nor are
those that cite it. An indented `Sunset: June 30, 2027` or `repeals: § 101` is taken for text. So is
an indented `Sunset:` whose date is on the next line, a record after a form feed or a Unicode line
separator in a line of text, and any other near-record that isn't refused.

## What's proved, and what's tested

What's proved holds for every input, and what's tested has been tried on examples. `stet prove`
checks the proofs, and `stet test --scripts` runs the tests.

The proofs start from the sections that were read, and end at the findings that the list is written
from. Reading the command line and the files, and putting the findings into words, are only tested.
A proof says nothing of a run that panics. src/rules.stet has the rules on records in full.

These are proved of records and status, whatever other codes are named:
- **Records.** A code is accepted exactly when no section appears twice, each repeal names another
  section that's enacted no later, and each revival comes with the repeal of an earlier repealer.
  Which complaints a refused code gets is only tested.
- **Citations in records.** A citation's printed form parses back to the same citation, and nothing
  else parses once its spaces are evened out. Both its numbers pass the program's check for being
  well-formed. That the check matches the words above is only tested.
- **Status.** A section is in force exactly when it's been enacted, its sunset hasn't come, and each
  repeal of it so far, in any title, has been followed by an act that states its revival. So
  repealing a repealer doesn't bring the original back. The order of the files, and of the sections
  in them, never changes a status.
- **Lapsing sections.** The sweep finds just the sections that have lapsed by its last day. That
  this is the day before the chosen date is only tested.
- **Repealed repealers.** An act is said to revive the original exactly when it states that. That
  every such act is shown is only tested.
- **No partial list.** Nothing of a list is written unless every file was read and accepted, and the
  sweep finished. If a file or a record is refused, the exit code isn't 0. Which code it is, is only
  tested.

**It isn't proved that every section that cites a lapsed one is listed.** Reading a citation's
wording is only tested: recognizing its words and names, where it starts and ends, and which titles,
numbers and ranges it gives. The proofs cover what's done with a citation as it was read, so one
that's misread can still be missed or raise a false flag, as those above do.

These are proved of the citations in a section's text, as they were read:
- **Sections to review.** Every paragraph is searched, and each lapsed section that it cites is
  found, other than the section itself and those that it repeals. No section is among the flags
  twice. That each find becomes a flag is checked on every run, as told below. That nothing else is
  flagged, and that a paragraph has the right line number, are only tested.
- **Checking by hand.** Citations are looked for at every place in a paragraph, and it's listed
  unless each one is followed or passed over. That no other paragraph is listed is only tested.
- **Finding signs.** The search for signs finds each one that cites a lapsed section, and nothing
  else. It may skip a sign only in another code's citation, or in a citation that's followed and has
  no number straight before that sign. So `12 § 101` counts wherever it stands apart from the words
  around it, unless it's read as part of another code's citation.
- **Following a citation.** One that's followed cites each of its numbers and ranges. Its titles
  agree, the sections that it names are in the files, and no range runs backward. That every sound
  citation is followed, and the rules on plurals and on a hyphen's two readings, are only tested.
- **Ranges.** A range finds exactly the lapsed sections from one end to the other, all in its own
  title, and a single section finds only itself. This goes by the program's order of sections. That
  it's the order described above is only tested. A range over more than one section isn't followed
  in a title whose order is in doubt, unless both ends are plain digits. Telling which numbers are
  plain, and which put the order in doubt, is only tested.
- **Lists and ranges at every sign.** A list or a range is looked for straight after the number of
  every sign, or of a citation with no sign. If one is found, the citation takes in the list's next
  number or both ends of the range, or else isn't followed. If an open end is found there, it isn't
  followed. Anything later is only tested, such as the end of `§§ 100, 101 et seq.` A number
  straight after a joining word or `title`, as in `100 AND 101`, doesn't count as a new citation.
- **Titles behind a name or a comma.** At each of those same places, a citation with a title like
  that in `12 Del. C. § 101` or `12, § 101` isn't followed. It may be if that number is really a
  section, cited by its own sign or as the end of a range, or if the sign starts a range's second
  end, as in `§ 100 Through § 105`.
- **Other doubts.** A citation isn't followed if it opens with a word such as `subsection`, after
  `between`, or with a title as in `chapter 5 § 101` or `5 section 101`. Nor is one with no title,
  if its paragraph cites another title or code before it, or names another by `of title` after it.
  The remaining doubts are only tested.
- **Other codes.** A sign straight after a title and a name that you gave is never searched, and a
  citation that's read as another code's is never followed. A paragraph whose citations are all
  passed over cites nothing, and is in no doubt. With no name given, no citation is read as another
  code's. These are only tested: that no other part of a named code's citation raises a flag, that
  none of this code's citations is passed over, and that the lists without the option are unchanged.

A proof can't follow the board of flags that the workers share, so two rules are checked on every
run instead. No section's flag is raised twice, and the board ends up with all that the workers
found. If either check fails, the program panics and writes no list.

It's also only tested that the list and its places are in order, that the sweep succeeds, and that a
line that may hide a record is refused. The tests go beyond single examples in these ways:
- Whole lists and complaints are compared with a slow model's, on generated codes that cite in many
  of the forms above and have slips in their records. Lists are compared under many orders of the
  workers too.
- Most ways of citing are tried with generated numbers, and at either end of a long text.
- The built program's whole list is checked on 60,000 sections, with and without other codes, and
  ranges that span all of them are timed against narrow ones.

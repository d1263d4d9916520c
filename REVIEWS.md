# Reviews

## 2027-01-07, of 2e8ffa4

Tried on the built program:
- About 200 wordings of citations, with and without `--other-code`.
- 99,000 generated paragraphs that mix README.md's forms with other codes' citations. None lost a
  flag, or gained one, without being listed to check by hand.
- Dates at the cutoff, two repealers and a revival, and bad dates and names on the command line.
- Files that were cut short, empty, doubled, linked or piped, or had CR LF or a byte-order mark.
- Paragraphs that repeat a citation, or part of one, 50,000 times (0.2 s at most), an act with
  50,000 repeals (0.4 s), and a million lapsed sections with different numbers (13 s).

### Bugs

Each input is one file, run with `--before 2028-01-01`.

**1. A range misses a section whose number has a zero after the period, with no warning.**

```text
title: 7
section: 3.01
enacted: 2000-01-01
section: 3.015
enacted: 2000-01-01
sunset: 2027-06-30
section: 3.20
enacted: 2000-01-01
section: 9
enacted: 2000-01-01
  Sections 3.01 through 3.20 apply.
```

- Right: § 9 is flagged for § 3.015. README.md orders each part by its digits "as a number", and 15
  is between 1 and 20. Read as a decimal, 3.015 is inside the range too. See rules 1 and 8 in
  NOTES.md.
- Seen: § 3.015 is listed as lapsing, but § 9 is neither flagged nor listed to check by hand.
- Likewise, where those sections exist, `§§ 3.1 through 3.9` misses § 3.05. `Sections 3.015 through
  3.20` is checked by hand, while the backward `Sections 3.20 through 3.015` is followed.

**2. A named code's citation raises a false flag when it has a part or a chapter after the name.**
Add `--other-code C.F.R.`

```text
title: 7
section: 29
enacted: 2000-01-01
sunset: 2020-01-01
section: 101
enacted: 2000-01-01
section: 200
enacted: 2000-01-01
  An employer shall comply with section 101 and 29 C.F.R. part 1910.
section: 201
enacted: 2000-01-01
  An employer shall comply with section 101 and 40 C.F.R. part 60.
section: 202
enacted: 2000-01-01
  An employer shall comply with 40 C.F.R. part 60, § 29.
```

- Right: no flags, and neither § 200 nor § 201 is checked by hand. Each of these citations gives the
  name straight after its title, so README.md says that it's passed over, "with a sign, a word for
  one or neither". See rule 10 in NOTES.md.
- Seen: § 200 and § 202 are flagged with "cites 7 § 29", and neither is listed to check by hand.
  § 201 is listed to check by hand, and it isn't flagged if § 101 lapses.
- Likewise, with U.S.C. named, `the application of section 10 to 42 U.S.C. chapter 7` is flagged for
  every lapsed section from § 10 to § 42, and `12 U.S.C. (2018) § 101` for this title's § 101.

### Gaps for the owner to decide

README.md or NOTES.md allows each of these, or a test expects it. I saw each one, and each could
hurt a user. The worst come first.

A section that cites a lapsed one is in neither list:
- **A list stops at a word that isn't known.** `Sections 100 to 102, inclusive, and 105` is followed
  as far as 102, and § 105 is lost. That's a common way to draft, and README.md says that a citation
  is followed whole or not at all. Only its "any other way of citing" allows for this. The same goes
  for `section 100 or, if applicable, 105`.
- **A range is read as single sections** in `§ 100, inclusive, through § 105`,
  `section 100 through, and including, section 105`, `§ 100 (et seq.)` and `§ 100 et.seq.`
- **Naming another code takes this code's citations off the list to check by hand.** Each of these
  is listed without the option, and passed over with it, even where it says "of this title":
  - `This is subject to title 42 U.S.C. Section 101 of this title applies.`
  - `42 U.S.C. § 1983 and 101 of this title`
  - `the application of 42 U.S.C. § 5 to section 101`
  - `the effect on § 101 of title 42 U.S.C. § 1983`, though it's still flagged without "title"
- **No citation is seen** in `subdivision 105(a)`, `section(s) 105`, `Section No. 101`,
  `the preceding section`, a "sec-tion" that's hyphenated over two lines, or a `section 101` that
  has a zero-width space beside its space.
- **The wrong title is read.** In title 7, `12 V.S.A. chapter 6, section 101` and `Title XII, § 101`
  cite 7 § 101, and `paragraph 12 § 101` cites 12 § 101.

A section that has lapsed isn't listed, and nor is anything that cites it:
- **A near-record is taken for text,** as an indented `Sunset: June 30, 2027` is, and an indented
  `sunset: 2020-01-01` behind a zero-width space.

A false flag is raised:
- `section 101 of title 12, United States Code` flags 12 § 101 even when that code is named, which
  is an open question in NOTES.md.
- `§ 101, et seq., of title 12 U.S.C.` flags this title's § 101 when U.S.C. is named, though it's
  checked by hand too.
- `§ 101, 29 days` flags § 29.

## 2027-01-07, a second review, of 48ff640

The code is the same, so the two bugs above are still open. Nothing above is repeated here.

Tried on the built program:
- About 200 more wordings, and 6,750 pairs of sound citations with punctuation or prose between.
- 300,000 paragraphs of jumbled citation parts and odd Unicode. None panicked. A second run, the
  order of the names and a name that isn't in the text changed no answer.
- 400 random codes with repeals and revivals, in shuffled files. The lapsing sections and the
  repealed repealers all matched a model of my own.
- Latin-1 and UTF-16 files, a folder, odd file names, odd dates in records, and a full disk.
- 50,000 files (0.6 s), one file of 2.3 GB (17 s), 625 names (1.2 s), a chain of 100,000 repealers
  and an act with 100,000 revivals (0.5 s each). The slowest for its size was 1,000 overlapping
  ranges in one paragraph, each over about 100,000 lapsed sections (11 s).

### Bugs

Each input is one file, run with `--before 2028-01-01`. None is likely to come up often.

**1. A citation that gives this code's name is passed over, if another code's title with the same
number follows it.** Add `--other-code U.S.C.`

```text
title: 12
section: 100
enacted: 2000-01-01
sunset: 2027-06-30
section: 200
enacted: 2000-01-01
  A reference in 12 V.S.A. § 100 to section 1813 of title 12 U.S.C. includes its amendments.
section: 201
enacted: 2000-01-01
  The board shall report the effect on 12 V.S.A. § 100 of 12 U.S.C. chapter 16.
```

- Right: § 200 and § 201 are flagged for § 100, or at least listed to check by hand. V.S.A. wasn't
  named, and README.md says that such a name "is read as it is without the option", and that a range
  is checked by hand if its first end may be this code's. See rules 1 and 9 in NOTES.md.
- Seen: § 100 is listed as lapsing, but § 200 and § 201 are in neither list. Without the option,
  both are in both.
- It's checked by hand if the titles differ (`... to section 1983 of title 42 U.S.C.`), and with the
  ends swapped (`12 U.S.C. § 24 to 12 V.S.A. § 100`).

**2. A range that's written with a horizontal bar (U+2015) is read as its first section alone.**

```text
title: 7
section: 100
enacted: 2000-01-01
section: 101
enacted: 2000-01-01
sunset: 2027-06-30
section: 105
enacted: 2000-01-01
section: 200
enacted: 2000-01-01
  The rules in § 100―105 apply.
```

- Right: § 200 is flagged for § 101, as it is with an em dash, which looks the same. NOTES.md says
  that "any dash" joins a range.
- Seen: § 200 is in neither list. The same goes for U+FF0D and U+FE63, and for `§§ 99, 100―105`.

**3. The mistake that's reported isn't always a file's first.** The file is still refused.

```text
title: 7
section: 1
section: 2
enacted: 2000-13-01
```

- Right: line 2, whose section has no `enacted`. NOTES.md says "The first mistake in each file is
  reported".
- Seen: only line 4, "expected a date". A sunset before its enactment is likewise passed over for a
  later bad date.

### Gaps for the owner to decide

README.md or NOTES.md allows each of these, and I saw each one. The text is in title 7, and none of
these sections is listed to check by hand. The worst come first.

A section that cites a lapsed one is in neither list:
- **Doubled letters sort before "b".** `Sections 77a through 77aa` misses § 77b to § 77z. A code
  that's numbered as the federal one is has 77aa after 77z, and README.md doesn't say where it goes.
- **"To" or a dash in prose makes a range.** `A reference in section 100 to section 105 of title 12`
  loses 7 § 100, and flags title 12's § 100 to § 105. With `of title 42 U.S.C.` named, it's all
  passed over.
- **A range between subsections is read as its two ends,** in `subsection (a) of section 100 through
  subsection (b) of section 105`. So is `section 100 of this Banking Act through section 105`.
- **A number in brackets, or a shortened one, is lost:** § 105 in `§ 100 (or 105)`, § 100b in
  `§§ 99, 100a-c`, and § 3.3 in `§§ 3.1, 3.2-.5`.
- **A number that isn't well-formed is read as one that is.** `§ 101-a` cites § 101 and not § 101a,
  `17-A § 101` cites 7 § 101, and `2.5 § 101` cites 5 § 101.
- **Any word in capitals is taken for a code's initials.** `SECTIONS 3, 5, AND 12 EXCEPT § 100`
  loses 7 § 12 and 7 § 100, and cites 12 § 100.
- **The title is dropped** from `12 V.S.A. at § 101`, and from `12 Â§ 101`, which is what a sign
  becomes when a file is converted to UTF-8 twice. Both cite 7 § 101.

A false flag is raised:
- **A named code that has no title, or one like 17-A, is still read as this code.** `I.R.C. § 101`
  and `17-A M.R.S. § 101` flag 7 § 101 when I.R.C. and M.R.S. are named. Rule 10 says that a named
  code never raises a flag, but README.md promises that only for a name straight after a title.
- **A number that's wrapped at its hyphen is read as a range.** If there are a § 1, a § 1-5 and a
  § 5, then `§ 1-5` cites one section. With a line break after the hyphen, or a non-breaking hyphen,
  it cites all from § 1 to § 5.
- **Ordinary prose is followed.** `comply with this section 30 days after` flags § 30, and
  `by 5 P.M. 10 days before` flags 5 § 10.

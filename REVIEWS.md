# Reviews

## 2027-01-07, of 2e8ffa4

Tried on the built program:
- About 200 wordings of citations, with and without `--other-code`.
- 99,000 generated paragraphs that mix README.md's forms with other codes' citations. None lost a
  flag, or gained one, without being listed to check by hand.
- Dates at the cutoff, two repealers and a revival, and bad dates and names on the command line.
- Files that were cut short, empty, doubled, linked or piped, or had CR LF or a byte-order mark.
- Paragraphs that repeat a citation, or part of one, 50,000 times (0.2 s at most), an act with
  50,000 repeals (0.4 s), and a million lapsed sections with different numbers (13 s).

### Bugs

Each input is one file, run with `--before 2028-01-01`.

**1. A range misses a section whose number has a zero after the period, with no warning.**

```text
title: 7
section: 3.01
enacted: 2000-01-01
section: 3.015
enacted: 2000-01-01
sunset: 2027-06-30
section: 3.20
enacted: 2000-01-01
section: 9
enacted: 2000-01-01
  Sections 3.01 through 3.20 apply.
```

- Right: § 9 is flagged for § 3.015. README.md orders each part by its digits "as a number", and 15
  is between 1 and 20. Read as a decimal, 3.015 is inside the range too. See rules 1 and 8 in
  NOTES.md.
- Seen: § 3.015 is listed as lapsing, but § 9 is neither flagged nor listed to check by hand.
- Likewise, where those sections exist, `§§ 3.1 through 3.9` misses § 3.05. `Sections 3.015 through
  3.20` is checked by hand, while the backward `Sections 3.20 through 3.015` is followed.

**2. A named code's citation raises a false flag when it has a part or a chapter after the name.**
Add `--other-code C.F.R.`

```text
title: 7
section: 29
enacted: 2000-01-01
sunset: 2020-01-01
section: 101
enacted: 2000-01-01
section: 200
enacted: 2000-01-01
  An employer shall comply with section 101 and 29 C.F.R. part 1910.
section: 201
enacted: 2000-01-01
  An employer shall comply with section 101 and 40 C.F.R. part 60.
section: 202
enacted: 2000-01-01
  An employer shall comply with 40 C.F.R. part 60, § 29.
```

- Right: no flags, and neither § 200 nor § 201 is checked by hand. Each of these citations gives the
  name straight after its title, so README.md says that it's passed over, "with a sign, a word for
  one or neither". See rule 10 in NOTES.md.
- Seen: § 200 and § 202 are flagged with "cites 7 § 29", and neither is listed to check by hand.
  § 201 is listed to check by hand, and it isn't flagged if § 101 lapses.
- Likewise, with U.S.C. named, `the application of section 10 to 42 U.S.C. chapter 7` is flagged for
  every lapsed section from § 10 to § 42, and `12 U.S.C. (2018) § 101` for this title's § 101.

### Gaps for the owner to decide

README.md or NOTES.md allows each of these, or a test expects it. I saw each one, and each could
hurt a user. The worst come first.

A section that cites a lapsed one is in neither list:
- **A list stops at a word that isn't known.** `Sections 100 to 102, inclusive, and 105` is followed
  as far as 102, and § 105 is lost. That's a common way to draft, and README.md says that a citation
  is followed whole or not at all. Only its "any other way of citing" allows for this. The same goes
  for `section 100 or, if applicable, 105`.
- **A range is read as single sections** in `§ 100, inclusive, through § 105`,
  `section 100 through, and including, section 105`, `§ 100 (et seq.)` and `§ 100 et.seq.`
- **Naming another code takes this code's citations off the list to check by hand.** Each of these
  is listed without the option, and passed over with it, even where it says "of this title":
  - `This is subject to title 42 U.S.C. Section 101 of this title applies.`
  - `42 U.S.C. § 1983 and 101 of this title`
  - `the application of 42 U.S.C. § 5 to section 101`
  - `the effect on § 101 of title 42 U.S.C. § 1983`, though it's still flagged without "title"
- **No citation is seen** in `subdivision 105(a)`, `section(s) 105`, `Section No. 101`,
  `the preceding section`, a "sec-tion" that's hyphenated over two lines, or a `section 101` that
  has a zero-width space beside its space.
- **The wrong title is read.** In title 7, `12 V.S.A. chapter 6, section 101` and `Title XII, § 101`
  cite 7 § 101, and `paragraph 12 § 101` cites 12 § 101.

A section that has lapsed isn't listed, and nor is anything that cites it:
- **A near-record is taken for text,** as an indented `Sunset: June 30, 2027` is, and an indented
  `sunset: 2020-01-01` behind a zero-width space.

A false flag is raised:
- `section 101 of title 12, United States Code` flags 12 § 101 even when that code is named, which
  is an open question in NOTES.md.
- `§ 101, et seq., of title 12 U.S.C.` flags this title's § 101 when U.S.C. is named, though it's
  checked by hand too.
- `§ 101, 29 days` flags § 29.

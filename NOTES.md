# Notes

## Open questions
- **Do sections that cite a repealed section need review?** The spec says that everything citing a
  lapsed section does, so a section lapses by repeal as well as by sunset. The list says which.
- **How far back does a sweep look?** All the way. A section that ended years ago is still listed,
  and so are the sections that still cite it. Today's date plays no part.
- **Which ways of citing count?** The spec gives none, so README.md lists them. Any others are
  read by those same rules: a number just before § is taken for a title, even in "in 2020 § 101", a
  code's name of several words ("12 Del. C. § 101") hides its title, and one § cites one section, so
  "§ 101-105" isn't a range and "§ 101 and 102" leaves out 102. None of these is listed to check by
  hand, so rule 1 doesn't hold for a code that cites in these ways.
- **Can a repeal be called off before it takes effect?** Not here. A repeal takes effect on its
  repealer's enactment date, and a repeal that's dated before its target's enactment is refused.
- **What if two sections repealed it, and the later act repeals only one?** If that act states the
  revival, the section is revived: the latest word of the legislature wins.

## Rules that must always hold
1. Every section that incorporates a lapsing section is on the review list.
2. A section is flagged once, however many workers find it.
3. Repealing a repealer leaves the original repealed, unless the later act states that it's revived.
4. A section's status on a date depends only on its enactment, sunset and repeal records, and never
   on which worker read it first.
5. A citation parses only when its title and section numbers are well-formed, and its printed form
   parses back to the same citation.
6. If a title can't be read, or its records don't make sense, I'm told, and get no partial list.

## Other rules
- Only a direct citation raises a flag. Citing a flagged section doesn't.
- A section is flagged whatever its own status, which the list shows.
- A section isn't flagged for citing itself, or a section that it repeals.
- Only a section's text is scanned, and not its heading. A citation can't span two paragraphs, and a
  record ends a paragraph as a blank line does.
- A citation in words is "section", "sections", "sec", "secs", "title", "titles" or "tit", in any
  case and with or without a period, and then a space and a number.
- The letters in a number are compared exactly, so § 45a and § 45A are different sections.
- A repeal or a revival happens once. It stands if the act that made it expires or is repealed, and
  reviving a repealer doesn't repeal anything again.
- A repeal wins over a revival on the same day, and no revival outlasts a sunset.
- A section that's both expired and repealed is shown as whichever came first, or by its sunset on a
  tie.
- A title may be spread over several files. The list is in the code's order, whatever the files' is.
- These are mistakes in the titles: a section that appears twice or repeals itself, a sunset before
  the enactment, and an indented line that would otherwise be a valid record.
- The first mistake in each file is reported. Once the files are sound, duplicates are, and then
  every repeal and revival that doesn't fit.
- If one file is unreadable and another has a mistake, the exit code is 2, whichever comes first.

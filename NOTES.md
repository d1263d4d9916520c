# Notes

## Open questions
- **Should more near-records be refused?** These are outside rule 7, so they're text, and the record
  is lost with no warning: an indented "Sunset: June 30, 2027" or "repeals: § 101", an indented
  "Sunset:" whose date is on the next line, and a record after a form feed or a Unicode line
  separator in a line of text.

## Rules that must always hold
1. Every section that incorporates a lapsing section is flagged or listed to check by hand, wherever
   in its text the citation stands. This covers the ways of citing that README.md gives.
2. A section is flagged once, however many workers find it.
3. Repealing a repealer leaves the original repealed, unless the later act states that it's revived.
4. A section's status on a date depends only on its enactment, sunset and repeal records, and never
   on which worker read it first.
5. A citation parses only when its title and section numbers are well-formed, and its printed form
   parses back to the same citation.
6. If a title can't be read, or its records don't make sense, I'm told, and get no partial list.
7. A sunset, repeal or revival is never taken for text when it's on an indented line that starts
   with "sunset", "repeals" or "revives", in any case, then a colon and a digit, however they're
   spaced, or when it follows a carriage return in its line.

## Other rules
- A sweep looks back without limit. A section that ended years ago is still listed, and so are the
  sections that still cite it. Today's date plays no part.
- A repeal is a lapse, just as a sunset is. The list says which it was.
- Only a direct citation raises a flag. Citing a flagged section doesn't.
- A section is flagged whatever its own status, which the list shows.
- A section isn't flagged for citing itself, or a section that it repeals.
- Only a section's text is scanned, and not its heading. A citation can't span two paragraphs, and a
  record ends a paragraph as a blank line does.
- A citation in words is "section", "sections", "subsection", "subsections", "sec", "secs", "title",
  "titles" or "tit", in any case, and then a period or a space or both, and a number. So is "s." or
  "ss." and a number, in lower case and as a word of its own, which it isn't in "lender's." or
  "u.s."
- A number, then capitalized words, then a number is a citation with no sign if the last of those
  words ends in a period, as in "12 Del. Code Ann. 101", and even in "10 Business Days. 30".
- Citations that each have their own sign, as in "§ 101, § 102", are followed and aren't a list. Any
  other number after a citation and a comma, "and" or "or" makes a list, even in "§ 101, 30 days".
- A citation straight after the word "between" starts a range. "Through", "thru", "to", "up to",
  "through and including", "to and including", "up to and including" and any dash join one. All of
  these may be in any case.
- A title is doubtful if it's the number of the section just cited, or if words with capitals, other
  than one set of initials, stand between it and the sign. "See" isn't such a word.
- A title is doubtful straight after the word "chapter", "subchapter", "part", "article", "ch." or
  "art.", in any case.
- A title is doubtful when the number of a title in the files, and then a comma, stand straight
  before the sign, unless that number is the section just cited. A title with no sections counts.
- A citation of a section that isn't in the files is checked by hand, even if its title wasn't
  given.
- A citation of another body of law isn't told apart, even if that raises a false flag.
  "12 C.F.R. § 101" is read as 12 § 101, and "§ 101 of the Banking Act" as the section's own
  title's.
- The letters in a number are compared exactly, so § 45a and § 45A are different sections.
- A repeal takes effect on its repealer's enactment, and can't be called off. One that's dated
  before its target's enactment is refused.
- A stated revival wins, even though a second, earlier repealer still stands.
- A repeal or a revival happens once. It stands if the act that made it expires or is repealed, and
  reviving a repealer doesn't repeal anything again.
- A repeal wins over a revival on the same day, and no revival outlasts a sunset.
- A section that's both expired and repealed is shown as whichever came first, or by its sunset on a
  tie.
- A title may be spread over several files. The list is in the code's order, whatever the files' is.
- These are mistakes in the titles: a section that appears twice or repeals itself, a sunset before
  the enactment, an indented line that would otherwise be a valid record or that starts as rule 7
  says, and any line in which text follows a carriage return. Spaces after one aren't text.
- The first mistake in each file is reported. Once the files are sound, duplicates are, and then
  every repeal and revival that doesn't fit.
- If one file is unreadable and another has a mistake, the exit code is 2, whichever comes first.

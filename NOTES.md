# Notes

## Rules that must always hold
1. Every section that incorporates a lapsing section is flagged or listed to check by hand, wherever
   in its text the citation stands. This covers the ways of citing that README.md gives.
2. A section is flagged once, with the same places, however many workers find it.
3. Repealing a repealer leaves the original repealed, unless the later act states that it's revived.
4. A section's status on a date depends only on its enactment, sunset and repeal records, and never
   on which worker read it first.
5. A citation parses only when its title and section numbers are well-formed, and its printed form
   parses back to the same citation.
6. If a title can't be read, or its records don't make sense, I'm told, and get no partial list.
7. A sunset, repeal or revival is never taken for text when it's on an indented line that starts
   with "sunset", "repeals" or "revives", in any case, then a colon and a digit, however they're
   spaced, or when it follows a carriage return in its line.
8. A range that's followed raises exactly the flags that citing each section in it would.
9. A section leaves the list to check by hand only when every citation that put it there is
   followed, or is of another code that I've named. A citation is followed whole or not at all.
10. A citation of a code that I've named never raises a flag.
11. `--other-code` changes no section's status, and without it no citation is another code's.
12. Naming another code never hides a citation that says "of this" or gives a name that I didn't.

## Other rules
- A sweep looks back without limit. A section that ended years ago is still listed, and so are the
  sections that still cite it. Today's date plays no part.
- A repeal is a lapse, just as a sunset is. The list says which it was.
- Only a direct citation raises a flag. Citing a flagged section doesn't.
- A section is flagged whatever its own status, which the list shows.
- A section isn't flagged for citing itself, or a section that it repeals, even inside a range.
- Only a section's text is scanned, and not its heading. A citation can't span two paragraphs, and a
  record ends a paragraph as a blank line does.
- "s." and "ss." work as a sign only in lower case and as a word of their own, which they aren't in
  "lender's." or "u.s."
- These are checked by hand before a number, in any case: "subsection", "sub-section", "title",
  their plurals and "tit", with or without a period, "sec" and "secs" without one, and "section" and
  "sections" with one. "Of title 12" isn't, when it ends a citation that's followed.
- A number, then capitalized words, then a number is a citation with no sign if the last of those
  words ends in a period, as in "12 Del. Code Ann. 101", and even in "10 Business Days. 30". It's
  followed only if the words are initials that each have a period.
- A comma, a semicolon, "&", "/", "and", "or" and "nor" join a list. Citations that each have their
  own sign, as in "§ 101, § 102", aren't a list.
- "Through", "thru", "to" and "up to", with or without "and including", join a range, as any dash
  does. "Et seq", "et. seq", "ff" and "and following" leave one open. All of these, the words that
  join a list, "as well as", "inclusive", "of" and "between" may be in any case.
- The comma after "inclusive" joins a list if a number follows, as in "§§ 1 to 3, inclusive, 5".
- The three words before a number that belongs to no citation are counted from the first joining
  word after the citation and its subdivisions. Spaces, commas and dashes other than "-" part them,
  and a sentence's end doesn't stop the count. "(2)" and "$30" are words, and not numbers.
- A range may give its title after both ends, as in "section 100 of title 12 through section 105 of
  title 12".
- A citation is checked by hand if it's unclear how it goes on: with no joining word ("§ 100 101"),
  from the end of a range ("§ 100 to 103 to 105"), with brackets or a comma after a range's word
  ("§ 100 through (a) 105"), or past brackets that hold brackets.
- A plural has to name two different sections, so "sections 101(a) and 101(b)" is checked by hand.
- A hyphen is read as a range only if both ends are in the files and in order, and never in a number
  that's itself the end of a range. "§ 1–1" is checked by hand if there's a § 1-1.
- A title's order is put in doubt by any of its sections, in any file and whatever its status, and
  by two letters in either case. Even "§ 77a(a) through 77a(c)" is then checked by hand.
- Only the citation straight after "between" is in doubt for it. In "between section 100 and section
  105", the second is followed.
- An "of" after "of title 12" is another "of", as in "of title 12 of the Banking Act". One after a
  comma or "and" isn't part of the citation.
- A paragraph cites another title by "title 12" alone too, and by any number that may be the title
  of a citation that isn't followed.
- A title is doubtful if it's the number that ends the citation before, or if words with capitals,
  other than one set of initials, stand between it and the sign. "See" isn't such a word.
- A title is doubtful straight after the word "chapter", "subchapter", "part", "article", "ch." or
  "art.", in any case.
- A title is doubtful when the number of a title in the files, and then a comma, stand straight
  before the sign, unless that number is the section just cited, by its own sign or as the end of a
  range. A title with no sections counts.
- A citation of a section that isn't in the files is checked by hand, even if its title wasn't
  given.
- A citation of another body of law isn't told apart unless its name is given, even if that raises a
  false flag. "12 C.F.R. § 101" is then read as 12 § 101. "§ 101 of the Banking Act" is checked by
  hand, and still flagged as the section's own title's.
- Another code's title is another title, even if it has the number of the section's own.
- The words that are checked by hand before a number, other than "title" and "tit", count as a word
  for a sign after another code's name. "Between" or "chapter" before its title makes no difference.
- "§ 101 of 12 U.S.C." is passed over too. In "§ 101 of 42 U.S.C. § 1983", only the second sign is.
- Another code's name may be joined to its title, as in "12U.S.C.", unless the two make a title in
  the files, as "2A" may.
- Where no section follows it, as in "of title 12 U.S.C.", a name isn't whole if a capitalized word
  other than "See" or a part comes next. If the name ends with a period, that word has to have one
  too, as "App." does.
- A name with no title isn't whole straight after a letter, as the last of more initials, or after a
  title and other capitalized words, as "Code" is in "12 Del. Code § 101".
- A code's part is "part", "subpart", "pt", "subpt", "chapter", "subchapter", "ch", "subch",
  "article", "art", "title", "subtitle", "tit", "division" or "div", in any case and with or without
  a period, and then a label that starts with a digit or a capital. Any number of parts and round
  brackets may stand between a name and a sign, unless those brackets hold a sign or a word for one.
- A title such as 12a, 012 or 2.5 is ill-formed before another code's name, as 17-A is.
- "Section 10 to 42 U.S.C. chapter 7" cites § 10 alone, with nothing to check.
- A name after a comma doesn't go with the citation before it if that ends with "of this title", or
  ends with its number while a sign or a part follows the name, as in "section 101, I.R.C. § 5".
- Even after "through", the second end of another code's range may be this code's, if it has its own
  sign and gives another title, or if its leading digits are lower than the first end's.
- When another code's citation is checked by hand, only a part such as "12 § 105" is flagged, as in
  "12 U.S.C. § 100 to 12 § 105". With "through" for "to", that range is passed over whole.
- "Of this" counts in a citation's brackets too, unless they hold a citation of their own.
- A name with no sign counts as the first of two signs, as in "42 U.S.C. 5 to section 101".
- Another code's citation needs no checking by hand for a number that's a few words on, as in
  "42 U.S.C. § 5 and within 30 days", unless "of this" or a name that wasn't given follows that.
- A name that wasn't given is one between a title and a sign, a capital and a period before a sign,
  as in "R.C. § 101", or capitalized words after the citation's "of" that don't include "Act".
- Another code's citation raises no flag, but is checked by hand, if its title is the number that
  ends the citation before, as in "§ 12 U.S.C. § 101", whose § 12 isn't flagged either. So is one
  that gives the name last and has titles that disagree, as in "sections 100 of this title and 5 of
  title 42 U.S.C."
- A control character in a file's name is shown as U+FFFD in a place, as it is in a heading.
- The letters in a number are compared exactly, so § 45a and § 45A are different sections.
- A repeal takes effect on its repealer's enactment, and can't be called off. One that's dated
  before its target's enactment is refused.
- A stated revival wins, even though a second, earlier repealer still stands.
- A repeal or a revival happens once. It stands if the act that made it expires or is repealed, and
  reviving a repealer doesn't repeal anything again.
- A repeal wins over a revival on the same day, and no revival outlasts a sunset.
- A section that's both expired and repealed is shown as whichever came first, or by its sunset on a
  tie.
- A title may be spread over several files. The list is in the code's order, whatever the files' is.
- These are mistakes in the titles: a section that appears twice or repeals itself, a sunset before
  the enactment, an indented line that would otherwise be a valid record or that starts as rule 7
  says, and any line in which text follows a carriage return. Spaces after one aren't text.
- One mistake is reported for each file. Its first bad line comes ahead of any missing enactment or
  early sunset, even an earlier section's. If no line is bad, the first such section is reported.
  Once the files are sound, duplicates are, and then every repeal and revival that doesn't fit.
- If one file is unreadable and another has a mistake, the exit code is 2, whichever comes first.

# Notes

## Rules that must always hold
1. Every section that incorporates a lapsing section is flagged or listed to check by hand, wherever
   in its text the citation stands. This covers the ways of citing that README.md gives.
2. A section is flagged once, with the same places, however many workers find it.
3. Repealing a repealer leaves the original repealed, unless the later act states that it's revived.
4. A section's status on a date depends only on its enactment, sunset and repeal records, and never
   on which worker read it first.
5. A citation parses only when its title and section numbers are well-formed, and its printed form
   parses back to the same citation.
6. If a title can't be read, or its records don't make sense, I'm told, and get no partial list.
7. A sunset, repeal or revival is never taken for text when it's on an indented line that starts
   with "sunset", "repeals" or "revives", in any case, then a colon and a digit, however they're
   spaced, or when it follows a carriage return in its line.
8. A range that's followed raises exactly the flags that citing each section in it would.
9. A section leaves the list to check by hand only when every citation that put it there is
   followed, or is of another code that I've named. A citation is followed whole or not at all.
10. A citation of a code that I've named never raises a flag.
11. `--other-code` changes no section's status, and without it no citation is another code's.
12. Naming another code never hides a citation that says "of this" or gives a name that I didn't.

## Other rules

### Status
- Today's date plays no part in a sweep.
- A section that's both expired and repealed is shown as whichever came first, or by its sunset on a
  tie.
- A repeal or a revival happens once, and can't be called off. It stands if the act that made it
  expires or is repealed, and reviving a repealer doesn't repeal anything again.
- A stated revival wins over every earlier repeal, even one whose repealer still stands. It loses to
  a repeal on the same day, and never outlasts a sunset.

### Files and their mistakes
- A title may be spread over several files. The list is in the code's order, whatever the files' is.
- A sunset before the enactment is a mistake in the titles, and so is an indented line that would
  otherwise be a valid record of any kind. Spaces after a carriage return aren't text.
- One mistake is reported for each file. Its first bad line comes ahead of any missing enactment or
  early sunset, even an earlier section's. If no line is bad, the first such section is reported.
  Once the files are sound, duplicates are, and then every repeal and revival that doesn't fit.
- If one file is unreadable and another has a mistake, the exit code is 2, whichever comes first.
- A control character in a heading, or in a file's name in a place, is shown as U+FFFD.

### What raises a flag
- Only a direct citation raises a flag. Citing a flagged section doesn't.
- A section is flagged whatever its own status, but not for citing itself or a section that it
  repeals, even inside a range.
- Only a section's text is scanned, and not its heading. A citation can't span two paragraphs, and a
  record ends a paragraph as a blank line does.
- The letters in a number are compared exactly, so § 45a and § 45A are different sections.

### Citations with no sign
- "s." and "ss." work as a sign only as a word of their own, which they aren't in "lender's." or
  "u.s."
- These are checked by hand before a number, in any case: "subsection", "sub-section", "title",
  their plurals and "tit", with or without a period, "sec" and "secs" without one, and "section" and
  "sections" with one. "Of title 12" isn't, when it ends a citation that's followed. After another
  code's name, all but the words for a title count as a word for a sign.
- A number, then capitalized words, then a number is a citation with no sign if the last of those
  words ends in a period, as in "12 Del. Code Ann. 101", and even in "10 Business Days. 30". It's
  followed only if the words are initials that each have a period.

### Lists and ranges
- A comma, a semicolon, "&", "/", "and", "or" and "nor" join a list, as the comma after "inclusive"
  does in "§§ 1 to 3, inclusive, 5". Citations that each have their own sign, as in "§ 101, § 102",
  aren't a list.
- "Through", "thru", "to" and "up to", with or without "and including", join a range, as any dash
  does. "Et seq", "et. seq", "ff" and "and following" leave one open. All of these, the words that
  join a list, "as well as", "inclusive", "of" and "between" may be in any case.
- A hyphen is read as a range only if both ends are in the files and in order, and never in a number
  that's itself the end of a range. "§ 1–1" is checked by hand if there's a § 1-1.
- A plural has to name two different sections, so "sections 101(a) and 101(b)" is checked by hand.
- A citation is checked by hand if it's unclear how it goes on: with no joining word ("§ 100 101"),
  from the end of a range ("§ 100 to 103 to 105"), with brackets or a comma after a range's word
  ("§ 100 through (a) 105"), or past brackets that hold brackets.
- The three words before a number that belongs to no citation are counted from the first joining
  word after the citation and its subdivisions. Spaces, commas and dashes other than "-" part them,
  and a sentence's end doesn't stop the count. "(2)" and "$30" are words, and not numbers.
- A title's order is put in doubt by any of its sections, in any file and whatever its status, and
  by two letters in either case. Even "§ 77a(a) through 77a(c)" is then checked by hand.
- Only the citation straight after "between" is in doubt for it. In "between section 100 and section
  105", the second is followed.

### A citation's title
- A range may give its title after both ends, as in "section 100 of title 12 through section 105 of
  title 12".
- An "of" after "of title 12" is another "of", as in "of title 12 of the Banking Act". One after a
  comma or "and" isn't part of the citation.
- A title is doubtful in each of these places:
  - It's the number that ends the citation before, or is joined to it, as in "§ 101,12 § 102".
  - Words with capitals, other than "See" or one set of initials, stand between it and the sign.
  - It's straight after "chapter", "subchapter", "part", "article", "ch." or "art.", in any case. No
    other word for a part counts here, and nor does "art" with no period.
  - A comma parts it from the sign, and the files have that title, even with no sections. That's
    unless the number is the section just cited, by its own sign or as the end of a range.
- A paragraph cites another title by "title 12" alone too, by any number that may be the title of a
  citation that isn't followed, and by another code's title, even one that has the number of the
  section's own.

### Another code's name
- A name may be joined to its title, as in "12U.S.C.", unless the two make a title in the files, as
  "2A" may. A title such as 12a, 012 or 2.5 is ill-formed before a name, as 17-A is.
- Where no section follows it, as in "of title 12 U.S.C.", a name isn't whole if a capitalized word
  other than "See" or a part comes next. If the name ends with a period, that word has to have one
  too, as "App." does. With no title, a name isn't whole straight after a letter, as the last of
  more initials, or after a title and other capitalized words, as "Code" is in "12 Del. Code § 101".
- A code's part is "part", "subpart", "pt", "subpt", "chapter", "subchapter", "ch", "subch",
  "article", "art", "title", "subtitle", "tit", "division" or "div", in any case and with or without
  a period, and then a label that starts with a digit or a capital. Any number of parts and round
  brackets may stand between a name and a sign, unless those brackets hold a sign or a word for one.
- A name after a comma doesn't go with the citation before it if that ends with "of this title", or
  ends with its number while a sign or a part follows the name, as in "section 101, I.R.C. § 5".

### What's passed over
- "§ 101 of 12 U.S.C." is passed over too. In "§ 101 of 42 U.S.C. § 1983", only the second sign is,
  and "section 10 to 42 U.S.C. chapter 7" cites § 10 alone, with nothing to check.
- "Between" or "chapter" before another code's title makes no difference. Nor does a number that's a
  few words on, as in "42 U.S.C. § 5 and within 30 days", unless "of this" or a name that wasn't
  given follows that.

### Another code's citation that may be this code's
- "Of this" counts in a citation's brackets too, unless they hold a citation of their own.
- A name that wasn't given is one between a title and a sign, a capital and a period before a sign,
  as in "R.C. § 101", or capitalized words after the citation's "of" that don't include "Act".
- A name with no sign counts as the first of two signs, as in "42 U.S.C. 5 to section 101". Even
  after "through", an end with its own sign may be this code's, if it gives another title or its
  leading digits are lower than the first end's.
- Another code's citation raises no flag, but is checked by hand, if its title is the number that
  ends the citation before, as in "§ 12 U.S.C. § 101", whose § 12 isn't flagged either. So is one
  that gives the name last and has titles that disagree, as in "sections 100 of this title and 5 of
  title 42 U.S.C."
- When another code's citation is checked by hand, only a part such as "12 § 105" is flagged, as in
  "12 U.S.C. § 100 to 12 § 105". With "through" for "to", that range is passed over whole.

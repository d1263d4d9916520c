# Notes

## Open questions
- **Do sections that cite a repealed section need review?** The spec says that everything citing a
  lapsed section does, so a section lapses by repeal as well as by sunset. The list says which.
- **How far back does a sweep look?** All the way. A section that ended years ago is still listed,
  and so are the sections that still cite it. Today's date plays no part.
- **Which ways of citing count?** The spec gives none, so README.md lists them. A citation in
  words, such as "section 101 of title 12", isn't found.
- **Can a repeal be called off before it takes effect?** Not here. A repeal takes effect on its
  repealer's enactment date, and a repeal that's dated before its target's enactment is refused.
- **What if two sections repealed it, and the later act repeals only one?** If that act states the
  revival, the section is revived: the latest word of the legislature wins.

## Rules that must always hold
1. Every section that incorporates a lapsing section is on the review list.
2. A section is flagged once, however many workers find it.
3. Repealing a repealer leaves the original repealed, unless the later act states that it's revived.
4. A section's status on a date depends only on its enactment, sunset and repeal records, and never
   on which worker read it first.
5. A citation parses only when its title and section numbers are well-formed, and its printed form
   parses back to the same citation.
6. If a title can't be read, or its records don't make sense, I'm told, and get no partial list.

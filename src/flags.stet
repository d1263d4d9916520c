// The flags that the workers raise, on a board that they all share.
import cores
import ./citation { Citation }

// A section that's cited, and the first line of a paragraph that cites it.
pub data Cite { cited: Citation, line: Int }

pub data Flag { section: Citation, cites: Set<Cite> }

// The sections that one paragraph incorporates, as a worker found them.
pub data Find { section: Citation, cites: List<Cite> }

pub locked port Flags = Board { has, raise, add_to, all }

pub type Board { cites: Map<Citation, Set<Cite>> = Map() }

pub fn Board.new() -> Board { Board {} }

pub fn Board.has(self, section: Citation) -> Bool { @cites.has(section) }

pub fn Board.raise(edit self, section: Citation, cites: [Cite]) {
  require not @cites.has(section)

  @cites[section] = Set.of(cites)
}

pub fn Board.add_to(edit self, section: Citation, cites: [Cite]) {
  edit known = @cites.get(section) else panic("the section is flagged")
  known.extend(cites)
}

pub fn Board.all(self) -> Map<Citation, Set<Cite>> { @cites }

// The check and the flag are one step, or two workers could both find the section unflagged.
pub fn flag(section: Citation, cites: [Cite]) {
  atomic Flags {
    if Flags.has(section) { Flags.add_to(section, cites) } else { Flags.raise(section, cites) }
  }
}

pub spec fn is_flagged(flags: [Flag], section: Citation, cite: Cite) -> Bool {
  any raised in flags { raised.section == section and raised.cites.has(cite) }
}

// Reads the board once the workers are done. A proof can't follow what's on a shared board, so this
// checks it against all that they found.
pub fn raised_flags(found: [List<Find>]) -> List<Flag> {
  claim result.all_distinct(raised => raised.section)
  claim every finds in found {
    every find in finds {
      every cite in find.cites { is_flagged(result, find.section, cite) }
    }
  }

  board = Flags.all()
  are_held = cores.map(found, finds => finds.all(find => holds(board, find)))
  if are_held.has(false) { panic("a flag was lost") }

  var flags = as_flags(board)
  flags.sort_by(raised => raised.section.sort_key())
  flags
}

fn holds(board: Map<Citation, Set<Cite>>, find: Find) -> Bool {
  board.get(find.section) is some(cites) and find.cites.all(cite => cites.has(cite))
}

fn as_flags(take board: Map<Citation, Set<Cite>>) -> List<Flag> {
  claim result.all_distinct(raised => raised.section)
  claim every section, cites in board {
    every cite in cites { is_flagged(result, section, cite) }
  }

  var flags = List<Flag>()
  for section, cites in take board { flags.push(Flag { section, cites }) }
  flags
}

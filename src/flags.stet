// The flags that the workers raise, on a board that they all share.
import ./citation { Citation }

pub data Flag { section: Citation, cites: Set<Citation> }

pub locked port Flags = Board { has, raise, add_to, all }

pub type Board { cites: Map<Citation, Set<Citation>> = Map() }

pub fn Board.new() -> Board { Board {} }

pub fn Board.has(self, section: Citation) -> Bool { @cites.has(section) }

pub fn Board.raise(edit self, section: Citation, cites: [Citation]) {
  require not @cites.has(section)

  @cites[section] = Set.of(cites)
}

pub fn Board.add_to(edit self, section: Citation, cites: [Citation]) {
  edit known = @cites.get(section) else panic("the section is flagged")
  known.extend(cites)
}

pub fn Board.all(self) -> List<Flag> { @cites.map((section, cites) => Flag { section, cites }) }

// The check and the flag are one step, or two workers could both find the section unflagged.
pub fn flag(section: Citation, cites: [Citation]) {
  atomic Flags {
    if Flags.has(section) { Flags.add_to(section, cites) } else { Flags.raise(section, cites) }
  }
}

import time { Date }
import ./citation { Citation }
import ./flags { Cite, Flag }
import ./title { Title, parse_title }

pub fn cite(text: Str) -> Citation { Citation.parse(text) else panic("not a citation") }

// Each section that's cited comes with a line that cites it.
pub fn flag_of(section: Str, cites: [(Str, Int)]) -> Flag {
  Flag {
    section: cite(section),
    cites: Set.of(cites.map(((cited, line)) => Cite { cited: cite(cited), line })),
  }
}

pub fn is_flagged_for(flags: [Flag], cited: Str) -> Bool {
  flags.any(flag => flag.cites.any(found => found.cited == cite(cited)))
}

pub fn year(number: Int) -> Date { Date.of(number, 1, 1) else panic("no such year") }

// A title with only a section 1.
pub fn one_section(title_number: Int, enacted: Int, records: Str = "") -> Title {
  parse_title("title: {title_number}\nsection: 1\nenacted: {enacted}-01-01\n{records}") catch e {
    panic("{e.problem.message}")
  }
}

// Writes the review list.
import cores
import printf
import time { Date }
import ./citation { Citation }
import ./code { Code }
import ./flags { Flag }
import ./repealers { Chain, repealed_repealers }
import ./sweep { Doubt, Findings }

// Every status in the list is as of the last day.
type Report { code: read Code, last_day: Date, labels: Map<Citation, Label> }

type Label { heading: Str, file: Str }

pub fn review_list(code: Code, findings: Findings, last_day: Date) -> Text {
  var labels = Map<Citation, Label>()
  for title in code.titles {
    for section in title.sections {
      labels[section.citation] = Label { heading: section.heading, file: title.file }
    }
  }

  report = Report { code, last_day, labels }
  var out = "Review list, through {last_day}\n"
  add_part(edit out, "Lapsing sections", findings.lapsed.map(lapsed => report.entry(lapsed)))
  add_part(edit out, "Sections to review", report.flag_entries(findings.flags))
  add_part(
    edit out,
    "Sections with citations to check by hand",
    findings.doubts.chunks_by(doubt => doubt.section).map(doubts => report.doubt_entry(doubts)),
  )
  add_part(
    edit out,
    "Sections whose repealer is repealed",
    repealed_repealers(code, last_day).map(chain => report.chain_entry(chain)),
  )
  out
}

fn add_part(edit out: Text, name: Str, entries: [Text]) {
  out.add("\n{name}: {entries.size}\n")
  for entry in entries { out.add(entry) }
}

fn Report.label(self, section: Citation) -> read Label {
  @labels.get(section) else panic("every section has a label")
}

fn Report.entry(self, section: Citation) -> Text {
  heading = @label(section).heading
  shown = if heading.is_empty() { "" } else { " {printf.replace_control_chars(heading)}" }
  "  {section}{shown} [{@status_of(section)}]\n"
}

// These are most of a long list, so they're written on all cores.
fn Report.flag_entries(self, flags: [Flag]) -> List<Text> {
  cores.map(flags.chunks(512).list(), batch => batch.map(flag => @flag_entry(flag))).flatten()
}

fn Report.flag_entry(self, flag: Flag) -> Text {
  var entry = @entry(flag.section)
  in_order = flag.cites.keys().sorted_by(cite => (cite.cited.sort_key(), cite.line))
  for cites in in_order.chunks_by(cite => cite.cited) {
    cited = cites[0].cited
    places = @places(flag.section, cites.map(cite => cite.line))
    entry.add("    cites {cited} [{@status_of(cited)}] at {places}\n")
  }

  entry
}

// The doubts are all of one section's.
fn Report.doubt_entry(self, doubts: [Doubt]) -> Text {
  section = doubts[0].section
  "{@entry(section)}    at {@places(section, doubts.map(doubt => doubt.line))}\n"
}

fn Report.places(self, section: Citation, lines: [Int]) -> Text {
  file = printf.replace_control_chars(@label(section).file)
  lines.map(line => "{file}:{line}").join(", ")
}

fn Report.chain_entry(self, chain: Chain) -> Text {
  var entry = @entry(chain.original)
  for step in chain.steps {
    outcome = if step.revives { "which revives" } else { "which doesn't revive" }
    entry.add(
      "    repealed {step.repeal.date} by {step.repeal.by}, itself repealed {step.later.date} "
    )
    entry.add("by {step.later.by}, {outcome} it\n")
  }

  entry
}

fn Report.status_of(self, section: Citation) -> Text {
  match @code.status_on(section, @last_day) {
    :not_yet_enacted => "not yet enacted"
    :in_force => "in force"
    :expired(date) => "sunset {date}"
    :repealed(date) => "repealed {date}"
  }
}

// Compares the whole review list with a slow model's, which replays a small code year by year.
import random
import ./code { Code }
import ./helpers { year }
import ./report { review_list }
import ./sweep { sweep }
import ./title { parse_title }

// These are in the code's order. The numbers are parts of one another, to tempt a false match.
const titles: List<Text> = ["1", "2", "12"]
const numbers: List<Text> = ["2", "2.1", "21"]
const section_count = 9

// A section's id is its position in the code.
type Law {
  enacted: Int,
  sunset: Int?,
  repeals: List<Int> = [],
  revives: List<Int> = [],
  cites: List<Int> = [],
}

fn name(id: Int) -> Text { "{titles[id / 3]} § {numbers[id % 3]}" }

fn draw_laws(seed: u64) -> List<Law> {
  var rng = random.new(seed), laws = List<Law>()
  for _ in 0..section_count {
    enacted = 2000 + rng.below(6)
    laws.push(Law {
      enacted,
      sunset: if rng.below(3) == 0 { enacted + rng.below(5) } else { none },
    })
  }

  for id in 0..section_count {
    for other in 0..section_count {
      may_repeal = other != id and laws[other].enacted <= laws[id].enacted
      if may_repeal and rng.below(4) == 0 { laws[id].repeals.push(other) }
      if rng.below(4) == 0 { laws[id].cites.push(other) }
    }
  }

  for id in 0..section_count {
    for other in 0..section_count {
      may_revive = laws[id].repeals.any(
        repealer => laws[repealer].enacted < laws[id].enacted and laws[repealer].repeals.has(other)
      )
      if may_revive and rng.below(2) == 0 { laws[id].revives.push(other) }
    }
  }

  laws
}

fn title_text(laws: [Law], title_index: Int) -> Text {
  var text = "title: {titles[title_index]}\n"
  for id in reverse title_index * 3..title_index * 3 + 3 {
    law = laws[id]
    text.add("section: {numbers[id % 3]}\nenacted: {law.enacted}-01-01\n")
    if law.sunset is some(sunset) { text.add("sunset: {sunset}-01-01\n") }
    for other in law.repeals { text.add("repeals: {name(other)}\n") }
    for other in law.revives { text.add("revives: {name(other)}\n") }
    for other in law.cites {
      written = if other / 3 == title_index { "§{numbers[other % 3]}" } else { name(other) }
      text.add("  See {written}.\n\n")
    }
  }

  text
}

fn status(laws: [Law], id: Int, last_year: Int) -> Text {
  if last_year < laws[id].enacted { return "not yet enacted" }

  var repealed: Int? = none
  for now in 2000..=last_year {
    if laws.any(law => law.enacted == now and law.revives.has(id)) { repealed = none }
    if repealed is none and laws.any(law => law.enacted == now and law.repeals.has(id)) {
      repealed = now
    }
  }

  for now in 2000..=last_year {
    if laws[id].sunset == now { return "sunset {now}-01-01" }
    if repealed == now { return "repealed {now}-01-01" }
  }

  "in force"
}

fn part(heading: Str, entries: [Text]) -> Text { "\n{heading}: {entries.size}\n{entries.join("")}" }

fn model_list(laws: [Law], last_year: Int) -> Text {
  ids = List.filled_by(section_count, id => id)
  lines = ids.map(id => "{name(id)} [{status(laws, id, last_year)}]\n")
  lapsed = ids.filter(id => lines[id].contains("sunset") or lines[id].contains("repealed"))

  var flagged = List<Text>(), followed = List<Text>()
  for id, law in laws {
    cites =
      lapsed.filter(other => law.cites.has(other) and other != id and not law.repeals.has(other))
    if cites.size > 0 {
      flagged.push("  {lines[id]}" + cites.map(other => "    cites {lines[other]}").join(""))
    }

    steps = model_steps(laws, id, last_year)
    if steps != "" { followed.push("  {lines[id]}{steps}") }
  }

  "Review list, through {last_year}-01-01\n"
    + part("Lapsing sections", lapsed.map(id => "  {lines[id]}"))
    + part("Sections to review", flagged)
    + part("Sections with citations to check by hand", [])
    + part("Sections whose repealer is repealed", followed)
}

fn model_steps(laws: [Law], id: Int, last_year: Int) -> Text {
  var steps = ""
  for now in 2000..=last_year {
    for later_id, later in laws {
      for repealer_id, repealer in laws {
        if later.enacted == now and later.repeals.has(repealer_id) and repealer.repeals.has(id) {
          outcome = if later.revives.has(id) { "revives" } else { "doesn't revive" }
          steps.add("    repealed {repealer.enacted}-01-01 by {name(repealer_id)}, ")
          steps.add("itself repealed {now}-01-01 by {name(later_id)}, which {outcome} it\n")
        }
      }
    }
  }

  steps
}

type BatchSize = Int where 1 <= it <= 4

test "the list is the model's, for any order of titles and workers" (
  seed: u64,
  batch_size: BatchSize,
) {
  laws = draw_laws(seed)
  var texts = List.filled_by(3, title_index => title_text(laws, title_index))
  var rng = random.new(seed)
  rng.shuffle(edit texts)
  code = Code.link(texts.map(text => parse_title(text)))

  for last_year in 2001..=2007 by 2 {
    findings = simulate(only: [], () => sweep(code, year(last_year), batch_size))
    expect review_list(code, findings, year(last_year)) == model_list(laws, last_year)
  }
}

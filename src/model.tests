// Compares the whole review list with a slow model's, which replays a small code year by year.
import random
import ./code { Code }
import ./drawn {
  Cite, Law, Paragraph, add_slip, draw_files, draw_laws, first_line, heading, name, number,
  other_codes, section_count, tag,
}
import ./helpers { year }
import ./report { review_list }
import ./sweep { sweep }
import ./title { parse_title }

fn status(laws: [Law], id: Int, last_year: Int) -> Text {
  if last_year < laws[id].enacted { return "not yet enacted" }

  var repealed: Int? = none
  for now in 2000..=last_year {
    if laws.any(law => law.enacted == now and law.revives.has(id)) { repealed = none }
    if repealed is none and laws.any(law => law.enacted == now and law.repeals.has(id)) {
      repealed = now
    }
  }

  for now in 2000..=last_year {
    if laws[id].sunset == now { return "sunset {now}-01-01" }
    if repealed == now { return "repealed {now}-01-01" }
  }

  "in force"
}

fn is_elsewhere(cite: Cite, own_title: Int) -> Bool {
  cite.id / 3 != own_title or cite.style.is_of_other_code()
}

fn is_followed(cites: [Cite], at: Int, id: Int) -> Bool {
  own = id / 3
  follows_another = cites[..at].any(
    cite => is_elsewhere(cite, own) or (cite.style is :after_12 and not name(id).starts_with("12 "))
  )
  precedes_another =
    cites[at + 1..].any(cite => cite.style.naming is :after and is_elsewhere(cite, own))
  style = cites[at].style

  // The title that has a zero after a period has no other number that isn't plain digits.
  has_end_with_zero = [cites[at].id, cites[at].second].any(end => number(end).contains(".0"))
  not style.is_doubtful
    and not (style.reach is :plural | :plural_range and cites[at].id == cites[at].second)
    and not (style.reach is :range | :plural_range and cites[at].id > cites[at].second)
    and not (style.reach is :range | :plural_range and has_end_with_zero)
    and not (style.naming is :untitled and (follows_another or precedes_another))
}

fn flagged_in(paragraph: Paragraph, id: Int) -> List<Int> {
  var cited = List<Int>()
  for at, cite in paragraph.cites {
    if cite.style.is_of_other_code() { continue }

    if is_followed(paragraph.cites, at, id) {
      cited.push(cite.id)
      if cite.style.reach is not :one { cited.push(cite.second) }
      if cite.style.reach is :range | :plural_range {
        for inside in cite.id..cite.second { cited.push(inside) }
      }
    } else if cite.style.has_sign {
      cited.push(cite.id)
    }
  }

  cited
}

fn needs_checking(paragraph: Paragraph, id: Int) -> Bool {
  for at, cite in paragraph.cites {
    is_passed_over = cite.style.is_of_other_code() and not cite.style.is_doubtful
    if not is_passed_over and not is_followed(paragraph.cites, at, id) { return true }
  }

  paragraph.only_by_hand.size > 0 or paragraph.nearly_cites is not none
}

// The places of those of a section's paragraphs that count. Files are named for their positions.
fn places(files: [Text], id: Int, counts: [Bool]) -> Text {
  var found = List<Text>()
  for file, text in files {
    var start = 1
    for index, line in text.lines() {
      if line.is_blank() or not (line[0] is ' ' | '\t') { start = index + 2 }
      for at, does_count in counts {
        if does_count and line.contains(tag(id, at)) { found.push("{file}:{start}") }
      }
    }
  }

  found.join(", ")
}

fn part(label: Str, entries: [Text]) -> Text { "\n{label}: {entries.size}\n{entries.join("")}" }

pub fn model_list(laws: [Law], files: [Text], last_year: Int) -> Text {
  ids = List.filled_by(section_count, id => id)
  statuses = ids.map(id => status(laws, id, last_year))
  entries = ids.map(id => "  {name(id)} {heading(id)} [{statuses[id]}]\n")
  lapsed = ids.filter(id => statuses[id].contains("sunset") or statuses[id].contains("repealed"))

  var flagged = List<Text>(), by_hand = List<Text>(), followed = List<Text>()
  for id, law in laws {
    var lines = ""
    for other in lapsed {
      counts = law.paragraphs.map(paragraph => flagged_in(paragraph, id).has(other))
      if counts.has(true) and other != id and not law.repeals.has(other) {
        lines.add("    cites {name(other)} [{statuses[other]}] at {places(files, id, counts)}\n")
      }
    }

    if lines != "" { flagged.push(entries[id] + lines) }

    doubts = law.paragraphs.map(paragraph => needs_checking(paragraph, id))
    if doubts.has(true) {
      by_hand.push("{entries[id]}    at {places(files, id, doubts)}\n")
    }

    steps = model_steps(laws, id, last_year)
    if steps != "" { followed.push(entries[id] + steps) }
  }

  "Review list, through {last_year}-01-01\n"
    + part("Lapsing sections", lapsed.map(id => entries[id]))
    + part("Sections to review", flagged)
    + part("Sections with citations to check by hand", by_hand)
    + part("Sections whose repealer is repealed", followed)
}

fn model_steps(laws: [Law], id: Int, last_year: Int) -> Text {
  var steps = ""
  for now in 2000..=last_year {
    for later_id, later in laws {
      for repealer_id, repealer in laws {
        if later.enacted == now and later.repeals.has(repealer_id) and repealer.repeals.has(id) {
          outcome = if later.revives.has(id) { "revives" } else { "doesn't revive" }
          steps.add("    repealed {repealer.enacted}-01-01 by {name(repealer_id)}, ")
          steps.add("itself repealed {now}-01-01 by {name(later_id)}, which {outcome} it\n")
        }
      }
    }
  }

  steps
}

// The complaints about a code whose files are named for their positions, in no particular order.
pub fn model_complaints(laws: [Law], files: [Text]) -> List<Text> {
  ids = List.filled_by(section_count, id => id)
  early = ids.filter(id => laws[id].sunset is some(sunset) and sunset < laws[id].enacted)

  var complaints = List<Text>()
  for file, text in files {
    if text.lines().find_where(line => early.any(id => line == first_line(id))) is some(index) {
      complaints.push("{file}:{index + 1}: the section's sunset is before its enactment")
    }
  }

  if complaints.size > 0 { return complaints }

  repeated = ids.filter(id => laws[id].copies > 1)
  if repeated.size > 0 {
    return repeated.map(id => "{name(id)} appears more than once")
  }

  ids.flat_map(id => misfits(laws, id).map(misfit => "{name(id)} {misfit}"))
}

fn misfits(laws: [Law], id: Int) -> List<Text> {
  law = laws[id]
  var found = List<Text>()
  for other in law.repeals {
    if other == id {
      found.push("repeals itself; give it a sunset instead")
    } else if other >= section_count {
      found.push("repeals {name(other)}, which isn't in these titles")
    } else if laws[other].enacted > law.enacted {
      found.push("repeals {name(other)}, which is enacted after it")
    }
  }

  repealed = law.repeals.filter_map(other => laws.get(other))
  for other in law.revives {
    has_ground =
      repealed.any(earlier => earlier.enacted < law.enacted and earlier.repeals.has(other))
    if other >= section_count or not has_ground {
      found.push("revives {name(other)}, but repeals no earlier repealer of it")
    }
  }

  found
}

test "slips make every kind of mistake, and sometimes none" {
  var outcomes = List<Text>()
  for seed in 0..500 {
    var rng = random.new(u64(seed))
    var laws = draw_laws(edit rng)
    add_slip(edit laws, edit rng)
    outcomes.push(model_complaints(laws, draw_files(laws, edit rng)).join("\n"))
  }

  expect outcomes.has("")
  for kind in ["sunset is before", "more than once", "itself", "isn't in", "after it", "revives"] {
    expect outcomes.any(outcome => outcome.contains(kind))
  }
}

type BatchSize = Int where 1 <= it <= 4

test "the list is the model's, for any order of titles and workers" (
  seed: u64,
  batch_size: BatchSize,
) {
  var rng = random.new(seed)
  laws = draw_laws(edit rng)
  files = draw_files(laws, edit rng)
  code = Code.link(List.filled_by(files.size, file => parse_title(files[file], "{file}")))

  for last_year in 2001..=2007 by 2 {
    findings = simulate(only: [], () => sweep(code, year(last_year), batch_size))
    expect review_list(code, findings, year(last_year)) == model_list(laws, files, last_year)
  }
}

test "the list is the model's when other codes are named, whether or not they're cited" (
  seed: u64,
  cites_other_codes: Bool,
) {
  var rng = random.new(seed)
  laws = draw_laws(edit rng, cites_other_codes)
  files = draw_files(laws, edit rng)
  code = Code.link(List.filled_by(files.size, file => parse_title(files[file], "{file}")))

  for last_year in 2001..=2007 by 2 {
    findings = sweep(code, year(last_year), other_codes: other_codes)
    expect review_list(code, findings, year(last_year)) == model_list(laws, files, last_year)
  }
}

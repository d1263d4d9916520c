// Runs the real main on a simulated machine, and spells out what it should print.
import server/scenarios { CommandResult, run_command, write_file }
import /src/main
import /src/title_files { TitleFile }

const sample = embed "../../sample/"

pub fn with_files(files: [TitleFile], scene: fn()) {
  scenarios.run(main.main, autostart: false, () => {
    for file in files { write_file(file.name, file.text) }
    scene()
  })
}

pub fn with_sample(scene: fn()) {
  with_files(sample.map(((name, bytes)) => TitleFile { name, text: bytes.utf8_lossy() }), scene)
}

// Sweeps these files for what lapses before 2028.
pub fn run_on(files: [TitleFile], options: Str = "") -> CommandResult {
  names = files.map(file => file.name).join(" ")
  var outcome: CommandResult? = none
  with_files(files, () => {
    outcome = run_command("--before 2028-01-01 {options} {names}")
  })

  outcome else panic("the command has run")
}

table Part | heading: Str {
  lapsed   | "Lapsing sections"
  flagged  | "Sections to review"
  by_hand  | "Sections with citations to check by hand"
  chain    | "Sections whose repealer is repealed"
}

// A section in one part of a list, and the lines below it.
pub type Entry { part: Part, section: Text, status: Text, details: List<Text> = [] }

pub fn lapsed(section: Str, status: Str = "sunset 2027-06-30") -> Entry {
  Entry { part: :lapsed, section, status }
}

pub fn flagged(section: Str, citations: [Text], status: Str = "in force") -> Entry {
  Entry { part: :flagged, section, status, details: citations }
}

pub fn cites(section: Str, places: Str, status: Str = "sunset 2027-06-30") -> Text {
  "cites {section} [{status}] at {places}"
}

pub fn by_hand(section: Str, places: Str) -> Entry {
  Entry { part: :by_hand, section, status: "in force", details: ["at {places}"] }
}

pub fn repealer_repealed(section: Str, status: Str, history: Str) -> Entry {
  Entry { part: :chain, section, status, details: [history] }
}

// The outcome of a sweep whose whole list is these entries, in this order within each part.
pub fn listing(entries: [Entry]) -> CommandResult {
  var stdout = "Review list, through 2027-12-31\n"
  for part in Part.all {
    listed = entries.filter(entry => entry.part == part)
    stdout.add("\n{part.heading}: {listed.size}\n")
    for entry in listed {
      stdout.add("  {entry.section} [{entry.status}]\n")
      for line in entry.details { stdout.add("    {line}\n") }
    }
  }

  CommandResult { stdout }
}

pub fn refusal(exit_code: u8, messages: [Str]) -> CommandResult {
  CommandResult { exit_code, stderr: messages.map(message => "sunset-sweep: {message}\n").join("") }
}

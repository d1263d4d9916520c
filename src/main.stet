// sunset-sweep --before DATE [--other-code NAME]... TITLE...
import cli
import cores
import io
import system
import time { Date }
import ./code { Code }
import ./references { CodeName }
import ./report { review_list }
import ./sweep { sweep }
import ./title { Title, parse_title }

// Lists the sections that lapse before a date, and the sections that cite them.
data Options {
  before: Cutoff,               // list what lapses before this date, such as 2028-01-01
  other_codes: List<CodeName>,  // pass over citations of this code, such as U.S.C.
  titles: Files,                // a file for each title of the code
}

type Cutoff = Date where it.plus_days(-1) is not none, "has no day before it"
type Files = List<cli.File> where it.size > 0

Options is cli.Cli {
  before as "--before DATE", other_codes as "--other-code NAME", titles as "TITLE"
}

const bad_code: u8 = 1
const unreadable: u8 = 2
const output_lost: u8 = 3

type Complaint { exit_code: u8, message: Text }
type Complaints { all: List<Complaint> }

// A failure is returned as a value, so that what's reported doesn't depend on which worker is
// first.
type FileOutcome = read(Title) | refused(Complaint)

fn read_title(file: cli.File) -> FileOutcome {
  claim if result is :read(title) {
    any io.read_text(path, _) returned text {
      path == file.path()
        and parse_title(text, file.text()) succeeds
        and identical(parse_title(text, file.text()), title)
    }
  }

  text = io.read_text(file.path()) catch e {
    return :refused(Complaint { exit_code: unreadable, message: e.unquoted() })
  }

  title = parse_title(text, file.text()) catch mistake {
    message = "{file.path()}:{mistake.line}: {mistake.problem.message}"
    return :refused(Complaint { exit_code: bad_code, message })
  }

  :read(title)
}

fn read_code(files: [cli.File]) -> Code fails Complaints {
  // No file is left out of a code, and none is refused in silence.
  claim if succeeds { result.titles.size == files.size }
  claim if succeeds {
    every at, file in files {
      any read_title(named) returned :read(title) {
        named == file and identical(title, result.titles[at])
      }
    }
  }

  claim if fails Complaints(complaints) { not complaints.all.is_empty() }

  var titles = List<Title>(), complaints = List<Complaint>()
  outcomes = cores.map(files, read_title)
  prove every at, file in files {
    any read_title(named) returned each { named == file and identical(each, outcomes[at]) }
  }

  spec all = outcomes
  for done, outcome in take outcomes {
    invariant if complaints.is_empty() {
      titles.size == done
        and every at in 0..done { all[at] is :read(title) and identical(title, titles[at]) }
    }

    match take outcome {
      :read(title) => titles.push(title)
      :refused(complaint) => complaints.push(complaint)
    }
  }

  if not complaints.is_empty() { fail Complaints { all: complaints } }

  Code.link(titles) catch conflicts {
    fail Complaints {
      all: conflicts.all.map(conflict => Complaint { exit_code: bad_code, message: "{conflict}" }),
    }
  }
}

fn complain(exit_code: u8, message: Str) -> u8 {
  io.report(exit_code, "sunset-sweep: {system.unquoted_line(message)}")
}

pub fn main() -> u8 {
  // Nothing of a list is written unless every title was read, and the whole code was swept.
  claim before io.with_stdout(_) { read_code returned _ and sweep returned _ }
  claim before review_list(listed, findings, day) {
    (any read_code(_) returned whole { identical(whole, listed) })
      and any sweep(swept, swept_day, _, _) returned found {
        identical(swept, listed) and swept_day == day and identical(found, findings)
      }
  }

  claim if read_code failed _ { result != 0 }
  claim never uses Stdout except [cli.read, cli.report, io.with_stdout]

  options = cli.read<Options>("sunset-sweep") catch e { return cli.report(e) }
  last_day = options.before.plus_days(-1) else panic("a cutoff has a day before it")

  code = read_code(options.titles) catch complaints {
    var worst = bad_code
    for complaint in complaints.all {
      worst = max(worst, complain(complaint.exit_code, complaint.message))
    }

    return worst
  }

  findings = sweep(code, last_day, other_codes: options.other_codes) catch _ {
    return complain(bad_code, "too many sections lapse to search for them all at once")
  }

  io.with_stdout(add => add(review_list(code, findings, last_day))) catch e {
    return complain(output_lost, "the review list is incomplete: {e}")
  }

  0
}

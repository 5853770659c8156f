import cli
import io
import system
import zone { Zone }
import ./adding
import ./creating
import ./export
import ./intake
import ./logs
import ./merge
import ./page
import ./periods { Scheme, Season, Unit }
import ./printer { length_text }
import ./ranges { Bound, Range }
import ./record { Interval, Row, Temperature }
import ./report
import ./search { Query }
import ./spells
import ./store { Store }
import ./saving
import ./totals
import ./unbroken

// Stores a greenhouse's temperatures, and finds unbroken warm or cold spells in them.
data Options {
  local: Bool,  // read and print times in this machine's time zone, and not in UTC
  command: Command,
}

type Command =
  | add(store: cli.File, csv: cli.FileOrDash, Add)  // add time,temperature rows to a store
  | find(store: cli.File, Find, Ends)  // list the spells above or below a temperature
  | totals(store: cli.File, Find, Totals)  // total those spells by day, month, year or season
  | info(store: cli.File)  // say what a store holds, and in how many bits
  | export(store: cli.File)  // print the store's rows as CSV

data Add {
  interval: Every?,     // how often the logger takes a reading, such as 10m. A new store needs this
  missing: List<Text>,  // what the logger writes when it has no temperature, such as NaN
  finished: Bool,       // the log is complete, so read its last line even if it has no line ending
}

data Find {
  below: Temperature?,  // list cold spells, with every reading below this
  above: Temperature?,  // list warm spells, with every reading above this
  length: Length = 0s,  // the least time from a spell's first reading to its last, such as 4h
} where (below is none) != (above is none), "give either --below or --above"

data Ends {
  since: Bound?,  // list spells with a reading at or after this, such as 2026-01-31 06:30
  until: Bound?,  // list spells with a reading before this. One that crosses either is listed whole
}

data Totals {
  unit: Unit?,      // print a line for each day, month or year
  season: Season?,  // print a line for these dates of each year, such as 11-01..02-29
  csv: Bool,        // separate the columns by commas, and give lengths in seconds
} where (unit is none) != (season is none), "give either --by or --season"

type Length = Duration where it >= 0s, "can't be negative"

type Every = Duration
  where is_interval(it), "must be a whole number of seconds, from 1s to 136 years"

Options is cli.Cli { command as "COMMAND" }
Add is cli.Cli { interval as "--every TIME", missing as "--missing TEXT" }

Find is cli.Cli {
  below as "--below DEGREES", above as "--above DEGREES", length as "--for TIME"
}

Ends is cli.Cli { since as "--since WHEN", until as "--until WHEN" }
Totals is cli.Cli { unit as "--by", season as "--season MM-DD..MM-DD" }

// The command couldn't be done, for a reason that the user can mend.
data Refusal { message: Text }

fn is_interval(length: Duration) -> Bool {
  length.micros() % 1_000_000 == 0 and Interval.of(length.seconds()) is not none
}

fn main() -> u8 {
  options = cli.read<Options>("spells") catch e { return cli.report(e) }
  run(options) catch e {
    message = match e {
      io.Error(error) => "{error}"
      Refusal(refusal) => refusal.message
      adding.WrongInterval(:needed) => "a new store needs --every, as in --every 10m"
      adding.WrongInterval(:differs(stored)) =>
        "the store was made with --every {length_text(stored)}"
      logs.BadLine(bad) => "line {bad.line_number}: {bad.problem.message}"
      page.Unreadable(reason) => "can't use the store: {reason.message}"
      ranges.BadRange(bad) => return cli.report(cli.invalid("spells", bad.message))
      zone.UnknownZone(unknown) => "{unknown}"
    }

    return io.report(1, "spells: {system.unquoted_line(message)}")
  }

  0
}

fn run(options: Options) {
  // Only these can change a file.
  claim never uses files except [
    files.read,
    io.File.lock,
    creating.create,
    saving.apply,
    saving.create,
    saving.open_in_turn,
  ]

  local = if options.local { zone.local(system.time_zone()) } else { Zone.new_utc() }
  match options.command {
    :add(file, csv, how) => add(file.path(), csv.path(), how, local)
    :find(file, wanted, ends) =>
      find(file.path(), wanted.query(ranges.between(ends.since, ends.until, local)), local)
    :totals(file, wanted, how) => total(file.path(), wanted.query(), how, local)
    :info(file) => describe(file.path(), local)
    :export(file) => export.print_rows(Store.open(file.path()), local)
  }
}

fn add(path: Path, csv: Path?, options: Add, local: Zone) {
  asked = options.interval.map(length => Interval(length.seconds()))
  interval = asked else store.peek_interval(path)
  settings = intake.Settings {
    missing_marks: options.missing,
    local,
    interval,
    is_finished: options.finished,
  }

  outcome = adding.add(path, csv, settings, asked) catch merge.Conflict(conflict) {
    fail Refusal { message: report.conflict_message(conflict, local) }
  }

  for warning in report.warnings(outcome) { io.print_error("spells: warning: {warning}") }
  Console.print(report.added_message(outcome))
}

fn Find.query(self, range: Range = Range {}) -> Query {
  claim if @below is some(threshold) {
    result.kind is :cold and result.threshold == threshold
  } else {
    result.kind is :warm and result.threshold == @above
  }

  // A whole number of seconds is enough exactly if it's at least the length that was asked for.
  claim 1_000_000 * (result.min_seconds - 1) < @length.micros() <= 1_000_000 * result.min_seconds
  claim result.range == range

  min_seconds = @length.micros().ceil_div(1_000_000)
  if @below is some(threshold) { return Query { kind: :cold, threshold, min_seconds, range } }
  Query { kind: :warm, threshold: @above else never, min_seconds, range }
}

fn find(path: Path, query: Query, local: Zone) {
  found = spells.find(Store.open(path), query)
  io.with_stdout(print => report.print_spells(found.lists, local, print))
}

fn total(path: Path, query: Query, options: Totals, local: Zone) {
  scheme: Scheme = if options.unit is some(unit) {
    :by(unit)
  } else {
    :season(options.season else never)
  }

  found = totals.of_store(Store.open(path), query, scheme, local)
  style: report.Style = if options.csv { :csv } else { :aligned }
  io.with_stdout(print => report.print_totals(found, scheme, style, local, print))
}

fn describe(path: Path, local: Zone) {
  history = Store.open(path)
  Console.print(report.description(history, unbroken.count(history), local))
}

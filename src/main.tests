// What the tests in commands/ share: simulated machines that run the real main, and the answers
// that its commands give.

import codec
import server/scenarios { CommandResult, read_file_bytes, run_command }
import ./samples { csv_of, wandering_rows }

// The reading for 04:00 was lost, and the one for 07:00 is blank.
pub const night = """
  time,temperature
  2026-01-31T00:00:00Z,5
  2026-01-31T01:00:00Z,4.5
  2026-01-31T02:00:00Z,-1.25
  2026-01-31T03:00:00Z,2
  2026-01-31T05:00:00Z,1
  2026-01-31T06:00:00Z,3
  2026-01-31T07:00:00Z,
  2026-01-31T08:00:00Z,4
  2026-01-31T09:00:00Z,12
  2026-01-31T10:00:00Z,18

  """

// What version 1 of the program wrote for the night.
pub fn old_house() -> List<u8> {
  hex = "5350454c4c5301901c04080403068098ea970d901c01f003a7c301c41307990ba09188442ab526"
    + "b8aa0a0000000000ca2c0e00000000004cb81375"
  codec.from_hex(hex) else panic("that's hex")
}

// Runs a test's commands on a machine that has only these files.
pub fn with_machine(files: [(Str, [u8])] = [], scene: fn()) {
  scenarios.run(main, autostart: false, files: files, scene)
}

// The store `house` has the night in it.
pub fn with_house(scene: fn()) {
  files: [(Str, [u8])] = [
    ("night.csv", night),
    ("found.csv", "2026-01-31 07:00,3.5\n2026-01-31 04:00,0\n2026-01-31 05:00,1\n"),
    ("later.csv", "2026-01-31 10:00,18\n2026-01-31 11:00,21\n"),
  ]

  with_machine(files, () => {
    expect run_command("add house night.csv --every 1h") == added(9, 9)
    scene()
  })
}

// The store `barn` has all but the last 20 rows, and is just large enough for one add in place.
pub fn with_barn(scene: fn([Row])) {
  rows = wandering_rows(4, 2 * page.max_rows + 20, 5000, 0)
  files: [(Str, [u8])] = [
    ("barn", store.encode(page.pack_all(rows[..rows.size - 20], 60), 60)),
    ("next.csv", csv_of(rows[rows.size - 30..rows.size - 10])),
    ("last.csv", csv_of(rows.last_items(20))),
  ]

  with_machine(files, () => scene(rows))
}

pub fn bytes_of(name: Str) -> List<u8> { read_file_bytes(name) else panic("the file is there") }

pub fn printed(text: Str) -> CommandResult { CommandResult { stdout: "{text}\n" } }

pub fn added(count: Int, total: Int) -> CommandResult {
  noun = if count == 1 { "reading" } else { "readings" }
  printed("added {count} {noun}, {total.with_commas()} in all")
}

fn warned(warning: Str, answer: CommandResult) -> CommandResult {
  CommandResult { ..answer, stderr: "spells: warning: {warning}\n{answer.stderr}" }
}

pub fn left_out(line_number: Int, answer: CommandResult) -> CommandResult {
  advice = "use --finished if the log is complete"
  warned("line {line_number} is unfinished, so it's left out ({advice})", answer)
}

pub fn spaced(step: Str, interval: Str, answer: CommandResult) -> CommandResult {
  warned("these rows are about {step} apart, but gaps are judged by --every {interval}", answer)
}

pub fn refused(message: Str) -> CommandResult {
  CommandResult { exit_code: 1, stderr: "spells: {message}\n" }
}

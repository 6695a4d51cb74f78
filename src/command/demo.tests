// Runs the real main on a simulated machine that has the demo's files.
import server/scenarios { CommandResult, run_command, write_file }
import ../main
import ./statement_parts { lines_about, lines_of, without_invoice }

pub const demo_tariffs: Str = embed "../../demo/tariffs.json"
pub const demo_quotes: Str = embed "../../demo/quotes.jsonl"
pub const demo_events: Str = embed "../../demo/events.jsonl"
pub const demo_statement: Str = embed "../../demo/statement.txt"

// The liftgate's prices, as the demo's tariffs spell them.
pub const demo_liftgate: Str = `{"per_hundredweight": 6.50, "minimum": 45, "maximum": 225}`

// The lines of one of the demo's files that are about this shipment.
pub fn only(shipment: Str, file: Str) -> Text {
  file.lines().filter(line => line.contains("\"{shipment}\"")).join("\n")
}

// The lines that are about any other.
pub fn all_but(shipment: Str, file: Str) -> Text {
  file.lines().filter(line => not line.contains("\"{shipment}\"")).join("\n")
}

pub fn with_demo(scene: fn()) {
  files = [
    ("tariffs", demo_tariffs.bytes),
    ("quotes", demo_quotes.bytes),
    ("events", demo_events.bytes),
  ]
  scenarios.run(main.main, autostart: false, files: files, scene)
}

pub const noon: Str = `"2027-01-05T12:00:00Z"`
pub const noon_in_new_york: Str = `"2027-01-05T07:00:00-05:00"`

// `closes` is JSON.
pub fn quotes_closing(closes: Str) -> Text {
  demo_quotes.replace(`"S2",`, `"S2","closes":` + closes + ",")
}

pub fn with_s2_closing_at_noon(scene: fn()) {
  with_demo(() => {
    write_file("quotes", quotes_closing(noon))
    scene()
  })
}

pub fn refused(message: Str) -> CommandResult {
  CommandResult { exit_code: 2, stderr: "rebill: {message}\n" }
}

// What's printed about S2, when these events hold nothing up.
pub fn s2_lines(events: Str) -> List<Text> {
  run = run_command("tariffs quotes -", input: events)
  expect (run.exit_code, run.stderr) == (0, "")
  lines_about("S2", lines_of(run.stdout))
}

// S2's statement, without the two invoices.
pub fn s2_summary(events: Str) -> List<Text> {
  lines = s2_lines(events)
  if lines[0].ends_with(" stands") { return lines }
  without_invoice("billed", without_invoice("quoted", lines))
}

// Runs the command with a ledger, as a clerk does each day.
import server/scenarios { CommandResult, run_command, write_file }
import ./event_lines { forklift }
import ./statement_parts { lines_of }

pub const nothing_due = "total: 0 to post, charges $0.00, credits $0.00, 0 held\n"

// Returns the statement and then the JSON, which end the same way.
pub fn run_with(ledger: Str, events: Str) -> (CommandResult, Text) {
  write_file("ledger", ledger)
  run = run_command("--ledger ledger tariffs quotes -", input: events)
  as_json = run_command("--json --ledger ledger tariffs quotes -", input: events)
  expect (as_json.exit_code, as_json.stderr) == (run.exit_code, run.stderr)
  (run, as_json.stdout)
}

pub fn expect_nothing_due(ledger: Str, events: Str) {
  expect run_with(ledger, events) == (CommandResult { stdout: nothing_due }, "")
}

// Does the clerk's daily routine, and returns the statement.
pub fn post(edit ledger: Text, events: Str) -> List<Text> {
  (run, output) = run_with(ledger, events)
  expect (run.exit_code, run.stderr) == (0, "")
  ledger += output
  expect_nothing_due(ledger, events)
  lines_of(run.stdout)
}

pub fn after_forklift() -> Text {
  var ledger = ""
  expect post(edit ledger, forklift())[0] == "S2: posting 1, charge $61.50, from $246.00 to $307.50"
  ledger
}

// Returns the statement. The output is appended to the ledger, and changes nothing.
pub fn expect_s2_held(ledger: Str, events: Str, reason: Str) -> List<Text> {
  (run, output) = run_with(ledger, events)
  expect (run.exit_code, run.stderr) == (1, "rebill: held 1 of 3 shipments\n")
  held = `{"type":"held","shipment":"S2","reason":` + reason + "}"
  expect output.lines().filter(line => line.contains("S2")) == [held]
  expect run_with(ledger + output, events).1 == held + "\n"
  lines_of(run.stdout)
}

// The command: it reads the inputs, and prints what the library in freight/ makes of them.
must only panic explicitly

import cli
import io
import json { Json }
import system
import ./freight/adjustment { Quote }
import ./freight/batch { Outcome }
import ./freight/due { Due, whats_due }
import ./freight/events { Event }
import ./freight/ledger { LedgerLine }
import ./freight/tariff { Tariffs }
import ./statement { due_statement, statement, total_line }

// Prints each shipment's net adjustment. Exits with 1 if a shipment is held, and with 2 if an input
// is refused.
data Options {
  as_json: Bool,           // print a line of JSON for each shipment
  ledger: cli.File?,       // print only what's due, given this file of earlier runs' JSON
  tariffs: cli.File,       // a JSON object of rate tables, by name
  quotes: cli.File,        // one quote on each line, in JSON
  events: cli.FileOrDash,  // one event on each line, in JSON, or - for standard input
}

Options is cli.Cli {
  as_json as "--json",
  ledger as "--ledger LEDGER",
  tariffs as "TARIFFS",
  quotes as "QUOTES",
  events as "EVENTS"
}

type BadInput { message: Text }

fn bad_input(source: [u8], place: Str, error: json.Error) -> BadInput {
  field = if error.path.is_empty() { "" } else { "{error.path}: " }

  // The JSON reader calls a lone line "line 1", wherever in its file that line is.
  full_reason = "{error.reason}"
  reason = if source.has('\n') { full_reason[..] } else { full_reason.trim_prefix("line 1: ") }
  BadInput { message: "{place}: {field}{reason}" }
}

// Unknown fields are refused, since a misspelled discount would otherwise be billed as none.
fn decode<T: Json + Owned>(source: [u8], place: Str) -> T {
  json.decode_strict<T>(source) catch error { fail bad_input(source, place, error) }
}

// A bad line stops the run. It might have been a withdrawal, so no bill would be safe without it.
fn read_lines<T: Json + Owned>(take input: io.Reader, name: Str) -> List<T> {
  var items = List<T>(), line_number = 0
  input.each_line(line => {
    line_number += 1
    if not line.trim().is_empty() { items.push(decode<T>(line, "{name}, line {line_number}")) }
  })

  items
}

// Each has one entry for every shipment.
type Results = outcomes(List<Outcome>) | dues(List<Due>)

fn rebill_files(options: Options) -> Results {
  tariffs = decode<Tariffs>(io.read(options.tariffs.path()), "tariffs")
  quotes = read_lines<Quote>(io.reader(options.quotes.path()), "quotes")
  reported = read_lines<Event>(io.reader_or_stdin(options.events.path()), "events")
  file = options.ledger else return :outcomes(batch.rebill_all(tariffs, quotes, reported))
  lines = read_lines<LedgerLine>(io.reader(file.path()), "ledger")
  :dues(whats_due(tariffs, quotes, reported, lines))
}

fn output_for(outcome: Outcome, options: Options) -> Text {
  if options.as_json { json.encode(outcome) + "\n" } else { statement(outcome) }
}

fn output_for_due(due: Due, options: Options) -> Text {
  if not options.as_json { return due_statement(due) }
  if due.ledger_line() is some(line) { json.encode(line) + "\n" } else { "" }
}

fn print(results: Results, options: Options) {
  io.with_stdout(add => match results {
    :outcomes(outcomes) => for outcome in outcomes { add(output_for(outcome, options)) }
    :dues(dues) => {
      for due in dues { add(output_for_due(due, options)) }
      if not options.as_json { add(total_line(dues)) }
    }
  })
}

fn main() -> u8 {
  options = cli.read<Options>("rebill", reject_repeats: true) catch e { return cli.report(e) }
  results = rebill_files(options) catch e {
    return match e {
      BadInput(bad) => io.report(2, "rebill: {system.unquoted_line(bad.message)}")
      io.Error(reason) => io.report(2, "rebill: {reason}")
    }
  }

  print(results, options) catch e { return io.report(3, "rebill: the output is incomplete: {e}") }

  (held, shipments) = match results {
    :outcomes(outcomes) => (outcomes.count(outcome => outcome is :held(_)), outcomes.size)
    :dues(dues) => (dues.count(due => due is :held(_)), dues.size)
  }

  if held > 0 { io.report(1, "rebill: held {held} of {shipments} shipments") } else { 0 }
}

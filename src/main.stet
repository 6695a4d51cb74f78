// The command: it reads the inputs, and prints what the library in freight/ makes of them.
must only panic explicitly

import cli
import io
import json { Json }
import system
import ./freight/batch { Outcome }
import ./freight/due { Due, whats_due }
import ./freight/events { Event }
import ./freight/ledger { LedgerLine }
import ./freight/quote { Quote }
import ./freight/tariff { Tariffs }
import ./statement { due_statement, statement, total_line }

// Prints each shipment's net adjustment. Exits with 1 if a shipment is held, and with 2 if an input
// is refused.
data Options {
  as_json: Bool,           // print a line of JSON for each shipment
  ledger: cli.File?,       // print only what's due, given this file of earlier runs' JSON
  tariffs: cli.File,       // a JSON object of rate tables, by name
  quotes: cli.File,        // one quote on each line, in JSON
  events: cli.FileOrDash,  // one event on each line, in JSON, or - for standard input
}

Options is cli.Cli {
  as_json as "--json",
  ledger as "--ledger LEDGER",
  tariffs as "TARIFFS",
  quotes as "QUOTES",
  events as "EVENTS"
}

type BadInput { message: Text }

fn bad_input(source: [u8], place: Str, error: json.Error) -> BadInput {
  field = if error.path.is_empty() { "" } else { "{error.path}: " }

  // The JSON reader calls a lone line "line 1", wherever in its file that line is.
  full_reason = "{error.reason}"
  reason = if source.has('\n') { full_reason[..] } else { full_reason.trim_prefix("line 1: ") }
  BadInput { message: "{place}: {field}{reason}" }
}

// Unknown fields are refused, since a misspelled discount would otherwise be billed as none.
fn decode<T: Json + Owned>(source: [u8], place: Str) -> T {
  json.decode_strict<T>(source) catch error { fail bad_input(source, place, error) }
}

// A bad line stops the run. It might have been a withdrawal, so no bill would be safe without it.
fn read_lines<T: Json + Owned>(take input: io.Reader, name: Str) -> List<T> {
  var items = List<T>(), line_number = 0
  input.each_line(line => {
    line_number += 1
    if not line.trim().is_empty() { items.push(decode<T>(line, "{name}, line {line_number}")) }
  })

  items
}

// The library gives one of these for each shipment: an Outcome, or with a ledger a Due.
trait Answer {
  is_held(self) -> Bool
  json_line(self) -> Text
  statement(self) -> Text
}

Outcome is Answer {
  fn is_held(self) -> Bool { self is :held(_) }
  fn json_line(self) -> Text { json.encode(self) + "\n" }
  fn statement(self) -> Text { statement(self) }
}

Due is Answer {
  fn is_held(self) -> Bool { self is :held(_) }
  fn json_line(self) -> Text { @ledger_line().map(line => json.encode(line) + "\n") else "" }
  fn statement(self) -> Text { due_statement(self) }
}

// Returns the exit code. A statement ends with `footer`, which is told how many shipments are held.
fn print<T: Answer>(answers: [T], as_json: Bool, footer: fn(Int) -> Text) -> u8 {
  held = answers.count(answer => answer.is_held())
  io.with_stdout(add => {
    for answer in answers {
      add(if as_json { answer.json_line() } else { answer.statement() })
    }

    if not as_json { add(footer(held)) }
  }) catch e {
    return io.report(3, "rebill: the output is incomplete: {e}")
  }

  if held > 0 {
    io.report(1, "rebill: held {held} of {answers.size} shipments")
  } else {
    0
  }
}

// Returns the exit code, or fails if an input is refused.
fn rebill_files(options: Options) -> u8 {
  tariffs = decode<Tariffs>(io.read(options.tariffs.path()), "tariffs")
  quotes = read_lines<Quote>(io.reader(options.quotes.path()), "quotes")
  reported = read_lines<Event>(io.reader_or_stdin(options.events.path()), "events")
  if options.ledger is some(file) {
    lines = read_lines<LedgerLine>(io.reader(file.path()), "ledger")
    dues = whats_due(tariffs, quotes, reported, lines)
    print(dues, options.as_json, held => total_line(dues, held))
  } else {
    print(batch.rebill_all(tariffs, quotes, reported), options.as_json, _ => "")
  }
}

fn main() -> u8 {
  options = cli.read<Options>("rebill", reject_repeats: true) catch e { return cli.report(e) }
  rebill_files(options) catch e {
    match e {
      BadInput(bad) => io.report(2, "rebill: {system.unquoted_line(bad.message)}")
      io.Error(reason) => io.report(2, "rebill: {reason}")
    }
  }
}

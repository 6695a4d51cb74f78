// Writes an outcome, or what's due, for a person to read.
import decimal
import printf
import ./freight/adjustment { Adjustment, Hold }
import ./freight/audit { Audit, Reason }
import ./freight/batch { Outcome }
import ./freight/due { Due }
import ./freight/events { Finding, Reading, SentSides }
import ./freight/invoice { Invoice }
import ./freight/ledger { Difference, Posting }
import ./freight/units { Dollars }

pub fn statement(outcome: Outcome) -> Text {
  lines: List<Text> = match outcome {
    :adjustment(adjustment) => adjustment_lines(adjustment)
    :held(held) => ["{held.shipment}: HELD, because {hold_text(held.reason)}"]
  }

  joined(lines)
}

pub fn due_statement(due: Due) -> Text {
  match due {
    :post(posting, billed, warnings) =>
      joined(posting_lines(posting, billed) + audit_lines(warnings))
    :nothing(shipment, warnings) => {
      lines = audit_lines(warnings)
      if lines.is_empty() { "" } else { joined(["{shipment}: nothing to post"] + lines) }
    }
    :held(held) => statement(:held(held))
  }
}

pub fn total_line(dues: [Due], held: Int) -> Text {
  // In cents. Many of the largest shipments add up to more than Dollars can hold.
  amounts = dues.filter_map(due => if due is :post(posting, _, _) {
    i128(posting.amount.units)
  } else {
    none
  })

  charges = decimal.text(amounts.sum(cents => max(cents, 0)), 2).with_commas()
  credits = decimal.text(amounts.sum(cents => max(-cents, 0)), 2).with_commas()
  "total: {amounts.size} to post, charges ${charges}, credits ${credits}, {held} held\n"
}

// Names come from the input, and one with a line break could forge a line.
fn joined(lines: [Text]) -> Text {
  lines.map(line => printf.replace_control_chars(line) + "\n").join("")
}

fn posting_lines(posting: Posting, billed: Invoice) -> List<Text> {
  change = change_text(posting.amount, posting.from, posting.to)
  var lines: List<Text> = ["{posting.shipment}: posting {posting.number}, {change}"]
  lines += invoice_lines("billed", billed)
  for reading in posting.cites { lines.push("  cites {reading_text(reading)}") }
  for drop in posting.drops {
    winner = drop.governing.map(reading => " by {reading_text(reading)}") else ""
    lines.push("  drops {reading_text(drop.reading)}: {reason_text(drop.reason)}{winner}")
  }

  lines
}

fn adjustment_lines(adjustment: Adjustment) -> List<Text> {
  var lines: List<Text> = ["{adjustment.shipment}: {headline(adjustment)}"]
  if not adjustment.cited.is_empty() {
    lines += invoice_lines("quoted", adjustment.quoted)
    lines += invoice_lines("billed", adjustment.billed)
  }

  for reading in adjustment.cited { lines.push("  cites {reading_text(reading)}") }
  lines + audit_lines(adjustment.audit)
}

fn audit_lines(audit: Audit) -> List<Text> {
  var lines = List<Text>()
  for entry in audit.uncited {
    lines.push("  {reason_text(entry.reason)}: {reading_text(entry.reading)}")
  }

  for id in audit.reused_ids { lines.push("  different readings have the id {id}") }
  for id in audit.unmatched_withdrawals {
    lines.push("  {id} was withdrawn, but hasn't been reported")
  }

  for named in audit.unmatched_device_withdrawals {
    lines.push("  {named.id} was withdrawn for {named.device}, which hasn't reported it")
  }

  lines
}

fn headline(adjustment: Adjustment) -> Text {
  if adjustment.cited.is_empty() {
    "the quote of {money(adjustment.quoted.total)} stands"
  } else if adjustment.net == 0 {
    "corrected, and still {money(adjustment.billed.total)}"
  } else {
    change_text(adjustment.net, adjustment.quoted.total, adjustment.billed.total)
  }
}

fn change_text(amount: Difference, from: Dollars, to: Dollars) -> Text {
  kind = if amount > 0 { "charge" } else { "credit" }
  "{kind} {money(amount.abs())}, from {money(from)} to {money(to)}"
}

fn invoice_lines(label: Str, invoice: Invoice) -> List<Text> {
  ["  {label}: {load_text(invoice)}", "          {charges_text(invoice)}"]
}

fn load_text(invoice: Invoice) -> Text {
  rate = if invoice.bracket_from > invoice.pounds { "billed as" } else { "in the bracket from" }
  classes = invoice.pallets.map(pallet => "{pallet.id} class {pallet.class}").join(", ")
  "{invoice.zone}, {number(invoice.pounds)} lb {rate} {number(invoice.bracket_from)} lb, {classes}"
}

fn charges_text(invoice: Invoice) -> Text {
  var text = "linehaul {money(invoice.linehaul)} + fuel {money(invoice.fuel)}"
  if invoice.overlength > 0 { text.add(" + overlength {money(invoice.overlength)}") }
  for line in invoice.services { text.add(" + {line.service} {money(line.charge)}") }
  text
}

fn reading_text(reading: Reading) -> Text {
  standing = if reading.certified { "certified" } else { "uncertified" }
  "{reading.id}, {finding_text(reading.finding)} ({standing} {reading.device}, {reading.at})"
}

fn finding_text(finding: Finding) -> Text {
  match finding.stand_in() {
    :weight(weighing) => "{weighing.pallet} weighs {weighing.pounds} lb"
    :dimensions(scan) => "{scan.pallet} measures {dimensions_text(scan.inches)} in"
    :zone(destination) => "delivered to {destination.zone}"
    :service(use) => "{use.service} {if use.provided { "provided" } else { "not provided" }}"
  }
}

fn dimensions_text(inches: SentSides) -> Text {
  "{inches.length} x {inches.width} x {inches.height}"
}

table reason_text(reason: Reason) -> Str {
  :agrees_with_quote => "agrees with the quote"
  :outranked         => "outranked"
  :withdrawn         => "withdrawn"
  :unknown_pallet    => "no such pallet in the quote"
  :late              => "late"
}

fn hold_text(hold: Hold) -> Text {
  match hold {
    :unknown_tariff(name) => "there's no tariff named {name}"
    :unknown_zone(name) => "its tariff has no zone named {name}"
    :unknown_service(name) => "its tariff has no service named {name}"
    :quote_mismatch(totals) =>
      "it was quoted {money(totals.quoted)}, but its tariff gives {money(totals.by_tariff)}"
    :unclear_withdrawal(id) =>
      "the withdrawal of {id} names no device, and more than one used that id"
    :impossible_reading(id) => "reading {id} is impossible"
    :conflicting_quotes => "it has quotes that differ"
    :no_quote => "it has no quote"
    :broken_ledger(number) => "its ledger is broken at posting {number}"
    :missing_event(id) => "its ledger names reading {id}, and the events lack it or its withdrawal"
  }
}

fn money(amount: Dollars) -> Text { "${amount.text().with_commas()}" }

fn number<D: Decimal>(value: D) -> Text { value.text().without_trailing_zeros() }

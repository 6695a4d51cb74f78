// Writes an outcome for a person to read.
import printf
import ./freight/adjustment { Adjustment, Hold }
import ./freight/audit { Reason }
import ./freight/batch { Outcome }
import ./freight/events { Finding, Reading, SentSides }
import ./freight/invoice { Invoice }
import ./freight/units { Dollars }

pub fn statement(outcome: Outcome) -> Text {
  lines: List<Text> = match outcome {
    :adjustment(adjustment) => adjustment_lines(adjustment)
    :held(held) => ["{held.shipment}: HELD, because {hold_text(held.reason)}"]
  }

  // Names come from the input, and one with a line break could forge a line.
  lines.map(line => printf.replace_control_chars(line) + "\n").join("")
}

fn adjustment_lines(adjustment: Adjustment) -> List<Text> {
  var lines: List<Text> = ["{adjustment.shipment}: {headline(adjustment)}"]
  if not adjustment.cited.is_empty() {
    lines.push("  quoted: {load_text(adjustment.quoted)}")
    lines.push("          {charges_text(adjustment.quoted)}")
    lines.push("  billed: {load_text(adjustment.billed)}")
    lines.push("          {charges_text(adjustment.billed)}")
  }

  for reading in adjustment.cited { lines.push("  cites {reading_text(reading)}") }
  for entry in adjustment.audit.uncited {
    lines.push("  {reason_text(entry.reason)}: {reading_text(entry.reading)}")
  }

  for id in adjustment.audit.reused_ids { lines.push("  different readings have the id {id}") }
  for id in adjustment.audit.unmatched_withdrawals {
    lines.push("  {id} was withdrawn, but hasn't been reported")
  }

  for named in adjustment.audit.unmatched_device_withdrawals {
    lines.push("  {named.id} was withdrawn for {named.device}, which hasn't reported it")
  }

  lines
}

fn headline(adjustment: Adjustment) -> Text {
  totals = "from {money(adjustment.quoted.total)} to {money(adjustment.billed.total)}"
  if adjustment.cited.is_empty() {
    "the quote of {money(adjustment.quoted.total)} stands"
  } else if adjustment.net > 0 {
    "charge {money(adjustment.net)}, {totals}"
  } else if adjustment.net < 0 {
    "credit {money(-adjustment.net)}, {totals}"
  } else {
    "corrected, and still {money(adjustment.billed.total)}"
  }
}

fn load_text(invoice: Invoice) -> Text {
  rate = if invoice.bracket_from > invoice.pounds { "billed as" } else { "in the bracket from" }
  classes = invoice.pallets.map(pallet => "{pallet.id} class {pallet.class}").join(", ")
  "{invoice.zone}, {number(invoice.pounds)} lb {rate} {number(invoice.bracket_from)} lb, {classes}"
}

fn charges_text(invoice: Invoice) -> Text {
  var text = "linehaul {money(invoice.linehaul)} + fuel {money(invoice.fuel)}"
  if invoice.overlength > 0 { text.add(" + overlength {money(invoice.overlength)}") }
  for line in invoice.services { text.add(" + {line.service} {money(line.charge)}") }
  text
}

fn reading_text(reading: Reading) -> Text {
  standing = if reading.certified { "certified" } else { "uncertified" }
  "{reading.id}, {finding_text(reading.finding)} ({standing} {reading.device}, {reading.at})"
}

fn finding_text(finding: Finding) -> Text {
  match finding.stand_in() {
    :weight(weighing) => "{weighing.pallet} weighs {weighing.pounds} lb"
    :dimensions(scan) => "{scan.pallet} measures {dimensions_text(scan.inches)} in"
    :zone(destination) => "delivered to {destination.zone}"
    :service(use) => "{use.service} {if use.provided { "provided" } else { "not provided" }}"
  }
}

fn dimensions_text(inches: SentSides) -> Text {
  "{inches.length} x {inches.width} x {inches.height}"
}

table reason_text(reason: Reason) -> Str {
  :agrees_with_quote => "agrees with the quote"
  :outranked         => "outranked"
  :withdrawn         => "withdrawn"
  :unknown_pallet    => "no such pallet in the quote"
}

fn hold_text(hold: Hold) -> Text {
  match hold {
    :unknown_tariff(name) => "there's no tariff named {name}"
    :unknown_zone(name) => "its tariff has no zone named {name}"
    :unknown_service(name) => "its tariff has no service named {name}"
    :quote_mismatch(totals) =>
      "it was quoted {money(totals.quoted)}, but its tariff gives {money(totals.by_tariff)}"
    :unclear_withdrawal(id) =>
      "the withdrawal of {id} names no device, and more than one used that id"
    :impossible_reading(id) => "reading {id} is impossible"
    :conflicting_quotes => "it has quotes that differ"
    :no_quote => "it has no quote"
    :broken_ledger(number) => "its ledger is broken at posting {number}"
    :missing_event(id) => "its ledger names reading {id}, and the events lack it or its withdrawal"
  }
}

fn money(amount: Dollars) -> Text { "${amount.text().with_commas()}" }

fn number<D: Decimal>(value: D) -> Text { value.text().without_trailing_zeros() }

// Picks out the parts of a printed statement by what they say.

pub fn lines_of(printed: Str) -> List<Text> { printed.lines().map(line => Text(line)) }

// The first line about each shipment, and the total if there is one.
pub fn headlines(lines: [Text]) -> List<Text> { lines.filter(line => not line.starts_with(" ")) }

// The shipment's headline, and the lines that are indented under it.
pub fn lines_about(shipment: Str, lines: [Text]) -> List<Text> {
  var own = List<Text>(), is_own = false
  for line in lines {
    if not line.starts_with(" ") { is_own = line.starts_with("{shipment}: ") }
    if is_own { own.push(line) }
  }

  own
}

// The two lines that show what's billed: the load, and then its charges.
pub fn billed_invoice(lines: [Text]) -> List<Text> {
  at = lines.find_where(line => line.starts_with("  billed: ")) else panic("nothing is billed")
  [lines[at], lines[at + 1]]
}

// Leaves out the invoice that has to come straight after the headline. It's "quoted" or "billed".
pub fn without_invoice(label: Str, lines: [Text]) -> List<Text> {
  [headline, load, charges, ..] = lines else panic("there's no invoice")
  expect load.starts_with("  {label}: ") and charges.starts_with("          linehaul ")
  [headline] + lines[3..]
}

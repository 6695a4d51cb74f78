// Turns corrected weights, dimensions and delivery details into adjusted freight invoices. This is
// all that another project sees. The work is done in src/freight, where each name is described.

pub module

must not panic

import ./src/freight/adjustment
import ./src/freight/audit
import ./src/freight/batch
import ./src/freight/due
import ./src/freight/events
import ./src/freight/invoice
import ./src/freight/ledger
import ./src/freight/linehaul
import ./src/freight/measurement
import ./src/freight/quote
import ./src/freight/tariff
import ./src/freight/tolerance
import ./src/freight/units
import ./src/freight/withdrawals

// Works out the shipment's net adjustment from everything that has been reported so far. Other
// shipments' events are ignored.
pub fn rebill(tariffs: Tariffs, quote: Quote, reported: [Event]) -> Adjustment fails Hold {
  // So all that's claimed of `adjustment.rebill` holds of this.
  claim if adjustment.rebill(tariffs, quote, reported) returns found {
    succeeds and result == found
  }

  claim if adjustment.rebill(tariffs, quote, reported) fails hold { fails hold }

  adjustment.rebill(tariffs, quote, reported)
}

// Returns one outcome for each shipment that a quote or an event names, in order of their names.
pub fn rebill_all(tariffs: Tariffs, quotes: [Quote], reported: [Event]) -> List<Outcome> {
  claim result == batch.rebill_all(tariffs, quotes, reported)

  batch.rebill_all(tariffs, quotes, reported)
}

// Returns what's due for each of those shipments, given the ledger's lines so far. Append each
// one's `ledger_line()` to the ledger.
pub fn whats_due(
  tariffs: Tariffs,
  quotes: [Quote],
  reported: [Event],
  lines: [LedgerLine],
) -> List<Due> {
  claim result == due.whats_due(tariffs, quotes, reported, lines)

  due.whats_due(tariffs, quotes, reported, lines)
}

// The rate tables.
pub type Tariffs = tariff.Tariffs
pub type Tariff = tariff.Tariff
pub type Classes = tariff.Classes
pub type DensityClass = tariff.DensityClass
pub type Density = tariff.Density
pub type Zone = tariff.Zone
pub type Brackets = tariff.Brackets
pub type Bracket = tariff.Bracket
pub type BracketWeight = tariff.BracketWeight
pub type Services = tariff.Services
pub type Service = tariff.Service
pub type OverlengthTiers = tariff.OverlengthTiers
pub type OverlengthTier = tariff.OverlengthTier
pub type Tolerance = tolerance.Tolerance

// A quote.
pub type Quote = quote.Quote
pub type Terms = invoice.Terms
pub type Load = invoice.Load
pub type Pallets = invoice.Pallets
pub type Pallet = invoice.Pallet

// What's reported.
pub type Event = events.Event
pub type Reading = events.Reading
pub type Withdrawal = events.Withdrawal
pub type Finding = events.Finding
pub type Weighing = events.Weighing
pub type Scan = events.Scan
pub type Destination = events.Destination
pub type ServiceUse = events.ServiceUse
pub type ImpossibleWeighing = events.ImpossibleWeighing
pub type ImpossibleScan = events.ImpossibleScan

// What a device sent, which `Finding.from_sent` takes.
pub type SentFinding = events.SentFinding
pub type SentWeighing = events.SentWeighing
pub type SentScan = events.SentScan
pub type SentSides = events.SentSides
pub type Measurement = measurement.Measurement

// What comes back.
pub type Outcome = batch.Outcome
pub type Held = batch.Held
pub type Adjustment = adjustment.Adjustment
pub type Net = adjustment.Net
pub type Hold = adjustment.Hold
pub type Mismatch = adjustment.Mismatch
pub type Invoice = invoice.Invoice
pub type ServiceCharge = invoice.ServiceCharge
pub type Charge = invoice.Charge
pub type Total = invoice.Total
pub type ClassedPallets = linehaul.ClassedPallets
pub type ClassedPallet = linehaul.ClassedPallet
pub type Audit = audit.Audit
pub type Uncited = audit.Uncited
pub type Reason = audit.Reason
pub type DeviceId = withdrawals.DeviceId

// What's due, and the ledger.
pub type Due = due.Due
pub type LedgerLine = ledger.LedgerLine
pub type Posting = ledger.Posting
pub type PostingNumber = ledger.PostingNumber
pub type Balance = ledger.Balance
pub type Difference = ledger.Difference
pub type Drop = ledger.Drop

// Names and quantities.
pub type Name = units.Name
pub type Pounds = units.Pounds
pub type PalletWeight = units.PalletWeight
pub type Inches = units.Inches
pub type Side = units.Side
pub type Dimensions = units.Dimensions
pub type Dollars = units.Dollars
pub type Price = units.Price
pub type Percentage = units.Percentage
pub type Percent = units.Percent
pub type PoundsPerCubicFoot = units.PoundsPerCubicFoot

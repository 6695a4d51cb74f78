// What a shipper declared and was quoted, and its JSON.
import json { Json }
import ./invoice { Load, Terms }
import ./nullable { Nullable }
import ./units { Dollars, Name }

pub data Quote {
  shipment: Name,
  tariff: Name,
  terms: Terms,
  declared: Load,
  total: Dollars?,         // If it's given, it has to be what the tariff makes of the rest.
  closes: Moment? = none,  // A reading that's taken after this is late, and isn't billed on.
}

pub Quote is Json

// A quote's JSON. A sender that lost the closing time mustn't be taken to mean that there's none,
// so only the total may be null.
data SentQuote {
  shipment: Name,
  tariff: Name,
  terms: Terms,
  declared: Load,
  total: Nullable<Dollars>,
  closes: Moment?,
}

pub SentQuote is Json { null_is_none = false }

pub Quote is StandIn {
  fn from_stand_in(take sent: SentQuote) -> Quote? {
    SentQuote { shipment, tariff, terms, declared, total, closes } = take sent
    Quote { shipment, tariff, terms, declared, total: nullable.value_of(total), closes }
  }

  fn stand_in(self) -> SentQuote {
    Quote { shipment, tariff, terms, declared, total, closes } = self
    SentQuote { shipment, tariff, terms, declared, total: nullable.field_for(total), closes }
  }
}

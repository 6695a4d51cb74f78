// Writes events for the demo's shipment S2, as lines of JSON. Times are on 2027-01-05, in UTC.
// Numbers are text, so that a test chooses how they're spelled.

pub fn reading(id: Str, device: Str, is_certified: Bool, time: Str, finding: Str) -> Text {
  `{"type":"reading","shipment":"S2",`
    + "\"id\":\"{id}\",\"device\":\"{device}\",\"certified\":{is_certified},"
    + "\"at\":\"2027-01-05T{time}:00Z\",\"finding\":{finding}}\n"
}

pub fn certified(id: Str, time: Str, finding: Str, device: Str = "scale-7") -> Text {
  reading(id, device, true, time, finding)
}

pub fn uncertified(id: Str, time: Str, finding: Str, device: Str = "forklift-2") -> Text {
  reading(id, device, false, time, finding)
}

pub fn withdrawal(id: Str) -> Text {
  "\{\"type\":\"withdrawal\",\"shipment\":\"S2\",\"id\":\"{id}\"}\n"
}

pub fn withdrawal_for(device: Str, id: Str) -> Text {
  "\{\"type\":\"withdrawal\",\"shipment\":\"S2\",\"id\":\"{id}\",\"device\":\"{device}\"}\n"
}

// The four kinds of finding.

pub fn weight(pounds: Str, pallet: Str = "P1") -> Text {
  "\{\"of\":\"weight\",\"pallet\":\"{pallet}\",\"pounds\":{pounds}}"
}

pub fn size(length: Str, width: Str, height: Str, pallet: Str = "P1") -> Text {
  inches = "\{\"length\":{length},\"width\":{width},\"height\":{height}}"
  "\{\"of\":\"dimensions\",\"pallet\":\"{pallet}\",\"inches\":{inches}}"
}

pub fn zone(name: Str) -> Text { "\{\"of\":\"zone\",\"zone\":\"{name}\"}" }

pub fn service(name: Str, provided: Bool) -> Text {
  "\{\"of\":\"service\",\"service\":\"{name}\",\"provided\":{provided}}"
}

// Readings that many tests use. S2 was quoted $246.00 for 600 lb, with no services.

pub fn scale() -> Text { certified("c", "08:00", weight("700.00")) }

pub fn forklift() -> Text { uncertified("f", "09:00", weight("750.00")) }

pub fn driver_liftgate(time: Str) -> Text {
  uncertified("s", time, service("liftgate", true), device: "driver-31")
}

// The event's reading, as a posting gives it.
pub fn cited_form(event: Str) -> Text {
  event.trim().replace(`"type":"reading",`, "").replace(":00Z", ":00.000Z")
}

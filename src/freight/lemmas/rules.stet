part of rules

proof fn invoice_shows_load(invoice: Invoice, load: Load, finding: Finding) {
  require invoice.describes(load), reflects(load, finding)
  claim shows(invoice, finding)
}

# rebill

Turns corrected weights, dimensions and delivery details into adjusted freight invoices.
SPEC.md is the brief, and NOTES.md has the rules.

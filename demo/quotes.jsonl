{"shipment":"S1","tariff":"ltl-2027","terms":{"discount_percent":20,"fuel_percent":25},"declared":{"zone":"regional","pallets":{"P1":{"pounds":400,"inches":{"length":48,"width":40,"height":48}},"P2":{"pounds":300,"inches":{"length":48,"width":40,"height":36}}}},"total":567}
{"shipment":"S2","tariff":"ltl-2027","terms":{"discount_percent":20,"fuel_percent":25},"declared":{"zone":"local","pallets":{"P1":{"pounds":600,"inches":{"length":48,"width":40,"height":48}}}},"total":246}
{"shipment":"S3","tariff":"ltl-2027","terms":{"discount_percent":20,"fuel_percent":25},"declared":{"zone":"local","pallets":{"P1":{"pounds":1500,"inches":{"length":48,"width":40,"height":60}}},"services":["residential"]},"total":475}

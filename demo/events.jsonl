{"type":"reading","shipment":"S1","id":"w1","device":"scale-7","certified":true,"at":"2027-01-05T08:10:00Z","finding":{"of":"weight","pallet":"P1","pounds":585}}
{"type":"reading","shipment":"S1","id":"w2","device":"forklift-2","certified":false,"at":"2027-01-05T11:30:00Z","finding":{"of":"weight","pallet":"P1","pounds":660}}
{"type":"reading","shipment":"S1","id":"w1","device":"scale-7","certified":true,"at":"2027-01-05T08:10:00Z","finding":{"of":"weight","pallet":"P1","pounds":585}}
{"type":"reading","shipment":"S1","id":"d1","device":"scanner-1","certified":true,"at":"2027-01-05T08:12:00Z","finding":{"of":"dimensions","pallet":"P2","inches":{"length":40,"width":48,"height":42}}}
{"type":"reading","shipment":"S1","id":"s1","device":"driver-31","certified":false,"at":"2027-01-05T16:45:00Z","finding":{"of":"service","service":"liftgate","provided":true}}
{"type":"withdrawal","shipment":"S2","id":"w4"}
{"type":"reading","shipment":"S2","id":"w3","device":"scale-7","certified":true,"at":"2027-01-05T08:20:00Z","finding":{"of":"weight","pallet":"P1","pounds":608.5}}
{"type":"reading","shipment":"S2","id":"w4","device":"scale-9","certified":true,"at":"2027-01-05T13:00:00Z","finding":{"of":"weight","pallet":"P1","pounds":905}}
{"type":"reading","shipment":"S3","id":"w5","device":"scale-7","certified":true,"at":"2027-01-05T08:25:00Z","finding":{"of":"weight","pallet":"P1","pounds":1320}}

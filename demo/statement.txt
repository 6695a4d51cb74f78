S1: charge $32.53, from $567.00 to $599.53
  quoted: regional, 700 lb in the bracket from 500 lb, P1 class 125, P2 class 125
          linehaul $453.60 + fuel $113.40
  billed: regional, 885 lb billed as 1000 lb, P1 class 92.5, P2 class 125
          linehaul $433.60 + fuel $108.40 + liftgate $57.53
  cites d1, P2 measures 40 x 48 x 42 in (certified scanner-1, 2027-01-05T08:12:00.000Z)
  cites s1, liftgate provided (uncertified driver-31, 2027-01-05T16:45:00.000Z)
  cites w1, P1 weighs 585 lb (certified scale-7, 2027-01-05T08:10:00.000Z)
  outranked: w2, P1 weighs 660 lb (uncertified forklift-2, 2027-01-05T11:30:00.000Z)
S2: the quote of $246.00 stands
  agrees with the quote: w3, P1 weighs 608.5 lb (certified scale-7, 2027-01-05T08:20:00.000Z)
  withdrawn: w4, P1 weighs 905 lb (certified scale-9, 2027-01-05T13:00:00.000Z)
S3: credit $46.80, from $475.00 to $428.20
  quoted: local, 1500 lb in the bracket from 1000 lb, P1 class 70
          linehaul $312.00 + fuel $78.00 + residential $85.00
  billed: local, 1320 lb in the bracket from 1000 lb, P1 class 70
          linehaul $274.56 + fuel $68.64 + residential $85.00
  cites w5, P1 weighs 1320 lb (certified scale-7, 2027-01-05T08:25:00.000Z)

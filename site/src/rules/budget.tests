import ./fixtures { Sketch }
import ./second_chance { expiring }

test "all of each voucher is accounted for" (sketch: Sketch) {
  voyage = sketch.voyage()
  plan = Plan(voyage, 0)
  for voucher in voyage.vouchers {
    split = split_of_voucher(voucher.id, plan, expiring(voyage, plan, 0))
    expect split.total() == voucher.left and split.lasting >= 0
  }
}

test "all of the data on hand is accounted for" (sketch: Sketch) {
  (voyage, today) = (sketch.voyage(), 2)
  plan = Plan(voyage, today)
  on_hand = voyage.vouchers.filter(it => it.last_day >= today).sum(it => it.left)
  expect split_on(today, plan, expiring(voyage, plan, today)).total() == on_hand
}

import ./expiry { expiring_vouchers }
import ./fixtures { Sketch }

test "all of each voucher is accounted for" (sketch: Sketch) {
  (voyage, today) = (sketch.voyage(), sketch.today)
  plan = Plan(voyage, today)
  for voucher in voyage.vouchers {
    split = split_of_voucher(voucher.id, plan, expiring_vouchers(voyage, plan, today))
    expect split.total() == voucher.left and split.spare_past_port >= 0
  }
}

test "all of the data on hand is accounted for" (sketch: Sketch) {
  (voyage, today) = (sketch.voyage(), sketch.today)
  plan = Plan(voyage, today)
  on_hand = voyage.vouchers.filter(it => it.last_day >= today).sum(it => it.left)
  expect split_on(today, plan, expiring_vouchers(voyage, plan, today)).total() == on_hand
}

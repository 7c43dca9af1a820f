import ./fixtures { Sketch }
import ./second_chance { expiring }

test "all of each voucher is accounted for" (sketch: Sketch) {
  voyage = sketch.voyage()
  plan = Plan(voyage, 0)
  for voucher in voyage.vouchers {
    split = split_of_voucher(voucher.id, plan, expiring(voyage, plan, 0))
    expect split.total() == voucher.left and split.lasting >= 0
  }
}

fn three_vouchers() -> Wallet {
  Wallet([
    Voucher { id: 1, name: "late", left: 500, last_day: 20 },
    Voucher { id: 2, name: "soon", left: 100, last_day: 5 },
    Voucher { id: 3, name: "middle", left: 200, last_day: 10 },
  ])
}

fn described(draws: [Draw]) -> List<Text> {
  draws.map(draw => "{draw.amount} from {draw.voucher_name}")
}

test "the voucher that expires soonest pays first, whatever order they were listed in" {
  var wallet = three_vouchers()
  expect described(wallet.spend(150, 1)) == ["100 from soon", "50 from middle"]
  expect wallet.vouchers.map(voucher => voucher.left) == [0, 150, 500]
}

test "a voucher works on its last day, and not on the next" {
  var wallet = three_vouchers()
  expect wallet.usable_on(5) == 800 and wallet.usable_on(6) == 700
  expect described(wallet.spend(10, 5)) == ["10 from soon"]
  expect described(wallet.spend(10, 6)) == ["10 from middle"]
}

test "of two vouchers that expire together, the one listed first pays first" {
  var wallet = Wallet([
    Voucher { id: 1, name: "first", left: 50, last_day: 5 },
    Voucher { id: 2, name: "second", left: 50, last_day: 5 },
  ])

  expect described(wallet.spend(60, 5)) == ["50 from first", "10 from second"]
}

expect Wallet([]).usable_on(0) == 0

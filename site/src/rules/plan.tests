import ./fixtures { Sketch, promised_from, video, video_call, voucher, voyage_of }

fn described(plan: Plan) -> List<Text> {
  plan.steps.map(step => {
    draws = step.draws.map(draw => "{draw.amount / 1000} from {draw.voucher_name}")
    "day {step.need.day}: {draws.join(", ")}"
  })
}

test "calls and downloads are paid in the order of their days" {
  voyage = voyage_of(
    [voucher(1, 300, 12), voucher(2, 100, 4)],
    [video_call(1, 20, 9), video_call(2, 10, 2)],
    [video(1, 70, status: :scheduled(:full, 3)), video(2, 500)],
  )

  plan = Plan(voyage, 0)
  expect described(plan) == [
    "day 2: 50 from voucher 2",
    "day 3: 50 from voucher 2, 20 from voucher 1",
    "day 9: 100 from voucher 1",
  ]
  expect plan.left_over.vouchers.map(it => it.left) == [0, 180_000]
}

test "a call gets the whole minutes that there's data for" {
  plan = Plan(voyage_of([voucher(1, 63, 9)], [video_call(1, 20, 9)], []), 0)
  expect plan.missing_minutes(1) == 8
  expect plan.left_over.usable_on(9) == 3000
}

test "a download that doesn't fit takes nothing" {
  voyage = voyage_of([voucher(1, 60, 9)], [], [video(1, 70, status: :scheduled(:full, 3))])
  plan = Plan(voyage, 0)
  expect plan.is_stranded(1) and plan.left_over.usable_on(3) == 60_000
}

test "what's overdue moves to today, and can't use the voucher that expired meanwhile" {
  voyage = voyage_of(
    [voucher(1, 500, 4), voucher(2, 100, 12)],
    [video_call(1, 20, 3)],
    [video(1, 25, status: :scheduled(:full, 2))],
  )

  expect described(Plan(voyage, 5)) == ["day 5: 25 from voucher 2", "day 5: 75 from voucher 2"]
  expect described(reservations(voyage, 5)) == ["day 5: 100 from voucher 2"]
}

// By Hall's theorem, there's some way to pay for everything just when, for each date, what's needed
// from then on fits in the vouchers that last that long.
fn could_pay_for_all(voyage: Voyage, today: Day) -> Bool {
  every date in today..=5 {
    downloads = voyage.messages.sum(message => match message.status {
      :scheduled(version, day) if max(day, today) >= date => message.size(version)
      else => 0
    })

    promised_from(voyage, date, today) + downloads
      <= voyage.vouchers.filter(it => it.last_day >= date).sum(it => it.left)
  }
}

test "the plan runs short only if no choice of vouchers would do" (sketch: Sketch) {
  (voyage, today) = (sketch.voyage(), sketch.today)
  expect Plan(voyage, today).steps.all(step => step.missing() == 0)
    == could_pay_for_all(voyage, today)
}

test "a night on which no voucher ends leaves each call what's reserved for it" (sketch: Sketch) {
  (voyage, today) = (sketch.voyage(), sketch.today)
  if voyage.vouchers.any(it => it.last_day == today) { return }
  (evening, morning) = (reservations(voyage, today), reservations(voyage, today + 1))
  for call in voyage.calls {
    expect morning.missing_minutes(call.id) == evening.missing_minutes(call.id)
  }
}

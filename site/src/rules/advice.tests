import ./change { Refusal, apply }
import ./fixtures { Sketch, download_of, video, video_call, voucher, voyage_of }
import ./plan { reservations }

expect price_in_seconds(48_000, 5000) == 576
expect price_in_seconds(1, 5000) == 1

test "a choice fits, costs a call, or is too big, counting what's scheduled already" {
  voyage = voyage_of(
    [voucher(1, 200, 12)],
    [video_call(1, 20, 9)],
    [video(1, 30, status: :scheduled(:full, 2)), video(2, 80), video(3, 400)],
  )

  outcome = outcome_of(voyage, voyage.messages[1], :full, 0)
  expect outcome is :costs(warning) and warning.cuts.map(cut => cut.lost) == [2]
  expect outcome_of(voyage, voyage.messages[1], :smaller, 0) == :fits
  expect outcome_of(voyage, voyage.messages[2], :full, 0) == :too_big
  expect outcome_of(voyage, voyage.messages[0], :full, 0) == :fits
}

test "a choice is too big just if it couldn't be downloaded right now" (sketch: Sketch) {
  (voyage, today) = (sketch.voyage(), sketch.today)
  for message in voyage.messages.filter(it => it.is_queued()) {
    for version in Version.all {
      if message.is_scheduled_as(version) { continue }
      if outcome_of(voyage, message, version, today) == :too_big {
        expect apply(voyage, download_of(message, version), today) fails Refusal.not_enough_data
      } else {
        expect apply(voyage, download_of(message, version), today) succeeds
      }
    }
  }
}

test "a choice that's blocked is on offer once today's other downloads wait" (sketch: Sketch) {
  (voyage, today) = (sketch.voyage(), sketch.today)
  waits = voyage.messages
    .filter(it => it.status is :scheduled(_, day) and day <= today)
    .map(it => Decision { message_id: it.id, choice: :wait })

  cleared = with_decisions(voyage, waits)
  for at, message in voyage.messages {
    for version in Version.all {
      if outcome_of(voyage, message, version, today) != :blocked { continue }
      expect outcome_of(cleared, cleared.messages[at], version, today) is :fits | :costs(_)
    }
  }
}

fn days_booked(voyage: Voyage) -> List<Day> {
  picks = voyage.messages.map(it => (it.id, Version.full))
  book(voyage, picks, 0)
    .filter_map(it => if it.choice is :schedule(_, day) { some(day) } else { none })
}

test "downloads are spread out, but use up the first voucher before it expires" {
  messages = List.filled_by(6, id => video(id, 10))
  expect days_booked(voyage_of([voucher(1, 500, 20)], [], messages)) == [0, 1, 2, 3, 4, 5]
  expect days_booked(voyage_of([voucher(1, 500, 20), voucher(2, 40, 1)], [], messages))
    == [0, 1, 0, 1, 2, 3]
}

test "in port, a download is for today" {
  expect best_day(voyage_of([voucher(1, 500, 20)], [], [video(1, 10)]), 1, :full, 15) == 15
}

test "a choice that's said to fit is booked with no warning" (sketch: Sketch) {
  (voyage, today) = (sketch.voyage(), sketch.today)
  for message in voyage.messages {
    for version in Version.all {
      outcome = outcome_of(voyage, message, version, today)
      if message.status != :waiting or outcome != :fits { continue }
      booked = with_decisions(voyage, book(voyage, [(message.id, version)], today))
      expect Warning(voyage, booked, today).is_empty()
    }
  }
}

test "the large download gives way to a call, and the small ones stay" {
  messages = [
    video(1, 90, status: :scheduled(:full, 1)),
    video(2, 20, status: :scheduled(:full, 2)),
    video(3, 30, status: :scheduled(:full, 3)),
  ]

  voyage = voyage_of([voucher(1, 200, 12)], [video_call(1, 20, 9)], messages)
  expect in_the_way_of_calls(voyage, 0).map(it => it.id) == [1]
}

test "once what's in the way waits, each call has all that's reserved for it" (sketch: Sketch) {
  (voyage, today) = (sketch.voyage(), sketch.today)
  waits =
    in_the_way_of_calls(voyage, today).map(it => Decision { message_id: it.id, choice: :wait })
  plan = Plan(with_decisions(voyage, waits), today)
  for call in voyage.calls {
    expect plan.missing_minutes(call.id) <= reservations(voyage, today).missing_minutes(call.id)
  }
}

import ./change { Refusal, apply }
import ./fixtures { video, voucher, voyage_of }
import ./voyage { Voyage }

// It's day 1. The third is too big for what the first two leave, and the fourth is a guess of 8 MB.
fn at_sea() -> Voyage {
  voyage_of(
    [voucher(1, 60, 12), voucher(2, 40, 4), voucher(3, 500, 0)],
    [],
    [
      video(1, 30, status: :scheduled(:full, 0)),
      video(2, 50, status: :scheduled(:full, 1)),
      video(3, 21, status: :scheduled(:full, 1)),
      video(4, 40, status: :scheduled(:smaller, 1)),
      video(5, 1, status: :scheduled(:full, 2)),
      video(6, 1),
    ],
  )
}

fn with_real_size(kilobytes: Weight) -> Downloads {
  due_today(Plan(at_sea(), 1), 1).map(due => {
    if due.is_guess() { Download { ..due, real_size: kilobytes } } else { due }
  })
}

test "today's downloads include those left over, but none that there's no data for" {
  batch = due_today(Plan(at_sea(), 1), 1)
  expect batch.map(due => (due.seen.id, due.version)) == [(1, :full), (2, :full), (4, :smaller)]
  expect total_size(batch) == 88_000
}

test "a batch is charged with its real sizes, to the vouchers that expire soonest" {
  voyage = apply(at_sea(), :download(with_real_size(15_000)), 1)
  expect voyage.vouchers.map(it => (it.id, it.left / 1000)).sorted() == [(1, 5), (2, 0), (3, 500)]
  expect voyage.messages[3].smaller_size == 15_000
  expect voyage.messages.map(it => it.status) == [
    :downloaded(:full, 1), :downloaded(:full, 1), :scheduled(:full, 1), :downloaded(:smaller, 1),
    :scheduled(:full, 2), :waiting,
  ]
}

test "a batch is refused if it has a guess, or if the whole of it doesn't fit" {
  expect apply(at_sea(), :download(due_today(Plan(at_sea(), 1), 1)), 1) fails Refusal.only_a_guess
  expect apply(at_sea(), :download(with_real_size(20_100)), 1) fails Refusal.not_enough_data
  expect apply(at_sea(), :download(with_real_size(8000)), 5) fails Refusal.not_enough_data
}

test "a batch is refused if one of its messages isn't as he saw it" {
  var voyage = at_sea()
  seen = copy voyage.messages[1]
  voyage.messages[1] = each(
    Message { ..seen, status: :downloaded(:full, 1) },
    Message { ..seen, status: :scheduled(:smaller, 1) },
    Message { ..seen, status: :scheduled(:full, 2) },
    Message { ..seen, status: :waiting },
    Message { ..seen, status: :skipped },
    Message { ..seen, full_size: 49_000 },
  )

  expect apply(voyage, :download(with_real_size(8000)), 1) fails Refusal.stale(:batch)
}

test "a batch is refused if the clock has been set back to before its day" {
  expect apply(at_sea(), :download(with_real_size(8000)), 0) fails Refusal.stale(:batch)
}

test "a message that's in a batch twice is charged once" {
  due = with_real_size(8000)[0]
  voyage = apply(at_sea(), :download([due, due]), 1)
  expect voyage.vouchers.sum(it => it.left) == 570_000
}

// Compares the planner's minutes and the warnings with a slow model, which hands out data a crumb
// at a time. It's written from README.md, and has to stay clear of the planner and the wallet.
import ./advice { cost_of_missed }
import ./change { Change, Decision, Refusal, apply }
import ./download { Download, Downloads, due_today }
import ./fixtures {
  Sketch, SmallDay, SmallMinutes, SmallSize, call_made, download_now, download_of, video,
  video_call, voucher,
}
import ./message { Version }
import ./voyage { Rates, Route }

// Every size in a sketch is a whole number of these.
const crumb = 200

data Model { missing: Map<Int, Int> = Map(), paid: Map<Int, Int> = Map(), stranded: List<Int> = [] }

fn Model.new(voyage: Voyage, today: Day, has_downloads: Bool) -> Model {
  // Each crumb is the last day on which it can be used, and the soonest are at the end.
  var crumbs = voyage.vouchers.flat_map(it => List.filled(it.left / crumb, it.last_day))
  crumbs.sort_by(last_day => -last_day)
  var model = Model {}
  for day in today..=5 {
    crumbs.retain(last_day => last_day >= day)
    for message in voyage.messages {
      :scheduled(version, booked) = message.status else continue
      if not has_downloads or max(booked, today) != day { continue }
      if not use(edit crumbs, message.size(version)) { model.stranded.push(message.id) }
    }

    for call in voyage.calls.sorted_by(it => it.day) {
      if call.is_made or max(call.day, today) != day { continue }
      for _ in 0..call.minutes {
        if use(edit crumbs, voyage.rates.of(call.kind)) {
          model.paid.get_or_insert(call.id, 0) += 1
        } else {
          model.missing.get_or_insert(call.id, 0) += 1
        }
      }
    }
  }

  model
}

fn use(edit crumbs: List<Day>, size: Int) -> Bool {
  if crumbs.size < size / crumb { return false }
  crumbs.truncate(crumbs.size - size / crumb)
  true
}

fn Model.short(self, call: Call) -> Int { @missing.get(call.id) else 0 }

// The minutes that a call had data for, still wants and no longer gets. If it has been made longer,
// the extra minutes count too.
fn Model.lost(self, call: Call, before: Model) -> Int {
  had = before.paid.get(call.id) else 0
  has_extra_minutes = call.minutes > had + before.short(call)
  if has_extra_minutes { return @short(call) - before.short(call) }
  min(had, call.minutes) - (call.minutes - @short(call))
}

// `baseline` is a second voyage, against which the minutes of the calls that it has are compared.
fn expect_modeled(warning: Warning, before: Voyage, baseline: Voyage, after: Voyage, today: Day) {
  (old_plan, new_plan) = (Model(before, today, true), Model(after, today, true))
  (old_reserve, new_reserve) = (Model(before, today, false), Model(after, today, false))
  (base_plan, base_reserve) = (Model(baseline, today, true), Model(baseline, today, false))
  plan = Plan(after, today)
  var cuts = List<Cut>()
  for call in after.calls {
    expect plan.missing_minutes(call.id) == new_plan.short(call)
    var lost = max(new_plan.lost(call, old_plan), new_reserve.lost(call, old_reserve))
    if baseline.calls.any(it => it.id == call.id) {
      lost = max(lost, max(new_plan.lost(call, base_plan), new_reserve.lost(call, base_reserve)))
    }

    if lost > 0 {
      cuts.push(Cut {
        call,
        lost,
        left: min(new_plan.paid.get(call.id) else 0, new_reserve.paid.get(call.id) else 0),
      })
    }
  }

  expect warning.cuts == cuts
  expect warning.stranded.map(it => it.id)
    == new_plan.stranded.filter(id => not old_plan.stranded.has(id))
}

// A missed call that's counted, or moved to today or later, is priced against the voyage without
// it.
fn baseline_for(change: Change, voyage: Voyage, today: Day) -> Voyage {
  var baseline = voyage
  if change is :make_call(made) {
    baseline.calls.retain(call => call.id != made.seen.id or today <= call.day)
  }

  if change is :put_call(moved, _) and today <= moved.day {
    baseline.calls.retain(call => call.id != moved.id or today <= call.day)
  }

  baseline
}

// The ids of the vouchers that have ended, and would give a crumb to a call that's being counted.
fn ended_payers(change: Change, voyage: Voyage, today: Day) -> List<Int> {
  :make_call(made) = change else return []
  call = voyage.calls.first_where(it => it.id == made.seen.id) else panic("it was counted")
  crumbs = voyage.vouchers
    .filter(it => it.last_day >= made.day)
    .sorted_by(it => it.last_day)
    .flat_map(it => List.filled(it.left / crumb, (it.id, it.last_day)))

  used = crumbs[..made.minutes * voyage.rates.of(call.kind) / crumb]
  Set.of(used.filter(it => it.1 < today).map(it => it.0)).keys().sorted()
}

// What undoing a change gives back, by the record that it left in `next`.
fn refund_for(change: Change, next: Voyage) -> Refund? {
  match change {
    :download(downloads) => {
      messages = next.messages.filter(message => downloads.any(it => it.seen.id == message.id))
      amount = downloads.sum(it => it.real_size else it.seen.size(it.version))
      Refund { purchase: :downloads(messages), amount }
    }
    :make_call(made) => {
      call = try next.calls.first_where(it => it.id == made.seen.id)
      Refund { purchase: :call(call), amount: made.minutes * next.rates.of(call.kind) }
    }
    else => none
  }
}

type Id = Int where 0 <= it <= 3

type Move =
  | put_voucher(Id, SmallSize, SmallDay)
  | remove_voucher(Id)
  | put_call(Id, SmallMinutes, SmallDay)
  | cancel_call(Id)
  | make_call(Id, SmallMinutes, SmallDay)
  | put_message(Id, SmallSize)
  | schedule(Id, Version, SmallDay)
  | wait(Id)
  | download(Id, Version)
  | download_measured(Id, SmallSize)
  | download_all(real_size: SmallSize)
  | set_video_rate(SmallMinutes)

type Moves = List<Move> where it.size <= 8

// It's none if there's nothing with that id to remove or count.
fn change_for(move: Move, voyage: Voyage, today: Day) -> Change? {
  match move {
    :put_voucher(id, size, last_day) =>
      :put_voucher(voucher(id, size, last_day), voyage.vouchers.first_where(it => it.id == id))
    :remove_voucher(id) => :remove_voucher(try voyage.vouchers.first_where(it => it.id == id))
    :put_call(id, minutes, day) =>
      :put_call(video_call(id, minutes, day), voyage.calls.first_where(it => it.id == id))
    :cancel_call(id) => :cancel_call(try voyage.calls.first_where(it => it.id == id))
    :make_call(id, minutes, day) => {
      seen = try voyage.calls.first_where(it => it.id == id)
      :make_call(call_made(voyage, seen, minutes, min(day, today)))
    }
    :put_message(id, size) =>
      :put_message(video(id, size), voyage.messages.first_where(it => it.id == id))
    :schedule(id, version, day) =>
      :decide([Decision { message_id: id, choice: :schedule(version, day) }])
    :wait(id) => :decide([Decision { message_id: id, choice: :wait }])
    :download(id, version) =>
      download_of(try voyage.messages.first_where(it => it.id == id), version)
    :download_measured(id, size) => {
      seen = try voyage.messages.first_where(it => it.id == id)
      download_now(seen, :smaller, real_size: min(size * 1000, seen.full_size))
    }
    :download_all(size) => :download(
      try Downloads.of(due_today(Plan(voyage, today), today).map(due => {
        if not due.is_guess() { return due }
        Download { ..due, real_size: min(size * 1000, due.seen.full_size) }
      }))
    )
    :set_video_rate(size) => {
      route = voyage.route()
      :set_route(Route { ..route, rates: Rates { video: size * 1000, voice: 2000 } }, route)
    }
  }
}

// Checks the warnings for a change and for undoing it. It's none if the change is refused.
fn modeled_change(voyage: Voyage, change: Change, today: Day) -> Voyage? {
  next = apply(voyage, change, today) catch _ { return none }
  warning = Warning.of_change(change, voyage, next, today)
  expect_modeled(warning, voyage, baseline_for(change, voyage, today), next, today)
  expect warning.backdated.map(it => it.voucher.id).sorted() == ended_payers(change, voyage, today)
  undoing = Warning.of_undo(next, voyage, today)
  expect_modeled(undoing, next, next, voyage, today)
  expect undoing.refund == refund_for(change, next)
  next
}

test "each change and each undo gets the warning that the model gives" (
  sketch: Sketch,
  moves: Moves,
) {
  var voyage = sketch.voyage()
  for move in moves {
    change = change_for(move, voyage, sketch.today) else continue
    voyage = modeled_change(voyage, change, sketch.today) else continue
  }
}

// Few runs of moves count a missed call that has another behind it.
test "counting a missed call gets the warning that the model gives" (
  sketch: Sketch,
  minutes: SmallMinutes,
) {
  (voyage, today) = (sketch.voyage(), sketch.today)
  call = voyage.calls.first_where(it => not it.is_made and it.day < today) else return
  for day in 0..=today {
    _ = modeled_change(voyage, :make_call(call_made(voyage, call, minutes, day)), today)
  }
}

test "moving a missed call gets the warning that the model gives" (sketch: Sketch, day: SmallDay) {
  (voyage, today) = (sketch.voyage(), sketch.today)
  call = voyage.calls.first_where(it => not it.is_made and it.day < today) else return
  _ = modeled_change(voyage, :put_call(Call { ..call, day }, call), today)
}

test "a missed call is said to take what the model gives the others without it" (sketch: Sketch) {
  (voyage, today) = (sketch.voyage(), sketch.today)
  missed = voyage.calls.first_where(it => not it.is_made and it.day < today) else return
  without = Voyage { ..voyage, calls: voyage.calls.filter(it => it != missed) }
  (plan, free_plan) = (Model(voyage, today, true), Model(without, today, true))
  (reserve, free_reserve) = (Model(voyage, today, false), Model(without, today, false))
  losses = without.calls
    .map(call => (call, max(plan.lost(call, free_plan), reserve.lost(call, free_reserve))))
    .filter(((_, lost)) => lost > 0)

  cost = cost_of_missed(voyage, missed, today) else Warning {}
  expect cost.cuts.map(cut => (cut.call, cut.lost)) == losses
}

// Few runs of moves have two downloads that are due, so the sketch is given more.
test "Download all does what Download now would, for each of today's that the model has data for" (
  sketch: Sketch,
) {
  var voyage = sketch.voyage()
  today = sketch.today
  for edit message in voyage.messages {
    if message.status == :skipped { message.status = :scheduled(:smaller, 0) }
    if message.status is :downloaded(_, _) { message.status = :scheduled(:full, today) }
  }

  stranded = Model(voyage, today, true).stranded
  var one_by_one = voyage, batch = List<Download>()
  for seen in voyage.messages {
    :scheduled(version, day) = seen.status else continue
    if day > today or stranded.has(seen.id) { continue }
    one_by_one = apply(one_by_one, download_of(seen, version), today)
    batch.push(Download { seen, version })
  }

  expect due_today(Plan(voyage, today), today) == batch
  if batch.size < 2 { return }
  change = Change.download(batch.map(due => {
    if due.is_guess() { Download { ..due, real_size: due.seen.smaller_size } } else { due }
  }))

  expect modeled_change(voyage, change, today) == one_by_one
  expect apply(one_by_one, change, today) fails Refusal.stale(:batch)
}

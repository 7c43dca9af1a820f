import ./fixtures { call_made, download_now, video, video_call, voucher, voyage_of }
import ./voyage { Rates }

fn at_sea() -> Voyage {
  voyage_of(
    [voucher(1, 300, 12), voucher(2, 40, 4)],
    [video_call(1, 20, 3)],
    [video(1, 100), video(2, 500), video(3, 10, status: :skipped)],
  )
}

fn Voyage.after(self, change: Change, today: Day) -> Voyage { apply(self, change, today) }

fn balances(voyage: Voyage) -> List<(Int, Int)> {
  voyage.vouchers.map(it => (it.id, it.left / 1000)).sorted()
}

test "a download is charged for its version, to the voucher that expires soonest" {
  known = at_sea().after(:put_message(Message { ..video(1, 100), kind: :photo }, video(1, 100)), 0)
  expect balances(known.after(download_now(known.messages[0], :smaller), 0)) == [(1, 300), (2, 20)]
  expect balances(at_sea().after(download_now(video(1, 100), :full), 4)) == [(1, 240), (2, 0)]
  expect balances(at_sea().after(download_now(video(1, 100), :full), 5)) == [(1, 200), (2, 40)]
}

test "a guess is never charged, and the size that he gives is charged once and kept" {
  expect at_sea().after(download_now(video(1, 100), :smaller), 0) fails Refusal.only_a_guess
  measured = download_now(video(1, 100), :smaller, real_size: 45_000)
  voyage = at_sea().after(measured, 0)
  expect balances(voyage) == [(1, 295), (2, 0)]
  expect voyage.messages[0]
    == Message { ..video(1, 100), smaller_size: 45_000, status: :downloaded(:smaller, 0) }
  expect voyage.after(measured, 0) fails Refusal.stale(:download)
  expect at_sea()
    .after(download_now(video(1, 100), :full), 0)
    .after(measured, 0) fails Refusal.stale(:download)
}

test "a download is never charged twice, or for more than there is" {
  once = at_sea().after(download_now(video(1, 100), :full), 0)
  expect once.messages[0].status == :downloaded(:full, 0)
  expect once.after(download_now(video(1, 100), :full), 0) fails Refusal.stale(:download)
  expect once.after(download_now(once.messages[0], :full), 0) fails Refusal.already_done
  expect once.after(download_now(video(2, 500), :full), 0) fails Refusal.not_enough_data
}

test "a call is charged for the minutes that it took, on the day that it was made" {
  made = call_made(at_sea(), video_call(1, 20, 3), 12, 3)
  voyage = at_sea().after(:make_call(made), 6)
  expect balances(voyage) == [(1, 280), (2, 0)]
  expect voyage.promised_calls().is_empty()
  expect voyage.after(:make_call(made), 6) fails Refusal.stale(:call)
  expect voyage.after(
    :make_call(CallMade { ..made, seen: voyage.calls[0] }),
    6,
  ) fails Refusal.already_done
  expect voyage.after(:put_call(video_call(1, 5, 8), voyage.calls[0]), 6) fails Refusal.already_done
}

test "a rate only stops a call that the vouchers would pay for at that rate" {
  made = call_made(at_sea(), video_call(1, 20, 3), 12, 3)
  dear_video = Voyage { ..at_sea(), rates: Rates { video: 6000 } }
  expect dear_video.after(:make_call(made), 3) fails Refusal.stale(:call)
  expect dear_video.after(:make_call(CallMade { ..made, is_on_wifi: true }), 3).calls[0].is_made
  dear_voice = Voyage { ..at_sea(), rates: Rates { voice: 600 } }
  expect balances(dear_voice.after(:make_call(made), 3)) == [(1, 280), (2, 0)]
}

test "a call that he saw as made has been done already, whatever its rate is now" {
  made = call_made(at_sea(), video_call(1, 20, 3), 12, 3)
  voyage = Voyage { ..at_sea().after(:make_call(made), 3), rates: Rates { video: 6000 } }
  again = Change.make_call(CallMade { ..made, seen: voyage.calls[0] })
  expect voyage.after(again, 3) fails Refusal.already_done
}

test "Wi-Fi costs nothing, and leaves a skipped message skipped" {
  made = call_made(at_sea(), video_call(1, 20, 3), 90, 3)
  voyage = at_sea()
    .after(:download_on_wifi([2, 3]), 14)
    .after(:make_call(CallMade { ..made, is_on_wifi: true }), 14)

  expect balances(voyage) == [(1, 300), (2, 40)]
  expect voyage.messages.map(it => it.status) == [:waiting, :downloaded(:full, 14), :skipped]
}

test "a late decision or edit doesn't bring back a message that's been downloaded" {
  voyage = at_sea()
    .after(download_now(video(1, 100), :full), 0)
    .after(:decide([Decision { message_id: 1, choice: :schedule(:full, 2) }]), 0)
    .after(:put_message(video(1, 90), video(1, 100)), 0)

  expect voyage.messages[0].status == :downloaded(:full, 0)
  expect voyage.after(:requeue(1), 0).messages[0].status == :waiting
}

test "clearing empties one shelf, and never the queue" {
  voyage = at_sea().after(download_now(video(1, 100), :full), 0)
  expect voyage.after(:clear(:downloaded), 0).messages.map(it => it.id) == [2, 3]
  expect voyage.after(:clear(:queue), 0) == voyage
}

test "a rank covers each way of writing the name, and moves no message" {
  voyage = at_sea().after(:rank("LIZA ", :first), 0).after(:rank("Chat", :last), 0)
  expect ["Liza", " liza", "chat", "Bea"].map(name => voyage.rank_of(name))
    == [:first, :first, :last, :usual]
  expect voyage.after(:rank("Liza", :usual), 0).rank_of("Liza") == :usual
  expect voyage.messages == at_sea().messages
  expect at_sea().after(:rank("Liza", :usual), 0) == at_sea()
}

test "what he keeps doesn't stop his own download, and isn't set from a stale form" {
  voyage = at_sea().after(:keep(340_000, 0), 0)
  expect voyage == Voyage { ..at_sea(), kept: 340_000 }
  expect balances(voyage.after(download_now(video(1, 100), :full), 0)) == [(1, 240), (2, 0)]
  expect voyage.after(:keep(10_000, 0), 0) fails Refusal.stale(:record)
}

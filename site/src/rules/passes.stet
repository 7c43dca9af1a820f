// The six passes that pick among the waiting messages, for a proposal or to use up expiring data.
import ./message { Message, Version }
import ./passes_spec {
  are_picked_fairly, fills, more_picks_leave_no_room, passes_over_in_turn, total, total_before_last,
}
import ./turns { line_up }
import ./units { Kilobytes }
import ./voyage { Voyage }

pub data Pick { message: Message, version: Version }

pub fn Pick.size(self) -> Int {
  claim result == if @version == :full { @message.full_size } else { @message.smaller_size }

  @message.size(@version)
}

// The spare data that the picks may use. What's `expiring` goes first, since vouchers are used in
// the order in which they expire. `beyond_kept` is what's spare past port, less what he keeps.
pub data Budget { expiring: Kilobytes, beyond_kept: Kilobytes = 0 }

// `waiting` is in queue order.
pub fn pick_in_passes(voyage: Voyage, waiting: [Message], budget: Budget) -> List<Pick> {
  claim are_picked_fairly(result, voyage, waiting, budget)
  claim if budget.beyond_kept == 0 { fills(result, waiting, budget.expiring) }

  // First senders are at the head of their line, so this is passes 1 to 4.
  picks = fill(line_up(voyage, waiting, are_last: false), budget.expiring + budget.beyond_kept)
  still_expiring = max(0, budget.expiring - picks.sum(pick => pick.size()))
  for_last = fill(line_up(voyage, waiting, are_last: true), still_expiring)

  // The two lists share no sender, so each keeps its own rules once they're joined.
  prove every it in picks { voyage.rank_of(it.message.sender) != :last }
  prove every it in for_last { voyage.rank_of(it.message.sender) == :last }
  prove total_before_last(picks + for_last, voyage) == total(picks)
  proof more_picks_leave_no_room(
    [],
    picks,
    for_last,
    line_up(voyage, waiting, are_last: false),
    budget.expiring + budget.beyond_kept,
  )
  proof more_picks_leave_no_room(
    picks,
    for_last,
    [],
    line_up(voyage, waiting, are_last: true),
    still_expiring,
  )
  picks + for_last
}

// Hearing from everyone comes before quality, so this takes the smaller versions that fit, and only
// then spends what's left on full sizes.
fn fill(line: [Message], budget: Kilobytes) -> List<Pick> {
  claim fills(result, line, budget) and passes_over_in_turn(result, line, budget)

  var picks = smaller_versions(line, budget)
  upgrade(edit picks, budget)
  picks
}

fn smaller_versions(line: [Message], budget: Kilobytes) -> List<Pick> {
  claim fills(result, line, budget) and passes_over_in_turn(result, line, budget)

  var room = budget, picks = List<Pick>()
  for at, message in line {
    invariant room == budget - total(picks) and fills(picks, line[..at], budget)
    invariant every pick in picks { pick.version == :smaller }

    if message.smaller_size > room { continue }
    room -= message.smaller_size
    picks.push(Pick { message, version: :smaller })
  }

  picks
}

fn upgrade(edit picks: List<Pick>, budget: Kilobytes) {
  require picks.sum(pick => pick.size()) <= budget
  claim total(old picks) <= total(picks) <= budget
  claim picks.map(pick => pick.message) == (old picks).map(pick => pick.message)

  spec before = picks
  var room = budget - picks.sum(pick => pick.size())
  for at in 0..picks.size {
    invariant 0 <= room == budget - total(picks) and total(before) <= total(picks)

    extra = picks[at].message.full_size - picks[at].size()
    if extra > room { continue }
    room -= extra
    picks[at].version = :full
  }
}

// The six passes that pick among the waiting messages, for a proposal or to use up expiring data.
import ./message { Message, Version }
import ./sender { Rank, sender_key }
import ./units { Kilobytes }
import ./voyage { Voyage }

pub data Pick { message: Message, version: Version }

pub fn Pick.size(self) -> Int {
  claim result == if @version == :full { @message.full_size } else { @message.smaller_size }

  @message.size(@version)
}

// The spare data that the picks may use. What's `expiring` goes first, since vouchers are used in
// the order in which they expire.
pub data Budget { expiring: Kilobytes, lasting: Kilobytes = 0 }

// A message's `turn` is how many of its sender's go ahead of it.
data Place { message: Message, rank: Rank, turn: Int }

// `waiting` is in queue order.
pub fn pick_in_passes(voyage: Voyage, waiting: [Message], budget: Budget) -> List<Pick> {
  line = line_up(voyage, waiting)
  ahead = line.filter(it => it.rank != :last).map(it => it.message)
  behind = line.filter(it => it.rank == :last).map(it => it.message)

  // First senders are at the head of the line, so this is passes 1 to 4.
  picks = fill(ahead, budget.expiring + budget.lasting)
  picks + fill(behind, max(0, budget.expiring - picks.sum(pick => pick.size())))
}

// Sorts are stable, so ties stay in queue order.
fn line_up(voyage: Voyage, waiting: [Message]) -> List<Place> {
  var turns = Map<Text, Int>(), line = List<Place>()
  for message in waiting.sorted_by(it => it.smaller_size) {
    edit turn = turns.get_or_insert(sender_key(message.sender), 0)
    line.push(Place { message, rank: voyage.rank_of(message.sender), turn })
    turn += 1
  }

  line.sorted_by(it => (Int(it.rank), it.turn))
}

// Hearing from everyone comes before quality, so this takes the smaller versions that fit, and only
// then spends what's left on full sizes.
fn fill(line: [Message], budget: Kilobytes) -> List<Pick> {
  var picks = smaller_versions(line, budget)
  upgrade(edit picks, budget)
  picks
}

spec fn total(picks: [Pick]) -> Int { picks.sum(pick => pick.size()) }

// Says that the picks are waiting messages that fit in the budget, and that a waiting message is
// only left out if there's no room for even its smaller version.
pub spec fn fills(picks: [Pick], messages: [Message], budget: Int) -> Bool {
  total(picks) <= budget
    and (every pick in picks {
      pick.message.status == :waiting and messages.has(pick.message)
    })
    and every message in messages {
      message.status != :waiting
        or picks.any(pick => pick.message == message)
        or message.smaller_size > budget - total(picks)
    }
}

fn smaller_versions(line: [Message], budget: Kilobytes) -> List<Pick> {
  require line.all(message => message.status == :waiting)
  claim fills(result, line, budget)

  var room = budget, picks = List<Pick>()
  for at, message in line {
    invariant room == budget - total(picks) and fills(picks, line[..at], budget)

    if message.smaller_size > room { continue }
    room -= message.smaller_size
    picks.push(Pick { message, version: :smaller })
  }

  picks
}

fn upgrade(edit picks: List<Pick>, budget: Kilobytes) {
  require picks.sum(pick => pick.size()) <= budget
  claim total(old picks) <= total(picks) <= budget
  claim picks.map(pick => pick.message) == (old picks).map(pick => pick.message)

  spec before = picks
  var room = budget - picks.sum(pick => pick.size())
  for at in 0..picks.size {
    invariant 0 <= room == budget - total(picks) and total(before) <= total(picks)

    extra = picks[at].message.full_size - picks[at].size()
    if extra > room { continue }
    room -= extra
    picks[at].version = :full
  }
}

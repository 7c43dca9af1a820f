// The words in which the claims on the six passes are written.
import ./message { Message }
import ./passes { Budget, Pick }
import ./turns { line_up }
import ./voyage { Voyage }

pub spec fn total(picks: [Pick]) -> Int { picks.sum(pick => pick.size()) }

// Says that the picks are from these messages and fit in the budget, and that a message is only
// left out if there's no room for even its smaller version.
pub spec fn fills(picks: [Pick], messages: [Message], budget: Int) -> Bool {
  total(picks) <= budget
    and (every pick in picks { messages.has(pick.message) })
    and every message in messages {
      picks.any(pick => pick.message == message) or message.smaller_size > budget - total(picks)
    }
}

// Says that a message is only missing if its smaller version didn't fit beside the smaller versions
// of those that were ahead of it in line, and were picked.
pub spec fn passes_over_in_turn(picks: [Pick], line: [Message], budget: Int) -> Bool {
  every at in 0..line.size { had_its_turn(picks, line, at, budget) }
}

spec fn had_its_turn(picks: [Pick], line: [Message], at: Int, budget: Int) -> Bool {
  require 0 <= at < line.size

  picks.any(pick => pick.message == line[at])
    or line[at].smaller_size + smaller_total(picks, line[..at]) > budget
}

pub proof fn more_picks_leave_no_room(
  before: [Pick],
  picks: [Pick],
  after: [Pick],
  line: [Message],
  budget: Int,
) {
  require passes_over_in_turn(picks, line, budget)
  claim passes_over_in_turn(before + picks + after, line, budget)
}

pub spec fn total_before_last(picks: [Pick], voyage: Voyage) -> Int {
  picks.sum(it => if voyage.rank_of(it.message.sender) == :last { 0 } else { it.size() })
}

spec fn smaller_total(picks: [Pick], among: [Message]) -> Int {
  picks.map(pick => pick.message).sum(it => if among.has(it) { it.smaller_size } else { 0 })
}

// Says that the picks stay within the budget, that a Last sender is only picked if they all fit in
// what would expire, and that no message is passed over while there's room for it at its turn.
pub spec fn are_picked_fairly(
  picks: [Pick],
  voyage: Voyage,
  waiting: [Message],
  budget: Budget,
) -> Bool {
  (every pick in picks { waiting.has(pick.message) })
    and total(picks) <= budget.expiring + budget.beyond_kept
    and (every pick in picks {
      if voyage.rank_of(pick.message.sender) == :last { total(picks) <= budget.expiring }
    })
    and passes_over_in_turn(
      picks,
      line_up(voyage, waiting, are_last: false),
      budget.expiring + budget.beyond_kept,
    )
    and passes_over_in_turn(
      picks,
      line_up(voyage, waiting, are_last: true),
      budget.expiring - total_before_last(picks, voyage),
    )
}

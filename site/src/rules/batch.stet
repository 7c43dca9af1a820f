// Download all: the downloads that are down for today, which he can count in one go.
import ./message { Message, Version }
import ./plan { Plan }
import ./units { Day, Kilobytes, Weight }

// A download as he saw it in the plan. If its size was a guess, `real_size` is the one that he
// gave.
pub data Due { seen: Message, version: Version, real_size: Weight? = none }
  where if @real_size is some(size) { @version == :smaller and size <= @seen.full_size }

// A single download has its own button.
pub type Batch = List<Due> where it.size >= 2

// Today's downloads that there's data for. The plan has moved those from earlier days to today.
pub fn due_today(plan: Plan, today: Day) -> List<Due> {
  claim every seen: Message {
    every version: Version {
      result.has(Due { seen, version }) == any step in plan.steps {
        step.need.purpose == :download(seen, version)
          and step.need.day == today
          and step.covered > 0
      }
    }
  }

  claim every due in result { due.real_size is none }

  plan.steps.filter_map(step => {
    :download(seen, version) = step.need.purpose else return none
    if step.need.day == today and step.covered > 0 { some(Due { seen, version }) } else { none }
  })
}

pub fn Due.is_guess(self) -> Bool { @real_size is none and @seen.is_guess(@version) }

pub fn Due.size(self) -> Weight { @real_size else @seen.size(@version) }

pub fn total_size(batch: [Due]) -> Kilobytes { batch.sum(due => due.size()) }

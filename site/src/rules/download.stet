// The downloads that he counts, whether one at a time or all of today's in one go.
import ./message { Message, Version }
import ./plan { Plan }
import ./units { Day, Kilobytes, Weight }

// `seen` is the message as it was when he pressed. If its size was a guess, `real_size` is the one
// that he gave.
pub data Download { seen: Message, version: Version, real_size: Weight? = none }
  where if @real_size is some(size) { @version == :smaller and size <= @seen.full_size }

// What one press counts. That's one for Download now, and a batch for Download all.
pub type Downloads = List<Download> where it.size >= 1

pub fn is_batch(downloads: [Download]) -> Bool { downloads.size >= 2 }

pub fn Download.is_guess(self) -> Bool { @real_size is none and @seen.is_guess(@version) }

pub fn Download.size(self) -> Weight { @real_size else @seen.size(@version) }

pub fn has_guess(downloads: [Download]) -> Bool { downloads.any(it => it.is_guess()) }

pub fn total_size(downloads: [Download]) -> Kilobytes { downloads.sum(it => it.size()) }

// The message as it is once it's been counted.
pub fn Download.outcome(self, today: Day) -> Message {
  Message {
    ..@seen,
    smaller_size: @real_size else @seen.smaller_size,
    status: :downloaded(@version, today),
  }
}

// Today's downloads that there's data for. The plan has moved those from earlier days to today.
pub fn due_today(plan: Plan, today: Day) -> List<Download> {
  claim every seen: Message {
    every version: Version {
      result.has(Download { seen, version }) == any step in plan.steps {
        step.need.purpose == :download(seen, version)
          and step.need.day == today
          and step.covered > 0
      }
    }
  }

  claim every due in result { due.real_size is none }

  plan.steps.filter_map(step => {
    :download(seen, version) = step.need.purpose else return none
    is_due = step.need.day == today and step.covered > 0
    if is_due { some(Download { seen, version }) } else { none }
  })
}

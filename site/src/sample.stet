// The voyage that a first visit shows, so that there's something to try before anything is typed.
import ./rules/call { Call }
import ./rules/logbook { Logbook }
import ./rules/message { Message, MessageKind, Status }
import ./rules/units { Day, Weight }
import ./rules/voyage { Voyage }
import ./rules/wallet { Voucher }

pub fn sample_logbook(today: Day) -> Logbook { Logbook(sample_voyage(today), sample_day: today) }

fn sample_voyage(today: Day) -> Voyage {
  Voyage {
    port: "Santos",
    port_day: today + 14,
    vouchers: [
      Voucher { id: 1, name: "Crew allowance", left: 200_000, last_day: today + 3 },
      Voucher { id: 2, name: "Mission card", left: 250_000, last_day: today + 8 },
      Voucher { id: 3, name: "Slop chest card", left: 300_000, last_day: today + 25 },
    ],
    calls: [
      Call { id: 1, person: "Liza", kind: :video, day: today + 2, minutes: 20 },
      Call { id: 2, person: "Nanay", kind: :voice, day: today + 6, minutes: 40 },
      Call { id: 3, person: "Bea", kind: :video, day: today + 11, minutes: 45 },
    ],
    messages: [
      sent(1, "Liza", "Miggy’s first steps", :video, (186_000, 31_000)),
      sent(2, "Bea", "Recognition Day", :video, (420_000, 84_000)),
      sent(
        3,
        "Nanay",
        "Kumusta ka na, anak?",
        :voice_note,
        (2400, 800),
        status: :scheduled(:full, today),
      ),
      sent(4, "Liza", "The new roof", :photo, (38_000, 4500), status: :scheduled(:full, today + 1)),
      sent(5, "Kuya Jun", "Fiesta karaoke", :video, (1_400_000, 280_000)),
      sent(6, "Bea", "Spelling bee practice", :voice_note, (6000, 2000)),
      sent(
        7,
        "Ate Mila",
        "Sunday lunch",
        :photo,
        (54_000, 7000),
        status: :scheduled(:smaller, today + 4),
      ),
      sent(8, "Tita Baby", "Good morning GIFs", :photo, (45_000, 9000), status: :skipped),
      sent(
        9,
        "Liza",
        "Ingat ka palagi",
        :voice_note,
        (1500, 500),
        status: :downloaded(:full, today - 1),
      ),
    ],
  }
}

fn sent(
  id: Int,
  sender: Str,
  title: Str,
  kind: MessageKind,
  sizes: (Weight, Weight),
  status: Status = :waiting,
) -> Message {
  Message { id, sender, title, kind, full_size: sizes.0, smaller_size: sizes.1, status }
}

# Download Now or in Port

This page is for a seafarer who has a few expiring data vouchers, a backlog of photos, voice notes
and videos from home, and calls that he has promised. It prices each message in minutes of calling,
plans the downloads by day, and keeps back the data for the calls. It only keeps count, and can't
fetch a message or read his real balance.

It's written in Stet, whose pages are experimental, and has no server. What he enters stays in the
browser, and a release opens without a connection once it has loaded.

    stet run --watch    # serves it at http://127.0.0.1:8080
    stet test           # runs the tests, some of them in Chromium
    stet prove          # proves the claims
    stet release        # writes the site to site/dist

## An example

The first visit shows a sample voyage, which he can sail a day at a time. Here he starts his own,
and gets a video from Bea without spoiling tomorrow's call with her.

1. He presses **Start my own**, gives Durban and a day two weeks from now, and presses **Save
   voyage**.
2. He presses **Add voucher**, gives the name B, 200 MB and a last day three weeks from now, and
   presses **Save voucher**.
3. He presses **Add call**, gives Bea, tomorrow's date and 20 minutes, and presses **Save call**.
   The call reads "100 MB reserved".
4. He presses **Add message** and gives Recital, from Bea, of the kind Video, with a full size of
   120 MB and a smaller version of 30 MB. He presses **Save message**, and reads three choices:

   | Full size 120 MB | Smaller 30 MB | Wait |
   |-|-|-|
   | 24 min of calling | 6 min of calling | 0 min of calling |
   | Takes 4 min from Bea | From spare data | Free in Durban |

5. He presses **Full size**, and is asked "Cut your call with Bea short? Your call with Bea tomorrow
   would lose 4 min. That leaves 16 of the 20 min that you promised." He presses **Go back**.
6. He presses **Smaller**, and Recital reads "Scheduled today".
7. He presses **Download now**, and reads "Counted 30 MB. Now open “Recital” in your chat app."
   Voucher B reads "170 MB left".

After the call he'll press **I called**. With a longer queue, **Plan for me** proposes the choices.

## The rules that must always hold, and what's proved

What's proved holds for every input, unless the code panics. The proofs begin at the change that a
form or a button asks for. So for every rule it's only tested that the right change is asked for,
and that the right things are drawn. A full device, two real tabs at once and opening with no
connection are only tested too.

**1. Data reserved for a promised call is never spent without a warning that names the call.**

- **Proved:** A change that leaves a call short, or shorter than it was, is refused until he says
  yes to a warning. That covers Undo, and edits to vouchers, calls and rates. The warning's heading
  names the people, and its text has the minutes that each call loses.
- **Proved:** If the vouchers held enough for every call on its day, they still do unless he accepts
  a cut. This doesn't rely on the planner. The minutes that a warning reckons a call keeps all have
  data.
- **Proved:** Calls get whole minutes in order of the days for which they were promised, and one is
  only short if the data then on hand wouldn't pay for another minute.
- **Proved:** A missed call is one that's still owed after its day. If he counts it from his
  vouchers, or moves it to today or later, he's warned of each other call that would be better off
  without it.
- **Proved:** A call stays as it was unless he edits, removes or counts that very call, uses Undo,
  or replaces the whole voyage.
- **Only tested:** The figures and days in a warning are exact, and he's warned of a download that's
  crowded out. A missed call's row in the plan says what it takes from other calls. A notice names a
  call for as long as it's short, even if that came of time passing.

**2. The voucher that expires soonest is used first, and never after its last day.**

- **Proved:** That holds for every payment, real or planned.
- **Proved:** A download is charged its size, on the date that's read at that moment. A call is
  charged for the day and the minutes in its form. Nothing else takes data from a voucher, except
  editing or removing it, and Undo brings back the earlier balances.
- **Proved:** The plan has each scheduled download and each promised call, in full, and nothing
  else. It names the right vouchers and amounts, and only runs short if no choice of vouchers would
  do.
- **Only tested:** The date on his own voyage is the device's local one. A call's form starts at
  today, and takes any past day but no later one.

**3. Every message is downloaded, scheduled, waiting or deliberately skipped.**

- **Proved:** Each is on the right one of the page's three lists, and a scheduled one is in the plan
  under its day. A change only moves the messages that it names, and only skips one if he asks.
- **Proved:** A message that's still to be downloaded can't be removed, except by Undo, starting
  over or leaving the sample.

**4. Without his yes, a call isn't charged to an ended voucher, nor a guess charged, nor a charge
undone, nor his voyage erased.**

- **Proved:** The question about an ended voucher has its name and the call's day.
- **Proved:** A smaller size is a guess if it equals the page's own guess, whoever entered it. It
  can't be downloaded until it's given a real size, no larger than the full one. Just that size is
  then warned about, charged and kept.
- **Proved:** Undo asks before it takes back what vouchers paid for, naming the messages or the
  person, and the cost. It has no such question for any other change.
- **Proved:** His own voyage is only erased after a yes to starting over, and Undo only brings back
  a voyage from its history.
- **Only tested:** The call's day shows its year, and a guess says "about" in its choice, the plan,
  an offer, a proposal and Download all. Undo goes back by just one change, which may be a whole
  proposal, a whole Download all, or a download with its real size.

**5. A form, a count or a proposal is refused if what he saw has changed since,** as it may in
another tab. A change to some other message, call or voucher doesn't stop a form or a count.

- **Proved:** A form only saves or removes a record that's as it was when the form opened, and the
  same goes for erasing his own voyage. A message's form still saves if the message has only moved,
  and leaves it there.
- **Proved:** **I called** needs the call to be as it was when the form opened. Unless it was on
  Wi-Fi, the rate has to be the one that the form gave when he pressed **Count this call**.
- **Proved:** **Download now** and **Download all** need each message to be just as it was when he
  pressed, which includes its version, its day and the list that it's on.
- **Proved:** A proposal is only accepted for the very voyage and date that it was worked out for.
- **Only tested:** He's told what was counted, undone or moved, or else that nothing was, and why. A
  form stays open after a refusal, so he cancels it and opens it again. A rate that changes before
  he presses **Count this call** is shown and charged. Any change in another tab empties Undo.
- **Only tested:** A proposal that's out of date is replaced, with a line that says so. The new one
  can't be accepted for a second, so that a press meant for the old one doesn't land on it.

**6. Download all counts all of its messages or none, and never one twice.**

- **Proved:** It covers just today's downloads that there's data for, with those left over from
  earlier days. Each is downloaded today in its scheduled version, no other message or call changes,
  and the same press would then be refused.
- **Only tested:** The button shows for two or more, with their number and total. It ends just as
  Download now on each would, with one form for all the real sizes and one warning for the total.

**7. An accepted proposal never costs a call a minute, a download its data, or him what he keeps.**

- **Proved:** That's checked at every acceptance, at the sizes that the proposal shows, and one that
  fails is refused with no way to go ahead.
- **Proved:** A proposal has only waiting messages that he hasn't left out, on days from today until
  the day before port. Accepting it schedules those at its versions and days, and changes nothing
  else.
- **Only tested:** The page never makes a harmful proposal in the first place, and the check finds
  the downloads that had no data already. A proposal's days let no more data expire.

**8. Before port, a waiting message is only missing from a proposal if he left it out, or if even
its smaller version didn't fit at its turn.**

- **Proved:** A proposal fits in the data that would expire, plus what's spare past port beyond what
  he keeps. With a Last sender's message, it fits in the expiring data alone. A message is only
  passed over if it wouldn't fit beside those picked before it.
- **Proved:** The messages are lined up by rank, then by turn and then by size. Setting a rank or an
  amount to keep changes nothing else.
- **Only tested:** The picks follow the passes under "Plan for me" below, with their ties, their
  full sizes and their three conditions. The right names count as one sender's.

**9. Data that would expire is named, and waiting messages come back for it.**

- **Proved:** The expiring data is what the plan leaves on the vouchers that end by port, or within
  two days. The messages that come back are waiting, and fit in it together. One is only left out if
  even its smaller version wouldn't fit.
- **Proved:** The list for the notice at the top of the page has just the vouchers that end today or
  in the next two days with such data, soonest first and with those amounts.
- **Only tested:** Taking the offers costs no call anything. They're in the right order, and each is
  under the right expiry.

**10. A message is priced in calling time.**

- **Proved:** A price in seconds is the size divided by the rate, rounded up. A version that he
  hasn't chosen is only found too big if today's vouchers hold less.
- **Only tested:** Such a version always says "Not enough data". One that only today's other
  downloads block is unavailable too, but says that it fits if they wait.

**11. Nothing goes around these rules.**

- **Proved:** Only `save`, in ship.stet, writes to storage, and it puts each change through the
  checks above. A change is only refused for too little data, a guess, something that's been done
  already or has changed, a harmful proposal, or a warning that he hasn't accepted.
- **Only tested:** It stores the result of those checks, and nothing else.

## How the rest works

What follows is only tested, apart from what the rules above cover.

### Sizes, days and prices

- A price is in minutes of video calling, or of voice if he prefers. The note under it says what the
  choice really takes from the promised calls.
- A minute of video uses 5 MB and one of voice 0.5 MB, until he sets his own rates. A gigabyte is
  1,000 MB. Sizes are rounded up to a tenth of a megabyte, and balances down.
- Downloads are spread out so that most days bring something, but never so late that more expires.
- A call or a download whose day has passed moves to today, and a call keeps its place in line.
- He skips a message, or says that he got it on Wi-Fi, from its menu. **Put back** returns it to the
  queue, but doesn't refund its data.

### Questions

- Going back from a question changes nothing, and a call or a download on free Wi-Fi raises none.
- If he schedules a download that cuts a call, he's warned again when it takes the reserved data.
- A question about an ended voucher or about Undo shares one dialog with any warning for that
  change.
- A question opens with its heading and first lines in sight, and its buttons stay at its foot. He
  scrolls to the rest, including any names in the heading that the window can't hold. Toasts are
  hidden until he answers. This is tested in Chromium at the sizes of phones.

### Plan for me

In the dialog's second tab he can rank each sender First, Usual or Last, and set an amount to keep
past port. Both are saved as he sets them, and can be undone. Until then everyone is Usual and
nothing is kept. Names that differ only in capitals or outer spaces are one sender's. The amount is
rounded up, a blank keeps nothing, and it binds only proposals.

A proposal is picked in six passes:

1. First senders get their smaller versions.
2. Usual senders get their smaller versions.
3. The messages from pass 1 get their full size instead.
4. The messages from pass 2 get their full size.
5. Last senders get their smaller versions.
6. The messages from pass 5 get their full size.

In each pass the senders take turns, with everyone's smallest message and then everyone's second
smallest. Within a turn the smallest goes first. That's all by the smaller version's size, with ties
in queue order. A message that he leaves out doesn't use up a turn, and closing the dialog forgets
that he left it out. A version has to meet three conditions, beside what's scheduled and picked so
far:

- There's data for it today, and it takes no minute from a call and crowds out no download.
- It doesn't take "Spare, lasts past port" below what he keeps, or any lower if it's below already.
- For a Last sender, it doesn't lower that figure at all.

### Back from waiting

The messages that come back are picked by the same passes, even in port. They're only offered, and
never scheduled for him. Each offer names its sender and shows under its expiry in the plan, and a
list of more than five is folded.

The notice at the top gives the day to use each voucher by, and repeats the offers for that data. If
there are none but there's something to propose, it offers Plan for me. Otherwise it has no button.

## Limits, and what he can do by hand

- The page's count can differ from his provider's. He can correct the voucher.
- A voucher ends at the device's midnight, which may be hours after the provider has ended it. He
  can enter the day before, as the voucher's form says.
- Setting the clock back over midnight revives a voucher. He can remove one once it has ended.
- A guess's real size can use up what he keeps, with no question about that. He can enter the real
  size with **Edit** before he plans.
- A scheduled download that has lost its data isn't offered in its smaller version. He can choose
  **Smaller** or **Wait**.
- Scheduled downloads aren't offered data that's about to expire. He can move them to an earlier
  day, or choose **Full size**.
- A call that comes to more than the vouchers hold can't be counted. He can correct the voucher
  first, or give fewer minutes.
- Counting a call that dropped ends the promise, and frees the rest of its data. He can add a call
  for the minutes that are left.
- Download all's form names a guess by its title alone. If two share a title, he can rename one, or
  press **Download now** on each.
- Undo keeps 50 changes, a reload empties it, and there's no Redo. He can make a change again by
  hand.
- **Clear this list** doesn't ask, or check whether the list has changed since he saw it. Once Undo
  is empty, he has to add the messages again.
- A call that's been counted can't be edited or removed once Undo is empty. He can correct the
  voucher.
- Accepting a proposal for hundreds of messages takes seconds on a slow phone. He can list them a
  part at a time.

## The code

| In site/src/ | What it holds |
|-|-|
| rules/ | The rules are plain types and functions, with their claims. Begin with wallet, plan, change and logbook. Plan for me is in turns, passes and proposal. |
| rules/*_spec.stet | These have the words in which the claims are written, and their lemmas. Like the slow models in the tests, they're kept apart from the code that they check. |
| ship.stet | This has the saved state, and the one path by which it changes. The claims on what's saved and asked are here, and in app.stet, words.stet and views/call_form.stet. |
| views/ | These are the parts of the page, with their page tests. |
| *.tests | These test the page as a whole. The steps that all page tests share are in helpers.tests. |

The page uses Stet's look, icons, dialog, toasts, tabs, menus, tooltips and undo. It leaves out
extra/data_table, since messages are cards of choices and the plan is a timeline. A proposal comes
closest to a table, but its order isn't his to sort, and two-line rows are shorter on a phone. It
leaves out extra/sortable, since the order within a day isn't his to set, and on a phone a day is
easier to pick from a list than to drag to.

# Download Now or in Port

A page for a seafarer with a few expiring data vouchers, a backlog of photos, voice notes and videos
from home, and calls that he has promised. It prices each message in minutes of calling, plans the
downloads by day, and keeps back the data for the calls.

It's written in Stet, whose pages are experimental. It has no server. What's entered stays in the
browser, and a release opens without a connection once it has loaded.

    stet run --watch    # serves it at http://127.0.0.1:8080
    stet test           # runs the tests, some of them in Chromium
    stet prove          # proves the claims
    stet release        # writes the site to site/dist

## Using it

The first visit shows a sample voyage, which you can sail a day at a time. Press **Start my own**,
and add your vouchers, your promised calls and your messages. For each message, choose **Full
size**, **Smaller** or **Wait**, or skip it from its menu. Or press **Plan for me**, which proposes
choices for all that are waiting. On a message's day, press **Download now** and then open it in your
chat app, or press **Download all** to count all of today's at once. After a call, press **I called**.

The page only keeps count. It can't fetch a message or read your real balance, so correct a voucher
when your provider shows something else.

## What the page asks first

These are the owner's answers to what the brief left open. Going back from a question changes
nothing, and a call or a download on free Wi-Fi raises none of them. A question about an ended voucher
or about Undo comes in one dialog with any warning for the same change.

A question opens with its heading and first lines in sight, however long it is, and a warning's
heading says whose call it would cut. He can scroll to the rest, which includes any names that the
window can't hold, and the buttons stay at its foot. Toasts are hidden until he answers.

1. **A missed call,** which is one that's still owed after its day, keeps its place in line, but is
   priced against the voyage with that call removed. Its row in the plan says what it takes from other
   calls. Counting it, for whichever day, or moving it to today or later, gives the usual warning for
   each other call that would then have fewer minutes than with it removed.
2. **A call can be counted for any past day.** If a voucher that has ended would pay for any of it,
   he's asked first, with that voucher's name and the day with its year.
3. **A smaller size is a guess** when it equals the page's own guess, whoever entered it. Its choice
   and its row in the plan say "about". **Download now** asks for the real size, which can't be
   above the full size. That's the one that's warned about, charged and kept, and one Undo takes it
   all back.
4. **Undo** asks before it takes back a download or a call that a voucher paid for, naming the message
   or the person, and the amount. There's no Redo.
5. **A voucher ends at the device's midnight.** The page has no time zones, so it may count on a
   voucher for some hours after the provider has ended it, and setting the clock back over midnight
   revives one. The voucher's form says to enter the day before if the provider's day ends earlier.

## If another tab changes something

A call or a download is only counted as he saw it. A change to some other message, call or voucher
doesn't stop him, beyond the usual warnings.

- **I called** counts nothing if the call has changed at all since he opened the form, and tells him
  to open it again. The form follows a change of rate until he presses **Count this call**. One that
  comes after that, as while a question is open, stops the count too, unless the call was on Wi-Fi.
- **Download now** counts nothing if the message has changed at all since he pressed it, and says so.
  That includes its version, its day, and its being downloaded or skipped.
- **Undo** is emptied by any change in another tab. If he's pressed it already, he's told that nothing
  was undone, and why.

## Plan for me

He can rank each sender First, Usual or Last, whatever the capitals and outer spaces in the name, and
set an amount to keep past port. Both are saved, can be undone and move no message. What he keeps
binds only proposals. A voyage that was saved without them has everyone Usual and nothing kept.

A proposal has versions and days for the waiting messages that he hasn't left out. From port day on
it's empty. It's picked in six passes:

1. First senders' smaller versions.
2. Usual senders' smaller versions.
3. Full size instead, for those picked in pass 1.
4. Full size for those in pass 2.
5. Last senders' smaller versions.
6. Full size for those in pass 5.

In each pass senders take turns, with everyone's smallest message and then everyone's second
smallest. Within a turn the smallest goes first. That's all by the smaller version's size, with ties
in queue order. A version is passed over unless, along with what's scheduled and picked so far:

- there's data for it today, and it takes no minute from a call and crowds out no download;
- it doesn't take "Spare, lasts past port" below what he keeps, or any lower if it's below already;
- for a Last sender, it doesn't lower that figure at all.

Accepting schedules just what's shown, and one Undo takes it all back. If the voyage or the date has
changed meanwhile, he gets a fresh proposal instead.

**Back from waiting** picks by the same passes, from expiring data alone. Each offer names its sender
and says "about" for a guess, and a list of more than five is folded. It goes on making offers in port.

Two rules must always hold:

- An accepted proposal never takes a minute from a promised call, leaves a download without data, or
  dips into what he keeps past port.
- Before port, a waiting message is only missing from a proposal if he left it out, or even its
  smaller version didn't fit at its turn.

## Data that's about to expire

A notice at the top of the page shows whenever the plan leaves data on a voucher that ends today or in
the next two days. It names each such voucher, soonest first, with the amount that the plan shows
expiring and the day to use it by. It offers the messages that come back for that data. If none does,
but there's something to propose, it offers Plan for me, and otherwise it has no button. It never
moves a message by itself.

## Download all

Today in the plan has a button such as **Download all 3 (100 MB)**. It covers the downloads listed
there, with those left over from earlier days, except any whose row says that there isn't enough
data. It only shows when it covers two or more.

It counts each as downloaded today, in the version that's scheduled, and then says how many that was
and their total. Calls, waiting messages and later days' downloads are left alone. It's one step for
Undo, whose question names each message and the total.

It asks what **Download now** would. If any size is a guess, the button says "about", and one form
asks for all the real sizes. If the total takes a call's data, one warning names the call. Going back
from either counts nothing.

Two rules must always hold:

- The button counts all of its messages or none, and never one twice.
- It only counts messages that it covered when he pressed it, in the versions that he saw. If one of
  them has changed since, as in another tab, it counts none and says so.

## Limits, and what he can do by hand

- A guess's real size can use up what he keeps, with no question. He can enter the real size with
  **Edit** before he plans.
- Setting the clock back over midnight revives a voucher. He can remove one once it has ended.
- A scheduled download that has lost its data isn't offered in its smaller version. He can choose
  **Smaller** or **Wait**.
- Scheduled downloads aren't offered data that's about to expire. He can move them to an earlier day,
  or choose **Full size**.
- A call that comes to more than the vouchers hold can't be counted. He can correct the voucher first,
  or give fewer minutes.
- Counting a call that dropped ends the promise, and frees the rest of its data. He can add a call for
  the minutes that are left.
- Download all's form names a guess by its title alone. If two share a title, he can rename one, or
  press **Download now** on each.
- **Clear this list** doesn't ask, and a reload empties Undo. After that, he has to add the messages
  again.
- A call that's been counted can't be edited or removed once Undo is empty. He can correct the
  voucher.
- Accepting a proposal for hundreds of messages takes seconds on a slow phone. He can list them a part
  at a time.

## The rules, and what's proved

The claims are in site/src/rules/, except for those on what the page saves and asks, which are in
app.stet, ship.stet, words.stet and views/call_form.stet. These gaps apply to every rule below:

- The proofs begin at the change that a form or a button asks for. That it asks for the right one,
  such as for the message that he pressed, is only tested.
- What's drawn is only tested. That includes the totals at the top, and the note under each choice,
  such as "From spare data".
- The proofs cover what a question's text says. That it opens at its heading, and that he can reach
  the rest, is only tested, in Chromium at the sizes of phones.
- A full device, two tabs at once and opening with no connection are only tested. The proofs say
  nothing about code that panics.

**Data reserved for a promised call is never spent without a warning naming that call.**
- It's proved that a change which leaves a call short, or shorter than it was, is refused until he
  accepts a warning that names the call. That goes for Undo too, and for edits to vouchers, calls and
  rates.
- It's proved that if the vouchers held enough for every call on its date, they still do after a
  change, unless he accepts a cut. This doesn't rely on the planner.
- It's proved that when he counts a missed call from his vouchers, or moves one to today or later,
  the warning names each other call that would be better off with it removed. What the missed call's
  row says is only tested.
- It's proved that calls get their minutes in order of the days for which they were promised, overdue
  or not, and that one is only short if the data then on hand wouldn't pay for another minute.
- It's proved that a call stays as it was, unless he edits, removes or counts that very call, uses
  Undo, or replaces the whole voyage.
- It's proved that a warning is only accepted by a yes in its dialog, whose title names the people and
  whose text has the minutes that each call loses. It's proved that the minutes which a call is
  reckoned to keep all have data. That the figures he reads are exact is only tested, as are the
  wording of a day and the warning about a download that's crowded out.
- Time passing can make a call short with no change to warn of. A notice then names the call for as
  long as that lasts, which is only tested.

**The voucher that expires soonest is used first, and never after its date.**
- That's proved for each payment, whether it's real or planned.
- It's proved that a download or a call is charged exactly its size. No other change takes data from
  a voucher, except editing or removing it. Undo brings back the earlier balances.
- It's proved that the plan counts each scheduled download at the size that he chose, each promised
  call at its full length, and nothing else. It names the right vouchers and amounts for each, and
  only runs short if no choice of vouchers would do.
- It's proved that a download on his own voyage is charged on the date that's read at that moment.
  That it's the device's local date is only tested.
- It's proved that a call is charged for the day and the minutes that he gives in its form. It's only
  tested that the form starts at today and refuses a later day.

**Without his yes, a call isn't charged to an ended voucher, nor a guess charged, nor a charge undone.**
- It's proved that counting a call takes nothing from a voucher that has ended, unless he's said yes
  to a question with that voucher's name and the call's day. That the day shows its year is only
  tested.
- It's proved that a guess can't be downloaded, alone or with others, until it's given a real size,
  and that just that size is then charged and kept. That the size comes from his form is only tested,
  as is the word "about".
- It's proved that undoing a download or a call that vouchers paid for needs a yes, to a question that
  names the messages or the person, and the cost. Undoing any other change has no such question. That
  Undo goes back by just one change is only tested.

**Every message is downloaded, scheduled, waiting or deliberately skipped.**
- A message's type allows nothing else. It's proved that each is on the right one of the page's three
  lists and no other, and that every scheduled one is in the plan, under its day.
- It's proved that a change only moves the messages that it names, and only skips one if it asks for
  that. It's also proved that one that's still to be downloaded can't be removed, except by Undo,
  starting over or leaving the sample.

**An accepted proposal never costs a call a minute, a download its data, or him what he keeps.**
- That's checked at every acceptance, and it's proved that a proposal which would do any of the three
  is refused, with no way to go ahead anyway. Finding the downloads that had no data already is only
  tested. So is that the page never makes a harmful proposal in the first place.
- The check counts a guess at its guessed size. A larger real size can still take what he keeps, with
  no warning.
- It's proved that a proposal is only accepted for the very voyage and date that it was worked out
  for, and that it then schedules its messages at its versions and days and changes nothing else.
  That the dialog shows that proposal and its totals, and that one Undo takes it back, is only tested.
- It's proved that a proposal has only waiting messages that he hasn't left out, on days from today
  until the day before port. The choice among those days, and that it lets no more data expire, is
  only tested.

**Before port, a message is only missing from a proposal if he left it out, or it didn't fit.**
- A proposal may use the data that would expire, and what lasts past port beyond what he keeps. It's
  proved that it fits in that, and in the expiring data alone if it has a Last sender's message.
- It's proved that a message is only passed over if its smaller version wouldn't fit beside the ones
  that were picked before it.
- It's proved that the messages are sorted by rank, then by turn and then by size. That they're picked
  in that order is only tested. So are the ties, which messages get their full size, and which names
  count as one sender's.
- It's only tested that fitting in this data is the same as meeting the three conditions under "Plan
  for me".
- It's proved that setting a rank or an amount to keep changes nothing else.

**Download all counts all of its messages or none, each once, and only as he saw them.**
- It's proved that it covers just the plan's downloads for today that there's data for.
- It's proved that it's refused, and changes nothing, unless each of its messages is still as he saw
  it, and scheduled in that version for today or earlier. If it goes through, each is downloaded
  today and charged once, no other message or call changes, and the same press would be refused.
- That the button shows for two or more and passes on what it showed is only tested, as are the
  number and the total that he's told. So is that it ends just as Download now on each would.

**A call or a download is only counted as he saw it, and he's told what happened.**
- It's proved that a call is only counted if it's just as it was when the form opened, and that the
  vouchers then lose his minutes at the rate that the form gave, which has to be the rate still.
  That the form gives the rate that it shows is only tested.
- It's proved that a download is only counted if its message is just as it was when he pressed, and
  that the vouchers then lose that message's size, or the real size that he gave. That he's told that
  amount, or that nothing was counted, is only tested.
- What he's told after Undo, and of where a message has gone, is only tested.

**Waiting messages come back when data would otherwise expire.**
- It's proved that the data counted as expiring is what the plan leaves on the vouchers that end by
  port, or within two days. It's proved that the messages which come back are waiting, that together
  they fit in that data, and that one is only left out if even its smaller version wouldn't fit.
- It's only tested that taking the offers costs no call anything. So are their order, which expiry
  each is under, and the folding.

**Data that would expire within two days is named at the top of the page.**
- It's proved that the notice's list has just the vouchers that end today or in the next two days
  with data that the plan leaves, soonest first and with those amounts. That the notice shows that
  list, and which button it has, is only tested.

**A message is priced in calling time.**
- It's proved that a price in seconds is the size divided by the rate, rounded up.
- It's proved that a version that he hasn't chosen is only called too big if today's vouchers hold
  less. It's only tested that it's always called that then.

**Nothing goes around these rules.**
- The compiler checks that only `save`, in ship.stet, writes to storage, and it's proved that `save`
  puts each change through the checks above. That it then stores their result, and nothing else, is
  only tested.
- It's proved that his own voyage is only erased after a yes to starting over, and that Undo only
  brings back a voyage from its history. That the history holds the right steps is only tested.
- It's proved that he can't edit or remove a voucher or a call, edit a message or the voyage, or
  erase his own voyage, if it has changed since he saw it, as in another tab. **Clear this list**
  has no such check.
- It's proved that a change is only refused for one of these causes: too little data, a guessed size,
  something that's been dealt with already or has changed since he saw it, a proposal that's out of
  date or fails its check, or a warning that he hasn't accepted.

## Where the brief was silent

- A price is in minutes of video calling, or of voice if he prefers. Under it is what the choice
  really takes from the promised calls, which is nothing while there's spare data.
- A version that he hasn't chosen says "Not enough data" only if today's vouchers hold less than its
  size. If only other downloads block it, it's unavailable too, but says that it fits if they wait.
- A minute of video uses 5 MB and one of voice 0.5 MB, until he sets his own rates. A gigabyte is
  1,000 MB. Sizes are rounded up to a tenth of a megabyte, and balances down.
- A voucher works through the whole of its last day. Calls get whole minutes, earliest call first.
- Downloads are spread out so that most days bring something, but never so late that more expires.
- He may cut a call, after the warning. He's warned again when the download takes the reserved data.
- A call or a download whose day has passed moves to today, and a call keeps its reservation.
- A form isn't saved if its record has changed in another tab. He has to open it again.
- Messages that come back are offered, and not scheduled for him. They show in the plan at once, and
  at the top of the page from two days before the expiry. A voucher that outlasts the voyage only
  counts as expiring from then.
- The ranks and the amount to keep are in the second tab of **Plan for me**, and are saved as he sets
  them. The amount is rounded up, and a blank keeps nothing.
- A message that he leaves out doesn't use up its sender's turn. Closing the dialog forgets what he
  left out.
- When a change elsewhere or a new day replaces the proposal, a line says so, and it can't be accepted
  for a second, so that a press meant for the old one doesn't land on it.
- A proposal counts a guess at its guessed size, and its total then says "about". If the real size is
  larger, he gets the usual warnings, but none about what he keeps.
- Putting a downloaded message back in the queue doesn't refund its data. Undo does, once he's said
  yes.

## The code

| In site/src/ | |
|-|-|
| rules/ | Plain types and functions, with their claims. Begin with wallet, plan and logbook. Plan for me is in turns, passes and proposal, and Download all in batch |
| rules/*_spec.stet | The words in which the claims on changes, plans, warnings and picks are written, and their lemmas |
| ship.stet | The saved state, and the one path by which it changes |
| views/ | The parts of the page, with their page tests |

It uses Stet's look, icons, dialog, toasts, tabs, menus, tooltips and undo. It leaves out
extra/data_table, since nothing here is a table: messages are cards of choices, and the plan is a
timeline. A proposal comes closest, but its order is the passes' and not his to sort, and two-line
rows keep 40 messages shorter on a phone than the table's cards would. It leaves out extra/sortable,
since the order of downloads within a day isn't his to set, and a day is easier to pick from a list
than to drag to on a phone.

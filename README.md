# Download Now or in Port

A page for a seafarer with a few expiring data vouchers, a backlog of photos, voice notes and videos
from home, and calls that he has promised. It prices each message in minutes of calling, plans the
downloads by day, and keeps back the data for the calls.

It's written in Stet, whose pages are experimental. It has no server. What's entered stays in the
browser, and a release opens without a connection once it has loaded.

    stet run --watch    # serves it at http://127.0.0.1:8080
    stet test           # runs the tests, some of them in Chromium
    stet prove          # proves the claims
    stet release        # writes the site to site/dist

## Using it

The first visit shows a sample voyage, which you can sail a day at a time. Press **Start my own**,
and add your vouchers, your promised calls and your messages. For each message, choose **Full
size**, **Smaller** or **Wait**, or skip it from its menu. Or press **Plan for me**, which proposes
choices for all that are waiting. On a message's day, press **Download now** and then open it in your
chat app, or press **Download all** to count all of today's at once. After a call, press **I called**.

The page only keeps count. It can't fetch a message or read your real balance, so correct a voucher
when your provider shows something else.

## What the page asks first

These are the owner's answers to what the brief left open. Going back from a question changes
nothing, and a call or a download on free Wi-Fi raises none of them. A question about an ended voucher
or about Undo comes in one dialog with any warning for the same change.

1. **A missed call,** which is one that's still owed after its day, keeps its place in line, but is
   priced against the voyage with that call removed. Its row in the plan says what it takes from other
   calls. Counting it, for whichever day, or moving it to today or later, gives the usual warning for
   each other call that would then have fewer minutes than with it removed.
2. **A call can be counted for any past day.** If a voucher that has ended would pay for any of it,
   he's asked first, with that voucher's name and the day with its year.
3. **A smaller size is a guess** when it equals the page's own guess, whoever entered it. Its choice
   and its row in the plan say "about". **Download now** asks for the real size, which can't be
   above the full size. That's the one that's warned about, charged and kept, and one Undo takes it
   all back.
4. **Undo** asks before it takes back a download or a call that a voucher paid for, naming the message
   or the person, and the amount. There's no Redo.
5. **A voucher ends at the device's midnight.** The page has no time zones, so it may count on a
   voucher for some hours after the provider has ended it, and setting the clock back over midnight
   revives one. The voucher's form says to enter the day before if the provider's day ends earlier.

## Plan for me

He can rank each sender First, Usual or Last, whatever the capitals and outer spaces in the name, and
set an amount to keep past port. Both are saved, can be undone and move no message. What he keeps
binds only proposals. A voyage that was saved without them has everyone Usual and nothing kept.

A proposal has versions and days for the waiting messages that he hasn't left out. From port day on
it's empty. It's picked in six passes:

1. First senders' smaller versions.
2. Usual senders' smaller versions.
3. Full size instead, for those picked in pass 1.
4. Full size for those in pass 2.
5. Last senders' smaller versions.
6. Full size for those in pass 5.

In each pass senders take turns, with everyone's smallest message and then everyone's second
smallest. Within a turn the smallest goes first. That's all by the smaller version's size, with ties
in queue order. A version is passed over unless, along with what's scheduled and picked so far:

- there's data for it today, and it takes no minute from a call and crowds out no download;
- it doesn't take "Spare, lasts past port" below what he keeps, or any lower if it's below already;
- for a Last sender, it doesn't lower that figure at all.

Accepting schedules just what's shown, and one Undo takes it all back. If the voyage or the date has
changed meanwhile, he gets a fresh proposal instead.

**Back from waiting** picks by the same passes, from expiring data alone. Each offer names its sender
and says "about" for a guess, and a list of more than five is folded. It goes on making offers in port.
If data would expire within two days and nothing comes back, but there's something to propose, the
notice offers Plan for me.

Two rules must always hold:

- An accepted proposal never takes a minute from a promised call, leaves a download without data, or
  dips into what he keeps past port.
- Before port, a waiting message is only missing from a proposal if he left it out, or even its
  smaller version didn't fit at its turn.

## Download all

Today in the plan has a button such as **Download all 3 (100 MB)**. It covers the downloads listed
there, with those left over from earlier days, except any whose row says that there isn't enough
data. It only shows when it covers two or more.

It counts each as downloaded today, in the version that's scheduled, and then says how many that was
and their total. Calls, waiting messages and later days' downloads are left alone. It's one step for
Undo, whose question names each message and the total.

It asks what **Download now** would. If any size is a guess, the button says "about", and one form
asks for all the real sizes. If the total takes a call's data, one warning names the call. Going back
from either counts nothing.

Two rules must always hold:

- The button counts all of its messages or none, and never one twice.
- It only counts messages that it covered when he pressed it, in the versions that he saw. If one of
  them has changed since, as in another tab, it counts none and says so.

## The rules, and what's proved

The claims are in site/src/rules/, except for those on what the page saves and asks, which are in
app.stet, ship.stet, words.stet and views/call_form.stet. They say nothing about code that panics.

**Data reserved for a promised call is never spent without a warning naming that call.**
- It's proved that a change is refused if it leaves a call short, with more minutes missing or fewer
  paid for than before, unless a warning that names that call has been accepted. That goes for Undo
  too, and for edits to vouchers, calls and rates.
- It's proved that if the vouchers held enough for every call on its date, and no cut is accepted,
  then they still do after the change. This doesn't rely on the planner.
- It's proved that both of those hold for a missed call that vouchers pay for, when the others are
  compared with the voyage without it. It's proved that moving one to today or later names each
  other call that's worse off than without it. What its row says is only tested, against a slow model.
- It's proved that calls get their minutes in order of the days for which they were promised, overdue
  or not, and that one is only short if the data then on hand wouldn't pay for another minute.
- It's proved that a call stays as it was, unless he edits, removes or counts that very call, uses
  Undo, or replaces the whole voyage.
- It's proved that the page only accepts a warning after a yes in its dialog, whose text has the
  person and the minutes lost for each of the warning's calls. The title has the browser's list of
  those people. It's proved that the minutes said to be left all have data, and that none of them is
  also counted as lost. How a day is worded, the exact figures, and the warning about a download
  that's crowded out are only tested. The last two are compared with a slow model.
- Time passing can make a call short with no change to warn of. A notice then names the call for as
  long as that lasts, which is only tested.

**The voucher that expires soonest is used first, and never after its date.**
- That's proved for each payment, whether it's real or planned. So is that a download or a call is
  charged exactly its size, and that no other change takes data, except editing or removing that
  voucher. Undo brings back the earlier balances.
- It's proved that the plan counts each scheduled download at the size that he chose, and each
  promised call at its full length, and nothing else. The vouchers that it names for each are the
  ones that pay, with the right amounts. It runs short just when no choice of vouchers would do.
- It's proved that the calendar is read anew for each change, and that a download on his own voyage
  is charged on that day. That it's the device's local date is only tested. It's proved that a
  call's form passes on the day and the minutes that he gives, and that it's charged on that day. It's
  only tested that the form starts at today and refuses a later day.

**Without his yes, a call isn't charged to an ended voucher, nor a guess charged, nor a charge undone.**
- It's proved that counting a call takes nothing from a voucher that has ended, unless he's said yes
  to a question with that voucher's name and the call's day. That the day shows its year is only
  tested.
- It's proved that a plain download of a guess is refused, alone or with others, and that one with a
  size of his is charged and kept at just that size. That the size comes from his form is only
  tested, as is the word "about".
- It's proved that undoing a download or a call that vouchers paid for needs a yes, to a question with
  each of its messages or its person, and what it cost, and that undoing any other change has no such
  question. That Undo goes back by just one change is only tested.

**Every message is downloaded, scheduled, waiting or deliberately skipped.**
- A message's type allows nothing else. It's proved that each is on just the one of the page's three
  lists that its status calls for, and that every scheduled one is in the plan, under its day.
- It's proved that a change only moves the messages that it names, and only skips one if it asks for
  that. It's also proved that no change removes one that's still to be downloaded. Undoing its
  entry, starting over and leaving the sample are the only ways to do that.

**An accepted proposal never costs a call a minute, a download its data, or him what he keeps.**
- That's checked at every acceptance, by planning the voyage with the proposal's own days. It's
  proved that a proposal which would do any of the three is refused, with no way to go ahead anyway.
  That the page never makes such a proposal is only tested, on generated voyages.
- It's proved that a proposal is only accepted for the very voyage and date that it was worked out
  for, and that it then schedules its messages at its versions and days and changes nothing else.
  That the dialog shows that proposal and its totals, and that one Undo takes it back, is only tested.
- It's proved that a proposal has only waiting messages that he hasn't left out, for days from today
  until the day before port, and so none from port day on. That its days let no more expire is only
  tested.

**Before port, a message is only missing from a proposal if he left it out, or it didn't fit.**
- The passes count against the spare data: what would expire, and what lasts past port beyond what he
  keeps. It's proved that the picks fit in that, and in the expiring part alone if any is a Last
  sender's. It's proved that a message is only passed over if its smaller version wouldn't fit in it
  beside what was picked before its turn.
- It's proved that the line is in order of rank, of turn and of size, and that a rank or an amount to
  keep changes nothing else.
- That fitting in the spare data is the same as the three conditions under "Plan for me" is only
  tested, against a slow model that plans the voyage again for each version. So are the ties, and
  which messages get their full size. Which names count as one sender's is tested by examples.

**Download all counts all of its messages or none, each once, and only as he saw them.**
- It's proved that it covers just the plan's downloads for today that there's data for.
- It's proved that it's refused, and changes nothing, unless each of its messages is still as he saw
  it, and scheduled in that version for today or earlier. If it goes through, each is downloaded
  today and charged once, no other message or call changes, and the same press would be refused.
- That the button shows for two or more and passes on what it showed is only tested, as are the
  number and the total that he's told. So is that it ends just as Download now on each would.

**Waiting messages come back when data would otherwise expire.**
- It's proved that the data counted as expiring is what the plan leaves on the vouchers that end by
  port, or within two days. It's proved that the messages which come back are waiting, that together
  they fit in that data, and that one is only left out if even its smaller version wouldn't fit.
- Which expiry each is offered under is only tested, as is that taking the offers costs no call
  anything. So are that they follow the six passes, the folding, and when the notice appears.

**Nothing goes around these rules.**
- The compiler checks that only `save`, in ship.stet, writes to storage. It's proved that `save`
  passes each entry through the logbook's gate. No claim can see inside the storage library, so that
  its three lines save the gate's answer, and nothing else, is only tested.
- It's proved that his own voyage is only erased after a yes to starting over, and that Undo only
  brings back what its history gave. That the history holds the right steps is only tested.
- An edit, a removal and a start over each carry what he saw when he began it. It's proved that one
  is refused if that has changed since, as in another tab, except that the sample can always be
  erased. That each form passes on what it really showed is only tested.
- It's proved that a change isn't refused without cause: too little data, a guessed size, a message
  or a call that's been dealt with already, a record that has changed since he saw it, a proposal
  that's out of date or fails its check, a message that's no longer due as Download all showed it, or
  a warning that he hasn't accepted.

It's proved that a price in seconds is the size divided by the rate, rounded up. It's proved that a
version that he hasn't chosen is only called too big if today's vouchers hold less, and it's tested
that it always is then. Except for counting a call, the proofs begin at the change that a form or a
button asks for, so that it asks for the right one is only tested. So are everything that's drawn,
the choice of days, a full device, two tabs at once and opening with no connection.

## Where the brief was silent

- A price is in minutes of video calling, or of voice if he prefers. Under it is what the choice
  really takes from the promised calls, which is nothing while there's spare data.
- A version that he hasn't chosen says "Not enough data" only if today's vouchers hold less than its
  size. If only other downloads block it, it's unavailable too, but says that it fits if they wait.
- A minute of video uses 5 MB and one of voice 0.5 MB, until he sets his own rates. A gigabyte is
  1,000 MB. Sizes are rounded up to a tenth of a megabyte, and balances down.
- A voucher works through the whole of its last day. Calls get whole minutes, earliest call first.
- Downloads are spread out so that most days bring something, but never so late that more expires.
- He may cut a call, after the warning. He's warned again when the download takes the reserved data.
- A call or a download whose day has passed moves to today, and a call keeps its reservation.
- A form isn't saved if its record has changed in another tab. He has to open it again.
- Messages that come back are offered, and not scheduled for him. They show in the plan at once, and
  at the top of the page from two days before the expiry. A voucher that outlasts the voyage only
  counts as expiring from then.
- The ranks and the amount to keep are in the second tab of **Plan for me**, and are saved as he sets
  them. The amount is rounded up, and a blank keeps nothing.
- A message that he leaves out doesn't use up its sender's turn. Closing the dialog forgets what he
  left out.
- When a change elsewhere or a new day replaces the proposal, a line says so, and it can't be accepted
  for a second, so that a press meant for the old one doesn't land on it.
- A proposal counts a guess at its guessed size, and its total then says "about". If the real size is
  larger, he gets the usual warnings, but none about what he keeps.
- Putting a downloaded message back in the queue doesn't refund its data. Undo does, once he's said
  yes.

## The code

| In site/src/ | |
|-|-|
| rules/ | Plain types and functions, with their claims. Begin with wallet, plan and logbook. Plan for me is in turns, passes and proposal, and Download all in batch |
| rules/*_spec.stet | The words in which the claims on changes, plans, warnings and picks are written, and their lemmas |
| ship.stet | The saved state, and the one path by which it changes |
| views/ | The parts of the page, with their page tests |

It uses Stet's look, icons, dialog, toasts, tabs, menus, tooltips and undo. It leaves out
extra/data_table, since nothing here is a table: messages are cards of choices, and the plan is a
timeline. A proposal comes closest, but its order is the passes' and not his to sort, and two-line
rows keep 40 messages shorter on a phone than the table's cards would. It leaves out extra/sortable,
since the order of downloads within a day isn't his to set, and a day is easier to pick from a list
than to drag to on a phone.

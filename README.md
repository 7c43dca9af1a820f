# Download Now or in Port

A page for a seafarer with a few expiring data vouchers, a backlog of photos, voice notes and videos
from home, and calls that he has promised. It prices each message in minutes of calling, plans the
downloads by day, and keeps back the data for the calls.

It's written in Stet, whose pages are experimental. It has no server. What's entered stays in the
browser, and a release opens without a connection once it has loaded.

    stet run --watch    # serves it at http://127.0.0.1:8080
    stet test           # runs the tests, some of them in Chromium
    stet prove          # proves the claims
    stet release        # writes the site to site/dist

## Using it

The first visit shows a sample voyage, which you can sail a day at a time. Press **Start my own**,
and add your vouchers, your promised calls and your messages. For each message, choose **Full
size**, **Smaller** or **Wait**, or skip it from its menu. On its day, press **Download now** and
then open it in your chat app. After a call, press **I called**.

The page only keeps count. It can't fetch a message or read your real balance, so correct a voucher
when your provider shows something else.

## The rules, and what's proved

Nearly all the claims are in site/src/rules/. They say nothing about code that panics.

**Data reserved for a promised call is never spent without a warning naming that call.**
- It's proved that a change is refused if it leaves a call short of more minutes than before, unless
  a warning that names that call has been accepted. That goes for Undo too, and for edits to
  vouchers, calls and rates. It's also proved that the page only accepts a warning after a yes in
  its dialog. The planner counts those minutes, and its count and the dialog's words are only tested.
- It's proved that if the calls had all their data, and no cut is accepted, then after the change
  the vouchers still hold enough for every call on its date. This doesn't rely on the
  planner's count for the changed voyage.
- Time passing can make a call short with no change to warn of. A notice then names the call for as
  long as that lasts, which is only tested.

**The voucher that expires soonest is used first, and never after its date.**
- That's proved for each payment, whether it's real or planned. So is that a download or a call is
  charged exactly its size, and that the plan never counts on data that will have expired.
- It's only tested that the plan runs short just when no other choice of vouchers would do, and that
  "today" is the device's date.

**Every message is downloaded, scheduled, waiting or deliberately skipped.**
- A message's type allows nothing else. It's proved that each is on exactly one of the page's three
  lists, that every scheduled one is in the plan by day, and that no change removes one that's still
  to be downloaded. Undoing its entry and starting over are the two ways to do that.
- It's only tested that a message isn't skipped unless he asks.

**Waiting messages come back when data would otherwise expire.**
- It's proved that those which come back are waiting, that together they fit in the data that was
  found to be expiring, and that one is only left out if even its smaller version wouldn't fit.
  Finding that data is only tested, as is that taking the offers costs no call anything.

It's proved that a price in seconds is the size divided by the rate, rounded up. Everything that's
drawn, the choice of days, the forms, saving and two tabs at once are only tested. Opening with no
connection was tried by hand, and has no test.

## Where the brief was silent

- A price is in minutes of video calling, or of voice if he prefers. Under it is what the choice
  really takes from the promised calls, which is nothing while there's spare data.
- A minute of video uses 5 MB and one of voice 0.5 MB, until he sets his own rates. A gigabyte is
  1,000 MB. Sizes are rounded up to a tenth of a megabyte, and balances down.
- A voucher works through the whole of its last day. Calls get whole minutes, earliest call first.
- Downloads are spread out so that most days bring something, but never so late that more expires.
- He may cut a call, after the warning. He's warned again when the download takes the reserved data.
- A call or a download whose day has passed moves to today, and a call keeps its reservation.
- Messages that come back are offered, and not scheduled for him. They show in the plan at once, and
  at the top of the page from two days before the expiry. A voucher that outlasts the voyage only
  counts as expiring from then.
- Putting a downloaded message back in the queue doesn't refund its data. Undo does.

## The code

| In site/src/ | |
|-|-|
| rules/ | Plain types and functions, with their claims. Begin with wallet, plan and logbook |
| ship.stet | The saved state, and the one path by which it changes |
| views/ | The parts of the page, with their page tests |

It uses Stet's look, icons, dialog, toasts, tabs, menus, tooltips and undo. It leaves out
extra/data_table, since nothing here is a table: messages are cards of choices, and the plan is a
timeline. It leaves out extra/sortable, since the order of downloads within a day isn't his to set,
and a day is easier to pick from a list than to drag to on a phone.

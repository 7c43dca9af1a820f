# Reviews

## 9 January 2027, of a1d3a95

I read the rules, the claims and the views, and tried the released page in Chromium, at desktop and
phone sizes. I didn't try a real phone. Two bugs are below. These found nothing more:

- 1,900 random steps over several days, checked against a separate model for calls that lose minutes
  with no warning, for what Download all shows and charges, and for harm from a proposal or an offer.
- Double clicks and quick double taps on Download all, where its warning or its form then opens.
- Odd titles, senders, sizes and dates, other languages, and a change of time zone with the page open.
- Full `localStorage`, no connection, and 500 messages, where accepting a proposal took 2.4 s.

In each case below it's 1 Mar 2027, port is on 15 Mar, and the rates are the usual ones.

### Bug 1: a long warning opens with the call's name out of sight

**Input.** The window is 390 × 750, as on a phone. Voucher B has 420 MB until 20 Mar, and Nanay is
promised 20 min of video on 10 Mar. The queue has the video Recital, of 500 MB with its smaller size
left blank. After it come "Family photos 1" to "Family photos 20", each of 10 MB, or 2 MB smaller.
Press **Plan for me** and accept. Press **Download now** on Recital, and give 400 MB as its real size.

**Right answer.** He sees that his call with Nanay would lose 20 min before he can go ahead. SPEC.md
says that reserved data "is never spent without a warning naming that call".

**What it did.** The warning opened scrolled to its end. All that showed was line after line of
"There wouldn't be enough data for “Family photos 4”", and the two buttons. The title and the line on
Nanay were above the top, so nothing in sight mentioned a call. **Go ahead anyway** spent the data,
and left "Data for only 0 of 20 min". The call's name only shows if he thinks to scroll up.

Choosing **Full size** does the same. With titles like these, the name is hidden once 13 downloads are
crowded out at that size, and it's hidden with 12 at 360 × 640. Plan for me schedules more than that
in one press.

### Bug 2: I called charges for a call that another tab has changed, and not what its form says

**Input.** Voucher B has 500 MB until 20 Mar, and Bea is promised 20 min of voice today. Press
**I called**. In a second tab, edit that call to Video and save it. The first tab's form still says
"That's 10 MB, at 0.5 MB a minute." Press **Count this call** there.

**Right answer.** Nothing is counted, and he's told to open the form again. README.md says "A form
isn't saved if its record has changed in another tab."

**What it did.** It counted the call with no question, and took 100 MB, which left B with 400 MB.

### For the owner to decide

Each of these could hurt him, though no rule forbids it. README.md already names the first two.

- **A guess can use up what he keeps.** B has 300 MB, he keeps 200, and a 400 MB video is proposed
  at "about 80 MB". He accepts, and later gives 250 MB as its real size. That leaves 50 MB, with no
  question.
- **Setting the clock back revives a voucher.** At 00:30 on 2 Mar in Tokyo, a voucher shows as ended
  yesterday. Once the device is on Manila time, a download is charged to it, with no question.
- **A scheduled download that has lost its data doesn't come back.** A has 100 MB until 1 Mar, and B
  has 100 MB until 3 Mar. A video of 150 MB, or 40 MB smaller, is scheduled at full size for 1 Mar,
  and he misses that day. On 2 Mar its row says that there isn't enough data. But there's no notice
  that B's 100 MB is about to be lost, and no offer of the smaller version, as there is for a message
  that's waiting.
- **A call that comes to more than the vouchers hold can't be counted.** With 90 MB left, counting
  19 min of video is refused, though he has made the call. Until he gives fewer minutes or corrects
  the voucher, the page shows the call as owed and the 90 MB as unspent.
- **Download all's form names a guess by its title alone.** Two messages called "Clip", from Liza and
  from Bea, get two fields with the same label, so he may give each the other's size.

## 9 January 2027, of e2f9fe9

This looks where the review above didn't, again at the released page in Chromium and not on a real
phone. Two small bugs are below, and both need a second tab. These found nothing more:

- 1,800 random steps over several days, with ranks, an amount to keep and senders such as "NIÑO" and
  "0917". The proposal, the offers and the four figures at the top matched a model of README.md's six
  passes and three conditions. Every 14 steps, the page also read the same as a newly opened tab.
- Double clicks and taps on Put back, Leave out, offers, menus, notices, forms and Start over, and a
  held Enter key. No second press changed another message or answered a question.
- Midnight passing under a warning or in a form, and going back from a warning about a download's day.
- Killing the browser just after a download, leaving and coming back by Back, and blocked site data.
- Phones of 360 × 640 and 740 × 300. Toasts can cover a warning's buttons until they go.
- A voyage of 45 days with 12 calls, on a processor slowed four times. Accepting a proposal took 7 s
  with 200 messages, and 18 s with 500.

In each case below it's 1 Mar 2027, port is on 15 Mar, and the rates are the usual ones.

### Bug 1: Download now says that it counted one amount, and takes another

**Input.** Voucher B has 200 MB until 20 Mar, and Nanay is promised 20 min of video on 10 Mar. The
video Recital, of 140 MB or 30 MB smaller, is scheduled today at full size. Press **Download now**,
and leave its warning open. In a second tab, edit Recital's full size to 190 MB, and go ahead. In the
first tab press **Go ahead anyway**, and again on the new warning.

**Right answer.** Either nothing is counted, as with Download all, or he's told that 190 MB was.
README.md says that Download now doesn't check for a change, but what it reports must still be what
it took.

**What it did.** It said "Counted 140 MB" and took 190 MB, which left B with 10 MB. With the size
edited to 90 MB instead, it said "Counted 140 MB" and took 90 MB.

### Bug 2: Undo says "That’s been done already" when nothing was undone

**Input.** Voucher B has 200 MB until 20 Mar, and the queue has Recital, of 140 MB, and Lunch. Choose
**Full size** for Recital and press **Download now**. Press **Undo**, and leave its question open. In
a second tab, skip Lunch. In the first tab press **Go ahead anyway**.

**Right answer.** Either the download is taken back, or he's told that it wasn't, so that he knows to
put Recital back and correct B himself.

**What it did.** It said "That’s been done already." But Recital was still under Downloaded, B still
had 60 MB, and Undo was disabled.

### For the owner to decide

Each of these could hurt him, though no rule forbids it. README.md already names the last.

- **A call that drops gives up the rest of its data.** B has 200 MB, and Bea is promised 20 min of
  video today. The line drops, and he counts 2 min. The promise is then over, with no question, and a
  180 MB video says "From spare data", though it would leave 2 min for calling her back.
- **The notice of an expiry can name a small part of the loss.** A has 1 MB and B has 500 MB, both
  until today, and a 400 MB video is waiting. The notice offers the video, but under "1 MB of A is
  lost unless you use it today", and says nothing of B.
- **Scheduled downloads aren't offered data that's about to expire.** B has 300 MB until 20 Mar, and
  he accepts a proposal of five 50 MB clips, one a day. He then adds A, with 250 MB until tomorrow.
  The last three clips stay on B, and 150 MB of A would expire. The plan shows that, but there's no
  notice and no offer to bring them forward. Nor is there an offer of full size for a video that's
  scheduled at 30 MB, when it would fit in the 470 MB that expires tomorrow.
- **Some slips can't be taken back after a reload,** which empties Undo. **Clear this list** deletes
  the skipped messages in one press, with no question. A call that was counted as 200 min for 20
  can't be edited or removed, though he can correct the voucher.
- **Download now can count a version that he's no longer chosen.** In bug 1's case, choose **Smaller**
  in the second tab. **Go ahead anyway** in the first still counts the full 140 MB, and cuts the call
  as its warning said.

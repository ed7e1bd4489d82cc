# Calling the Next Bid

A drill for home auctioneers. A drawn crowd throws bids at you in twelve short bursts, and after
each you type the standing price, pick who holds it and ask for the next bid. The page notes whether
your slips follow a change of step, a rejected bid or a crossing into the next hundred thousand, and
builds the next auction around them.

It's written in Stet, whose pages are experimental, and it has only been tried in Chromium. There's
no server, and your records stay in the browser.

    stet run --watch    # serves it at http://127.0.0.1:8080, with Node 22.15 or later
    stet prove          # proves the claims
    stet test           # runs the tests, a few of them in Chromium; --scripts adds test/
    stet release        # writes the site to site/dist

## Using it

Type a call as `845` `C` `850` `Enter`, or click the fields and the crowd. `842.5` is $842,500 and
`1005` is $1,005,000, and each field shows how it's being read. `Esc` pauses, as does opening the
house rules or hiding the tab, and the burst then starts again, with empty fields. If a shout had
come out, its call then stays out of your record. Voices has the browser read the shouts aloud.
Calls are timed if "On the clock" is switched on, beside the choice of pace. "No prompts", next to
it, has you carry the position from one burst to the next.

At the Learner pace the shouts stay up, with the rejected ones marked, and so does the last true
position. At Saturday and Hot market, the shouts come and go, and you rule on them from memory. At
any pace, the true position stays up for the whole burst after a slip. Each shout comes up in a new
bubble, even if it repeats the last, and with reduced motion that fades in rather than pops. In a
short window, the page scrolls to each shout, and back to the fields for a call from memory.

## Its rules

The brief leaves these open, so they were decided here or by the owner's tickets.

- A nod bids one step. A raise or a full price bids its own amount, and leaves the step alone.
- A bid is rejected if it adds less than the step, or comes from whoever holds the price. The
  holder is told it's their own bid, whatever its amount.
- A request for a new step is always granted, and isn't a bid.
- A wrong call is one slip, charged to the first of price, bidder and step that's wrong. Giving up
  loses the price. A call that's blank or can't be read isn't marked, unless its time is up.
- At every burst's first shout the fields are emptied, with nobody picked and nothing flagged, and
  the next digit goes into "I have". What's typed from then on is kept.
- A comma or a space in a price has to set off thousands, so `842,5` can't be read.
- The old step is the one that stood just before the auction's latest change of step, however many
  bursts ago that was. A slip that's charged to the step, and added exactly the old step, is put
  down to a change of step alone, whatever its burst had. Its correction and its review name both
  steps. The chart's icons show what came up in each burst.
- A call is in the old step if its price, holder and next bid are all exactly what comes of
  following the burst from its true starting price and holder, with the old step in force throughout
  and any request ignored. That slip is put down to a change of step alone too, and is still charged
  to the first thing that's wrong. A lost price or bidder is explained "as if the step were still"
  the old one, or as a missed request in the burst that changed the step. A call that only partly
  fits isn't traced to the old step, and calls that are already saved stay as they are.
- Any other call is put down to the moment in its own burst. Landing exactly on a hundred thousand
  counts as crossing it, and asking for one doesn't. A burst is composed with one moment at most.
  If it ever had more, a change of step would count first, and then a rejected bid.
- A burst is heard twice when any break restarts it after its first shout has come out. Its call is
  marked, corrected and scored, but isn't recorded, clean or not, at any pace. The pause notice, the
  verdict and the review all say so. A break before the first shout, or between bursts, is free.
- Each pace has its own record, of your last 20 calls after each moment, and in plain bidding. Each
  of those four gets two bursts of that pace's next auction, and four more are shared by
  trouble. A call goes to the pace that its auction was started at.
- "Where you slip", and what's said of the next auction after a sale, are about the chosen pace.
  Clearing empties just the pace that its question names.
- A record that was saved before each pace had its own is the starting record of all three.
- Each call is saved as it's marked. Leaving or reloading ends the auction, and keeps its calls.

These are the rules of the clock.

| Pace | Slow from | Time's up at |
|-|-|-|
| Learner | 10.0 s | 20.0 s |
| Saturday | 5.0 s | 10.0 s |
| Hot market | 4.0 s | 8.0 s |

- The switch starts off, and is remembered. An auction keeps the setting that it started with.
- A call's time runs from when "Call it" becomes available until it's marked, rounded down to a
  tenth of a second. The verdict or correction and the review give the time taken. After a break,
  the restarted burst's call gets a fresh clock.
- The time left is wholly in the window as a call falls due. It's beside the fields, unless a
  learner's shouts keep those below the window. Then it's over the crowd, clear of the shouts and
  the board, until the fields come into view. The smallest window that was tried is 320 by 300.
- A clean call that reaches "Slow from" is slow, and is still clean. A slip or an untimed call is
  never slow. The score counts slow calls, and the dots, the chart and the cards set them apart.
- When time's up, the fields are marked as they stand, and the call's time is the limit. Anything
  blank or unreadable is wrong, and isn't quoted. If all three are right, it's clean and slow.
- For a second after that, nothing presses "Carry on" or gets into the fields. The buttons at the
  top of the page still work, including Leave, and so does `Esc`.
- A recorded call keeps its time. Timed and untimed calls share a record, and calls that were saved
  before there was a clock are untimed. A tab that still has the page from before the clock keeps
  every call when it saves, but drops their times.
- A card's percentage is of slips alone. If it has clean timed calls, it shows how many were slow,
  and their typical time, which is the middle one, or the longer of the two middle ones.
- A kind's trouble is its slips plus half its slow calls, as the nearest whole percentage of its
  calls, with a half rounded up. It plans the next auction whether the clock is on or off.
- If there are slow calls, "Where you slip" names every kind that has the highest percentage of
  them, rounded the same way. Nothing promises an even mix unless the plan is even.

These are the rules of "No prompts". Where the ones above speak of a verdict, a correction or the
dots, they give way to these.

- The switch starts off, and is remembered. An auction keeps the setting that it started with. It
  applies at Saturday and Hot market, and does nothing at Learner.
- The opening stays on the board until the first shout. After a clean call, the board stays blank.
- A break puts the position to go on from on the board, until the next shout.
- After a slip, the true position is on the board until the next call is marked, as it is with
  prompts. A screen reader is told it too, and a short window scrolls to it.
- After every call, even a slip or giving up, the page says "Called.", without the call's figures or
  its time. It adds "Time ran out." and the note on hearing a burst twice, where those apply. There's
  no correction, and the auction moves on 1.4 seconds later.
- When time runs out with both fields empty and nobody picked, the call is marked and recorded as
  usual, and the auction then pauses at once, even after its last burst. The pause notice adds "Time
  ran out.", and for a second neither Enter nor space presses Resume.
- The dots show only how far the auction has got, to a screen reader too.
- The time left still shows, and so does everything that comes after the sale.

These must always hold.

- Each call that's marked on a first hearing is recorded exactly once, under one moment and at its
  own pace, and no other call is. That includes giving up.
- Only a marked call or a confirmed clearing changes a record.
- A slip is never put down to a moment that hasn't yet come up in its auction.
- After any slip, recorded or not, the true position is shown, so one mistake is charged only once.
- A trainee is timed only while a call is due and the auction is running. Shouts, verdicts,
  corrections and breaks never count.
- The clock never turns a right call into a slip, or has a burst marked twice.
- A record with no slow calls is planned by its percentages of slips.
- With "No prompts" off, or at Learner, an auction has all of its prompts.
- The same call, made in the same time, is marked and recorded alike with "No prompts" on or off.

## What's proved

The proofs are about the rules: what a shout does, how a call is marked, and what should be shown or
saved. That the page hands them what you typed and the true time, and then shows, waits and saves as
they say, is only tested. They hold for every input, short of a price so large that it overflows.
The claims are in site/src/rules, and the last item's are in site/src/app.stet.

- The standing price is the opening bid plus what each accepted bid added, in whole dollars, and
  it's held by whoever made the last accepted bid. A bid is accepted just when the rules above say,
  and at its own amount.
- A rejected bid never changes the price, its holder or the step, and it's ruled out for the true
  reason. The price never falls, and never rises without changing hands. A shout that's repeated
  straight away changes nothing, so taking the two for one can't cause a slip.
- No shout of an auction is lost, added or moved. They come one at a time, and no call is marked
  until its burst's last is out. A burst that's restarted begins with its first.
- A call is clean just when its price, holder and next bid are all right, and any other is a slip.
  A slip is charged to just one of the three, and never to the step if the right step was added. No
  burst is marked twice, and the counts of clean calls and slips are exact.
- After any slip, the board has the true position until the next call is marked. Following the next
  burst's shouts from there gives the right answer for that call.
- An auction goes without prompts just when that was asked for at Saturday or Hot market, and stays
  as it started. Its board is then blank, except after a slip, and from the briefing or a break
  until the next shout. With prompts every slip gets a correction, and without them none does.
- The same price, holder and next bid, sent in the same time, are marked alike and give the same
  result to record, with prompts or without.
- A burst is found to have a change of step, a rejected bid or a crossing just when it had one.
- A slip that's in the old step, or is charged to the step and added the old one, is put down to a
  change of step. Any other call is put down to a moment that its burst had, and to plain bidding
  only if it had none. No call is put down to a moment that hasn't yet come up.
- A burst counts as heard twice just when it went back to its start after a shout had come out. Its
  call is marked like any other, but has no result to record. Every other marked call has one, with
  its moment and what was lost, even if you gave up.
- The clock runs only while a call is due, in an auction that started on the clock. It starts as the
  call falls due, and only a restarted burst gets a fresh one. A call's time is rounded down to a
  tenth and stops at the limit. It's slow just when it's right and reached the table's "Slow from".
  Its result has its time, and whether it was slow.
- An unfinished call is refused until time's up, and is marked if it's sent after that. A right call
  is clean however late.
- A call that's added to a pace's record is filed under its moment, which keeps its latest 20 in
  order. The other moments and paces are left alone. Clearing a pace leaves the other paces alone.
- A record's counts are exact, and its percentages are the nearest whole ones. Your weakest spots
  are the kinds with the highest percentage of slips, if that's above 0, and where you hesitate most
  is found in the same way from the slow calls. A typical time is the middle one of the clean timed
  calls, or the longer of the two middle ones.
- Trouble is as the rules above say. With no slow calls it's the percentage of slips, and it's never
  less than that.
- The plan for an auction has twelve bursts, with at least two of each kind. The other four go one
  at a time to the kind with the highest trouble plus one, divided by the extra bursts that it would
  then have. So a kind with more trouble never gets fewer, and equal troubles give three each. The
  worst kind gets more than another if its trouble is at least twice the other's plus two. Your only
  weak spot gets six, from a trouble of 5 up, which is one slip or two slow calls in 20.
- An auction that's composed from a plan has as many bursts as the plan. That it has the plan's
  number of each kind, with one moment at most to a burst, is checked each time: a draft that fails
  is thrown away. The hundredth draft would be used even if it failed.
- The page only sends a record the result of a marked call, at its auction's pace. It only clears
  one after a yes in a dialog. It writes to storage only for those two, and when you choose a pace
  or turn the clock, "No prompts" or Voices on or off. It only asks for an auction with a plan that
  was made as above, from that pace's record. These rest on Stet's model of a page, which is
  experimental.

## What's only tested

- That the composer finds a good draft long before its hundredth. At least a quarter pass, for every
  plan and pace. Also how it spreads the moments, how many shouts a burst has, and that no full
  price gives a moment away.
- Reading a typed price, putting a shout or a ruling into words, and explaining a slip. A model
  listener follows composed auctions at every pace, from the words alone, and makes each mistake
  that an explanation can blame.
- What joins the page to the rules: that the auction which is played is composed from the plan, that
  the call which is marked is the one that was typed, that a break restarts the burst, that a
  correction waits for you, and that the pace which is cleared is the one in the question.
- That the page gives the rules the true time and the clock's setting, sends the fields when time's
  up, and ignores the next second's keys and clicks. Also the score's counts of slow calls and of
  what was lost, and what's said of hesitating and of an even mix.
- That the page gives the rules the setting of "No prompts", and then says just "Called.", moves on
  by itself and keeps the dots alike. Also that after a slip the board is in five short windows, and
  that the position is put where a screen reader should announce it. Nobody has tried a real one.
- That a timed auction which is left alone stops after one call with an empty form, at every pace.
- That a burst's first shout finds the form empty, at every pace and setting, however it began.
- That each call on a first hearing is saved, and just once. A page test draws every kind of answer
  and the place of each break, and reads what's saved after each call.
- That record_book.stet reads and writes the right record, starting from one that the paces shared,
  that records from before the clock open, and that choosing a pace, a switch or Voices leaves the
  records alone. A page test presses every control that it finds on ten screens, and sees whether
  what's saved has changed.
- All that's drawn, timed or saved, including that the board and the lawn show what they're given,
  and for long enough. Page tests read the figures and the chart back against an auction that was
  worked by hand. Another plays two composed auctions from the speech bubbles alone.
- That the shouts are in view, in four short windows. A phone's keyboard is only stood in for by
  one of those, and nobody has tried a real phone. Also that the chart's icons don't overlap in
  four.
- That the time left is in the window and clear of a learner's shouts, in thirteen windows from 320
  by 300 up, and by the fields where there's room.
- That a repeated shout can be seen. A page test shows that it gets a new bubble, and
  test/bubbles.py that a new bubble is animated on the built site, with or without reduced motion.
- Voices are tested against a fake. Nobody has listened to them.

## The code

In site/src, rules/ has the rules, with no vars or views. session.stet runs the auction,
record_book.stet keeps the records, and saved.stet the choices of pace, clock, prompts and Voices.
lawn/ draws the scene, rostrum/ takes the calls, and report/ shows how they went.

The page uses Stet's look, icons, dialogs and tabs. It leaves out widgets/shortcuts, whose plain
letters don't work inside a text field, which is where A to F are needed. It leaves out
extra/data_table too, since a burst's replay is a list of up to four shouts whose order mustn't
change, and widgets/toasts, since a verdict belongs beside the fields that you're looking at.

# Calling the Next Bid

This page is a drill for home auctioneers. A drawn crowd throws bids at you in twelve short bursts,
and after each you type the standing price, pick who holds it and ask for the next bid. The page
finds the moments when you slip, and builds your next auction around them. It has no server, and
your records stay in the browser.

## Running it

You need Stet, and Node 22.15 or later. A few of the tests need Chromium too.

    stet run --watch    # serves the page at http://127.0.0.1:8080
    stet prove          # proves the claims
    stet test           # runs the tests, and --scripts adds those in test/
    stet release        # writes the site to site/dist

## Calling an auction

Choose a pace, press "Start the auction", read the opening bid and press "Take bids". Start at
Learner, where the shouts stay up with their rulings. At Saturday and Hot market they come and go,
and you rule on them from memory. "On the clock" times your calls, "No prompts" has you carry the
position from one burst to the next, and "Voices" reads the shouts aloud. `Esc` pauses.

Here is one burst. The board shows the position, which is the price, its holder and the step. It
stands at **$840,000 with Anh, in steps of $5,000**.

1. Bruce shouts "Here!" That's a nod, which bids one step, so he holds it at $845,000.
2. Carla asks "Can we go in twos?" That isn't a bid, and it makes the step $2,000.
3. You type `845` `B` `847` `Enter`, for the price, the holder's initial and the next bid. You could
   click the fields and the crowd instead.
4. The verdict is "Clean call. $845,000 with Bruce."

Had you asked for `850`, a correction would say "You lost the step after a change of step." The
page makes up each auction afresh, so yours will differ, but this command plays that very burst and
prints the screen:

    stet eval site/src/on_the_clock.tests \
      'tab = take_bids(); listen(tab); press_keys(tab, "845b847"); tab.press("enter")'

## The rules

SPEC.md is a short brief, and these rules settle what it leaves open. A *moment* is a change of
step, a rejected bid, a crossing into the next hundred thousand, or else plain bidding. A moment, a
kind of burst and the code's `Situation` are one idea.

### What must always hold

- The standing price follows exactly from the accepted bids, in whole dollars. A rejected bid never
  changes the price or its holder.
- After any slip, recorded or not, the true position is shown, so one mistake is charged only once.
- A slip is never put down to a moment that hasn't yet come up in its auction.
- Each call that's marked on a first hearing is recorded exactly once, under one moment and at its
  own pace, and no other call is. That includes giving up.
- Only a marked call or a confirmed clearing changes a record.
- A record with no slow calls is planned by its percentages of slips.
- A trainee is timed only while a call is due and the auction is running. Shouts, verdicts,
  corrections and breaks never count.
- The clock never turns a right call into a slip, or has a burst marked twice.
- With "No prompts" off, or at Learner, an auction has all of its prompts.
- The same call, made in the same time, is marked and recorded alike with "No prompts" on or off.

### Settings

- "On the clock" and "No prompts" start off, and are remembered. An auction keeps the pace and the
  switches that it started with. "No prompts" applies only at Saturday and Hot market.

### Bids

- A nod bids one step. A raise or a full price bids its own amount, and leaves the step alone.
- A bid is rejected if it adds less than the step, or comes from the holder. The holder is told it's
  their own bid, whatever its amount.
- A request for a new step is always granted, and isn't a bid.
- Each shout comes up in a new bubble, even if it repeats the last. With reduced motion it fades in.

### Calls and slips

- `842.5` is $842,500 and `1005` is $1,005,000, and each field shows how it's being read. A comma or
  a space has to set off thousands, so `842,5` can't be read.
- At a burst's first shout the form is emptied, with nobody picked and nothing flagged, and the next
  digit goes into "I have". What's typed from then on is kept.
- A call with a part that's blank or can't be read isn't marked, unless its time is up.
- A wrong call is one slip, charged to the first of price, bidder and step that's wrong. Giving up
  loses the price.

### What a call is put down to

- A slip that shows the old step is put down to a change of step alone, whatever its burst had. The
  old step is the one from just before the auction's latest change, however long ago that was. A
  lost step shows it by adding exactly that much. A lost price or bidder shows it only if the whole
  call is what the burst comes to from its true start, with the old step in force and any request
  ignored.
- The explanation of such a slip names both steps. For a lost price or bidder it says "as if the
  step were still" the old one, or that you missed the request, if that was in this burst.
- Any other call is put down to the moment in its own burst, which is what the chart's icons always
  show. Landing exactly on a hundred thousand crosses it, and asking for one doesn't.
- A burst is composed with one moment at most. If it ever had more, a change of step would count
  first, and then a rejected bid.

### After a call

- With prompts, a clean call gets a verdict and a slip gets a correction, and both give a timed
  call's time. The dots show how each call went.
- Without prompts, every call gets just "Called.", with "Time ran out." and the note on hearing a
  burst twice where those apply. The dots show only how far you've got, to a screen reader too.
- A correction waits for "Carry on". Otherwise the auction moves on after 1.4 seconds.
- After the sale, each call has a review, with its time if it was timed.

### The board

- At Learner, the last true position is always up.
- At the other paces, the board goes blank at a burst's first shout. With prompts it comes back when
  the call is marked, and without them it stays blank after a clean call.
- After a slip, it's up in any case until the next call is marked. Without prompts, a screen reader
  is told the position too, and a short window scrolls to it.
- In a short window, the page scrolls to each shout, and back to the fields for a call from memory.

### Breaks

- Pause, `Esc`, opening the house rules and hiding the tab are all breaks. None of them pauses the
  briefing or a correction, which are waiting already.
- A break puts the position to go on from on the board, at least until the next shout. A burst that
  was under way starts again, with an empty form and a fresh clock.
- If a shout had come out, that burst is heard twice. Its call is marked and scored like any other,
  but isn't recorded. The pause notice, the verdict or correction, and the review all say so. A
  break before the first shout, or between bursts, is free.

### The clock

| Pace | Slow from | Time's up at |
|-|-|-|
| Learner | 10.0 s | 20.0 s |
| Saturday | 5.0 s | 10.0 s |
| Hot market | 4.0 s | 8.0 s |

- A call's time runs from when "Call it" becomes available until it's marked, rounded down to a
  tenth of a second.
- A clean call that reaches "Slow from" is slow, and is still clean. A slip or an untimed call is
  never slow. The score counts slow calls, and the chart and the cards set them apart, as do the
  dots if there are prompts.
- The time left is wholly in the window as a call falls due. It's beside the fields, unless a
  learner's shouts keep those below the window. Then it's over the crowd, clear of the shouts and
  the board.
- When time's up, the fields are marked as they stand, and the call's time is the limit. Anything
  blank or unreadable is wrong, and isn't quoted. If all three are right, it's clean and slow.
- Without prompts, if both fields were empty and nobody was picked, the auction then pauses, even
  after its last burst, and the notice adds "Time ran out." A field with a space in it isn't empty.
- For a second after time's up, nothing gets into the form or presses "Carry on", and neither Enter
  nor space presses that notice's Resume. A click on Resume, `Esc` and the top buttons work at once.

### Records and the next auction

- Each pace has its own record of your last 20 calls at each moment, timed or not, with their times.
  A call is saved as it's marked, so leaving or reloading ends the auction and keeps its calls.
- A moment's trouble is its slips plus half its slow calls, as a percentage of its calls. Every
  percentage is the nearest whole one, with a half rounded up.
- Each moment gets two bursts of that pace's next auction, whether the clock is on or off. The other
  four go one at a time to the moment with the highest trouble plus one, divided by the extra bursts
  that it would then have. Nothing promises an even mix unless each moment gets three.
- "Where you slip", and what's said of the next auction, are about the chosen pace. Clearing empties
  just the pace that its question names.
- A card's percentage is of slips alone. If it has clean timed calls, it shows how many were slow,
  and their typical time, which is the middle one, or the longer of the two middle ones.
- If there are slow calls, "Where you slip" names every moment with the highest percentage of them.
- Older records still open. One from before each pace had its own is the start of all three, and
  calls from before the clock are untimed. A tab that still has the page from before the clock keeps
  every call when it saves, but drops their times.

## What's proved

The proofs are about the rules, and not about what the page draws. They hold for every input, short
of a price so large that it overflows. Their claims are in site/src/rules, and the last item's are
in site/src/app.stet.

- Bids are accepted or rejected as the rules say, for the true reason, and the price and its holder
  follow exactly from the accepted ones.
- Every shout comes out in order before its burst's call is marked, and no burst is marked twice.
- A call is clean just when all three parts are right. A slip is charged to one of them, and each
  call is put down to the moment that the rules say, which has always come up already.
- The board is blank just when the rules say. After a slip it has the true position, and following
  the next burst from there gives the right call.
- A slip gets a correction just when there are prompts, which change no mark and nothing recorded.
- A marked call has a result to record just when its burst wasn't heard twice.
- The clock runs only while a timed call is due. Times, slow calls and time's up follow the table,
  and a right call is clean however late.
- A record keeps each moment's latest 20 calls, and leaves the other paces alone. Its counts,
  percentages, trouble, typical times and weakest and slowest moments are right.
- The plan for an auction shares its twelve bursts as the rules say, so more trouble never gets
  fewer. That the composed auction follows the plan is checked each time: a draft that doesn't is
  thrown away, unless it's the hundredth.
- The page records only marked calls, at their auction's pace, and clears a record only after a yes.
  It saves nothing else but your settings, and plans each auction from its own pace's record. This
  rests on Stet's model of a page, which is experimental.

## What's only tested

- The page hands the rules what you typed, the true time and your settings, and then shows, waits
  and saves as they say. That includes playing the auction that was planned, saving each call just
  once, breaks, the emptied form and all that follows time's up.
- Typed prices are read rightly, and shouts, explanations, the score and the findings are worded
  rightly. A model listener follows composed auctions from the words alone.
- The composer finds a good draft long before its hundredth, spreads the moments out, and lets no
  full price give one away.
- Older records open, and the right pace's record is read, written and cleared.
- The shouts, the board and the time left are in view in short windows, the smallest being 320 by
  300. The chart's icons don't overlap, and a repeated shout can be seen.

## Limits

- Stet's pages are experimental, and this one has only been tried in Chromium. Nobody has tried a
  real phone or screen reader, or listened to the voices.
- A browser that's killed can lose the latest calls.
- With forced colors, the chosen pace, the picked bidder's box and the marked dots may not show.
- At 740 by 300, the briefing starts below the window, and a learner's two shouts push the board's
  figures partly below it.
- In one trial on the built site, a tab with the page from before the clock couldn't save its call.

## The code

In site/src, rules/ has the rules, with no vars or views. session.stet runs the auction, including
what follows time's up. record_book.stet keeps the records, and saved.stet keeps the settings. lawn/
draws the scene, rostrum/ takes the calls, and report/ shows how they went. The page tests share
their steps in trainee.tests, and their auctions in rules/samples.tests.

The page uses Stet's look, icons, dialogs and tabs. It leaves out widgets/shortcuts, whose plain
letters don't work inside a text field, which is where A to F are needed. It leaves out
extra/data_table too, since a burst's replay is a list of up to four shouts whose order mustn't
change, and widgets/toasts, since a verdict belongs beside the fields that you're looking at.

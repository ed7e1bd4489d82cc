# Calling the Next Bid

A drill for home auctioneers. A drawn crowd throws bids at you in twelve short bursts, and after
each you type the standing price, pick who holds it and ask for the next bid. The page notes whether
your slips follow a change of step, a rejected bid or a crossing into the next hundred thousand, and
builds the next auction around them.

It's written in Stet, whose pages are experimental, and it has only been tried in Chromium. There's
no server, and your record stays in the browser.

    stet run --watch    # serves it at http://127.0.0.1:8080, with Node 22.15 or later
    stet prove          # proves the claims
    stet test           # runs the tests, a few of them in Chromium
    stet release        # writes the site to site/dist

## Using it

Type a call as `845` `C` `850` `Enter`, or click the fields and the crowd. `842.5` is $842,500 and
`1005` is $1,005,000, and each field shows how it's being read. `Esc` pauses, as does opening the
house rules or hiding the tab, and the burst then starts again. Voices has the browser read the
shouts aloud. Calls aren't timed.

At the Learner pace the shouts stay up, with the rejected ones marked, and so does the last true
position. At Saturday and Hot market, the shouts come and go, and you rule on them from memory.
At any pace, the true position stays up for the whole burst after a slip.

## Its rules

The brief leaves these open, so they were decided here.

- A nod bids one step. A raise or a full price bids its own amount, and leaves the step alone.
- A bid is rejected if it adds less than the step, or comes from whoever holds the price.
- A request for a new step is always granted, and isn't a bid.
- A wrong call is one slip, charged to the first of price, bidder and step that's wrong. Giving up
  loses the price. A call that's blank or can't be read isn't marked.
- A slip is put down to the moment in the burst just called, and never to an earlier one. Landing
  exactly on a hundred thousand counts as crossing it.
- The record has your last 20 calls after each moment, and in plain bidding, at any pace. Each of
  those four gets two bursts of the next auction, and four more are shared by rate of slips.
- Each call is saved as it's marked. Leaving or reloading ends the auction, and keeps its calls.

## What's proved

These hold for every input, in calls that return. The claims are in site/src/rules.

- The standing price is the opening bid plus what each accepted bid added, in whole dollars, and
  it's held by whoever made the last accepted bid. A bid is accepted just when the rules above say,
  and at its own amount.
- A rejected bid never changes the price, its holder or the step. The price never falls, and never
  rises without changing hands.
- A call is clean just when its price, holder and next bid are all right. A wrong one is charged
  with one loss, and never with the step if the right step was added. No burst is marked twice.
- After a slip, the position for the board is the true one until the next call is marked, and that
  call's burst starts from it.
- A burst is found to have a change of step, a rejected bid or a crossing just when it had one.
- The plan for an auction has twelve bursts, with at least two of each kind. A kind with a higher
  percentage of slips never gets fewer.

## What's only tested

- That a weak spot gets *more* bursts, that the auction which is composed follows its plan with one
  moment at most to a burst, and that the record files each call under that moment, keeps the
  latest and works out the right percentages.
- Reading a typed price, putting a shout into words, and explaining a slip.
- All that's drawn, timed or saved, including that the board shows the position it's given. Page
  tests read the figures and the chart back against an auction that was worked by hand. Another
  plays two composed auctions from the speech bubbles alone.
- Voices are tested against a fake. Nobody has listened to them.

## The code

In site/src, rules/ has the rules, with no vars or views. session.stet runs the auction, and
saved.stet keeps the record. lawn/ draws the scene, rostrum/ takes the calls, and report/ shows how
they went.

The page uses Stet's look, icons, dialogs and tabs. It leaves out widgets/shortcuts, whose plain
letters don't work inside a text field, which is where A to F are needed. It leaves out
extra/data_table too, since a burst's replay is a list of up to four shouts whose order mustn't
change, and widgets/toasts, since a verdict belongs beside the fields that you're looking at.

# Reviews

## 2027-01-09, at 1e8d200

**No bug found.** The cases under "For the owner" follow README.md's rules, but could hurt a trainee.

### What was tried

- The built site in Chromium, with real keys, clicks, taps and timers: whole auctions called from
  the bubbles alone, keys with no gap between them, a held Enter, double clicks, a changed bidder,
  Esc in the house rules, and 17 ways to type a price.
- Where the board, the shouts and a correction are in five small windows, from 320 px wide.
- Storage that's full, blocked or cut short, a second tab that clears the record and changes the
  switches during an auction, the Back button, and a tab with the page from before the clock.
- 200 generated sessions of calls, slips, breaks and waits, with each switch on and off. The board's
  price and the number of saved calls matched a separate model after every step.
- 10,500 composed auctions, over every plan and pace. Each had its plan's moments, and its words
  gave the true position after every shout.

Not tried: a real phone, a screen reader, audible voices, or any browser but Chromium.

### For the owner

The first three use the "No prompts" ticket's auction, at Saturday with "No prompts" on.

1. **One late key can cost a second slip.** With the clock on, type `845b84` in burst 1 and let time
   run out. 1.1 s later, while "Called. Time ran out." is still up, finish with `7` and Enter. The 7
   stays in "I have", so burst 2's right keys, `847d849` and Enter, are read as $7,847,000 and
   recorded as a lost price after a rejected bid. With prompts, the same keys give a clean second
   call. Keys are ignored for 1 s, as README.md says, but "Called." lasts 1.4 s. The 7 can be seen
   in the field. Should a burst start with empty fields after time has run out?
2. **A timed auction plays itself out if the trainee walks away.** Turn the clock on, take bids, and
   touch nothing. Every burst is recorded as a lost price, where an auction with prompts stops at
   the first. A composed auction put 12 slips in the record, which only clearing it or later calls
   can remove. Should it pause after a call that ran out with nothing typed?
3. **Forgetting the step between bursts can be blamed on plain bidding.** Call bursts 1 and 2
   rightly, and then count burst 3's two nods at the old $5,000, as 857 A 862. With the rest right,
   the page says "You lost the price in plain bidding. You were $6,000 over." and "The next auction
   leans on plain bidding." Only a slip in the next bid is put down to the old step. But carrying
   the step is what the switch is meant to train. Should a price that was built on it count too?
4. **After a slip, "No prompts" still fills in the board,** through the whole next burst. The ticket
   says that it stays blank, and SPEC.md says that the true position is shown. This is the open
   question at the top of README.md.
5. **A tab with the page from before the clock didn't save at all.** README.md says that it keeps
   every call and drops the times. With 0cf2358 built by today's toolchain, and one timed call saved
   by today's page in another tab, the old tab's next call got "Your changes couldn't be saved on
   this device." That call was lost, and the timed one kept its time.
6. **On a phone on its side, the briefing starts out of sight.** At 740 by 300, "Start the auction"
   leaves just the house in view. The opening and "Take bids" are below, and the auction waits.

## 2027-01-09, at e010718

**No bug found.** This review looked where the one above didn't, and that one's six cases still
stand. Four more are under "For the owner". The first is the nearest thing to a bug.

### What was tried

All of it was on the built site, in Chromium.

- 36 composed auctions, twelve in a row at each pace, with slips of every kind and with reloads. One
  run began from a record that the paces shared, and all went past 20 calls of each kind. The score,
  the chart's icons, each review's heading and true position, the cards' counts and the saved calls
  matched a separate model. Each auction had the bursts that the cards had promised.
- A minimized and frozen window during a timed call, a page that stalls past the limit with Enter
  waiting, and a browser that's quit or killed after a sale.
- Voices that never finish or aren't installed, and opening the house rules or leaving mid-shout.
- Prices around 2^53 and at 2^63 - 1, 300 digits, a pasted price, undo, an input method that's still
  composing at time's up, a call made with Tab and the arrows, and a call typed after clicking
  elsewhere. Also text left in a field at a break, a reload, Leave or the sale.
- Dark mode, forced colors, and where the time left and the board are in five windows at each pace.

Not tried: a real phone, a screen reader, audible voices, or any browser but Chromium.

### For the owner

1. **A browser crash can lose half an auction's calls, without a word.** In a new profile, call all
   twelve bursts at Hot market, kill Chromium 3 s after the sale, and open the page again. The record
   had 6 of the 12 calls, in both of two tries. After a normal quit it had all 12. README.md says
   that each call is saved as it's marked. This isn't counted as a bug, since `stet doc storage -v`
   gives it as a limit of the browser's storage. Should calls outlast a crash, or README.md say that
   the last minute's may not?
2. **At Learner in a short window, the clock runs out of sight.** At 844 by 340, turn the clock on
   and wait for a burst of two shouts. When its call falls due, the page stays on the bubbles. The
   fields and the time left are below the window, and "Your call" is cut off or hidden. After 20 s a
   lost price is recorded. The time left was hidden for 5 and 9 of the 12 calls in two auctions, and
   it happens at 683 by 312 too, as on a laptop at 200%. README.md only promises to scroll back for a
   call from memory. Should a timed call always show that it's due?
3. **A missed request for a step is often explained as a missed bid.** From $807,000 with Dev in
   fives, Effie says "Can we go in twos?" and then "Two more!". Someone who misses the request
   rejects her bid as under the step, and calls 807 D 812. They're told "You were $2,000 under, as
   if you'd missed a bid from Effie.", though they heard the bid, and their 812 shows the old step.
   Of 38 prices that were lost by missing a request, 17 were explained as a missed bid, 1 as taking
   the request for a bid, and none as missing it. The heading and the record do rightly say a change
   of step. Should the explanation name this mistake?
4. **With forced colors, as in Windows' high contrast, choices don't show.** Choose Saturday, and
   its box looks like the other two. Type `845c`, and Carla's box under "With" looks like the other
   five, so a wrong letter is easy to miss. The dots of marked calls are black on black in the dark
   theme. Should the page support this mode?

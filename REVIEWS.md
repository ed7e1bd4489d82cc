# Reviews

## 2027-01-09, at 1e8d200

**No bug found.** The cases under "For the owner" follow README.md's rules, but could hurt a trainee.

### What was tried

- The built site in Chromium, with real keys, clicks, taps and timers: whole auctions called from
  the bubbles alone, keys with no gap between them, a held Enter, double clicks, a changed bidder,
  Esc in the house rules, and 17 ways to type a price.
- Where the board, the shouts and a correction are in five small windows, from 320 px wide.
- Storage that's full, blocked or cut short, a second tab that clears the record and changes the
  switches during an auction, the Back button, and a tab with the page from before the clock.
- 200 generated sessions of calls, slips, breaks and waits, with each switch on and off. The board's
  price and the number of saved calls matched a separate model after every step.
- 10,500 composed auctions, over every plan and pace. Each had its plan's moments, and its words
  gave the true position after every shout.

Not tried: a real phone, a screen reader, audible voices, or any browser but Chromium.

### For the owner

The first three use the "No prompts" ticket's auction, at Saturday with "No prompts" on.

1. **One late key can cost a second slip.** With the clock on, type `845b84` in burst 1 and let time
   run out. 1.1 s later, while "Called. Time ran out." is still up, finish with `7` and Enter. The 7
   stays in "I have", so burst 2's right keys, `847d849` and Enter, are read as $7,847,000 and
   recorded as a lost price after a rejected bid. With prompts, the same keys give a clean second
   call. Keys are ignored for 1 s, as README.md says, but "Called." lasts 1.4 s. The 7 can be seen
   in the field. Should a burst start with empty fields after time has run out?
2. **A timed auction plays itself out if the trainee walks away.** Turn the clock on, take bids, and
   touch nothing. Every burst is recorded as a lost price, where an auction with prompts stops at
   the first. A composed auction put 12 slips in the record, which only clearing it or later calls
   can remove. Should it pause after a call that ran out with nothing typed?
3. **Forgetting the step between bursts can be blamed on plain bidding.** Call bursts 1 and 2
   rightly, and then count burst 3's two nods at the old $5,000, as 857 A 862. With the rest right,
   the page says "You lost the price in plain bidding. You were $6,000 over." and "The next auction
   leans on plain bidding." Only a slip in the next bid is put down to the old step. But carrying
   the step is what the switch is meant to train. Should a price that was built on it count too?
4. **After a slip, "No prompts" still fills in the board,** through the whole next burst. The ticket
   says that it stays blank, and SPEC.md says that the true position is shown. This is the open
   question at the top of README.md.
5. **A tab with the page from before the clock didn't save at all.** README.md says that it keeps
   every call and drops the times. With 0cf2358 built by today's toolchain, and one timed call saved
   by today's page in another tab, the old tab's next call got "Your changes couldn't be saved on
   this device." That call was lost, and the timed one kept its time.
6. **On a phone on its side, the briefing starts out of sight.** At 740 by 300, "Start the auction"
   leaves just the house in view. The opening and "Take bids" are below, and the auction waits.

// An auction is an opening bid and then some bursts. A burst is the few shouts that the trainee
// hears before they have to call the position.
import json { Json }
import ./bidding { Bidder, Dollars, Position, Ruling, Shout }

// One line of the bid book.
pub data Line { before: Position, shout: Shout }

// The page and the claims both read a line through these two, so they're tied to the house rules.
pub fn Line.ruling(self) -> Ruling {
  claim result == @before.rule_on(@shout)

  @before.rule_on(@shout)
}

pub fn Line.after(self) -> Position {
  claim result == @before.after(@shout)

  @before.after(@shout)
}

pub fn Line.is_accepted(self) -> Bool {
  claim result == (@after().price > @before.price)

  @ruling() is :accepted(_)
}

pub fn Line.is_rejected(self) -> Bool { @ruling() is :rejected(_) }
pub fn Line.changes_step(self) -> Bool { @after().step != @before.step }

// What this line adds to the price. Only an accepted bid adds anything.
spec fn rise(line: Line) -> Int {
  if line.ruling() is :accepted(price) { price - line.before.price } else { 0 }
}

pub type Burst {
  pub readonly start: Position,
  pub readonly lines: List<Line>,
  pub readonly end: Position,
}
  // Each shout is ruled on from where the last one left the auction.
  claim every i, line in @lines {
    line.before == if i == 0 { @start } else { @lines[i - 1].after() }
  }
  claim @end == if @lines.last() is some(line) { line.after() } else { @start }
  // The price follows exactly from the accepted bids, and is held by whoever made the last one.
  claim @end.price == @start.price + @lines.sum(rise)
  claim @end.holder == (@lines.filter(Line.is_accepted).last()?.shout.bidder else @start.holder)

pub fn Burst.new(start: Position) -> Burst { Burst { start, lines: [], end: start } }

pub spec fn shouts_of(lines: [Line]) -> [Shout] { lines.map(line => line.shout) }

pub fn Burst.hear(edit self, shout: Shout) {
  claim @start == old @start
  claim @lines == old @lines + [Line { before: old @end, shout }]

  @lines.push(Line { before: @end, shout })
  @end = @end.after(shout)
}

// The same bids from the same price and holder, ruled on in this step throughout.
pub fn Burst.in_step(self, step: Dollars) -> Burst {
  claim result.start == Position { price: @start.price, holder: @start.holder, step }
  claim shouts_of(result.lines) == shouts_of(@lines).filter(it => it.offer is not :request_step(_))
  claim result.end.step == step

  var burst = Burst(Position { ..@start, step })
  for line in @lines {
    if line.shout.offer is not :request_step(_) { burst.hear(line.shout) }
  }

  burst
}

// The moments at which an auctioneer tends to slip, and plain bidding to compare them with.
pub type Situation = step_change | rejection | crossing | plain
pub Situation is Json

pub const hundred_thousand = 100_000

// The first multiple of a hundred thousand that's above this price.
pub fn next_hundred(price: Dollars) -> Dollars {
  claim result % hundred_thousand == 0 and price < result <= price + hundred_thousand

  (price / hundred_thousand + 1) * hundred_thousand
}

// The moment that this one shout is, if any. No shout can be two of them.
pub fn Line.moment(self) -> Situation? {
  claim (result == :step_change) == (@after().step != @before.step)
  claim (result == :rejection) == (@ruling() is :rejected(_))
  claim (result == :crossing) == (@after().price / 100_000 > @before.price / 100_000)
  claim result != :plain

  if @changes_step() { return :step_change }
  if @is_rejected() { return :rejection }
  if @after().price >= next_hundred(@before.price) { return :crossing }
  none
}

// Every moment that came up in this burst. It's read from what happened, and not from a plan.
pub fn Burst.moments(self) -> List<Situation> {
  claim result.has(:step_change) == any line in @lines { line.after().step != line.before.step }
  claim result.has(:rejection) == any line in @lines { line.ruling() is :rejected(_) }
  claim result.has(:crossing) == (@end.price / 100_000 > @start.price / 100_000)
  claim not result.has(:plain)

  var found = List<Situation>()
  if @lines.any(Line.changes_step) { found.push(:step_change) }
  if @lines.any(Line.is_rejected) { found.push(:rejection) }
  if @end.price >= next_hundred(@start.price) { found.push(:crossing) }
  found
}

// The moment that this burst counts as. A burst is composed to have one at most.
pub fn Burst.situation(self) -> Situation {
  // It's never a moment that didn't come up, or plain bidding when one did.
  claim if @moments().is_empty() { result == :plain } else { @moments().has(result) }

  // If there were several, a change of step comes first, and then a rejected bid.
  claim if @moments().has(:step_change) { result == :step_change }
  claim if @moments().has(:rejection) { result != :crossing }

  @moments().first() else :plain
}

pub type Auction { pub readonly opening: Position, pub readonly bursts: List<Burst> }
  // Each burst starts where the last one ended, so the price follows from every accepted bid.
  claim every i, burst in @bursts {
    burst.start == if i == 0 { @opening } else { @bursts[i - 1].end }
  }
  claim @close().price == @opening.price + @bursts.sum(burst => burst.lines.sum(rise))

// What the crowd is going to shout in each burst, before any of it is ruled on.
pub data Script { opening: Position, bursts: List<List<Shout>> }

pub fn Auction.new(script: Script) -> Auction {
  // No shout is lost, added or moved.
  claim result.opening == script.opening and result.bursts.size == script.bursts.size
  claim every i, burst in result.bursts { shouts_of(burst.lines) == script.bursts[i] }

  var auction = Auction { opening: script.opening, bursts: [] }
  for shouts in script.bursts { auction.add_burst(shouts) }
  auction
}

// The position once every burst has been heard.
pub fn Auction.close(self) -> Position {
  claim result == if @bursts.is_empty() { @opening } else { @bursts[@bursts.size - 1].end }

  @bursts.last()?.end else @opening
}

// The step that stood just before the latest change of step, once this burst has been heard.
pub fn Auction.old_step(self, burst: Size) -> Dollars? {
  require burst < @bursts.size

  claim (result is none) == every i in 0..=burst { keeps_step(@bursts[i].lines) }
  claim if result is some(step) {
    any i in 0..=burst {
      every later in i + 1..=burst { keeps_step(@bursts[later].lines) }
        and any j, line in @bursts[i].lines {
          line.before.step == step
            and line.after().step != step
            and keeps_step(@bursts[i].lines[j + 1..])
        }
    }
  }

  for i in reverse 0..=burst {
    invariant every later in i + 1..=burst { keeps_step(@bursts[later].lines) }

    if @bursts[i].lines.last_where(Line.changes_step) is some(line) { return line.before.step }
  }

  none
}

spec fn keeps_step(lines: [Line]) -> Bool {
  every line in lines { line.after().step == line.before.step }
}

fn Auction.add_burst(edit self, shouts: [Shout]) {
  var burst = Burst(@close())
  for shout in shouts { burst.hear(shout) }
  @bursts.push(burst)
}

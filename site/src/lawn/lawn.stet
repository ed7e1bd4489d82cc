// The view from the rostrum: the house, the crowd, and what they're shouting.
import ../rules/auction { Line }
import ../rules/bidding { Bidder }
import ../rules/wording { words_of }
import ./figure { Figure, Pose }
import ./lot { Lot }
import ./scenery { Scenery }

// `lines` are the shouts that are in the air, oldest first.
pub view Lawn(lot: Lot, lines: List<Line>) {
  <section class="lawn" aria-label="The lawn">
    <Scenery lot={lot}/>
    <ol class="shouts" aria-label="Shouts" aria-live="polite">
      for line in lines key line {
        <li
          class="from-{line.shout.bidder.name}"
          style.grid-column={Int(line.shout.bidder) + 1}
          style.grid-row={(lines.find(line) else 0) + 1}
        >
          <p class="bubble"><small>"{line.shout.bidder.label} "</small><q>{words_of(line)}</q></p>
        </li>
      }
    </ol>
    <div class="crowd">
      for bidder in Bidder.all {
        <div class="bidder">
          <Figure bidder={bidder} pose={pose_of(bidder, lines)}/>
          <span class="name">{bidder.label}</span>
        </div>
      }
    </div>
  </section>
}

fn pose_of(bidder: Bidder, lines: [Line]) -> Pose {
  line = lines.last_where(line => line.shout.bidder == bidder) else return :waiting
  if line.shout.offer is :request_step(_) { :asking } else { :bidding }
}

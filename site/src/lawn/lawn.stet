// The view from the rostrum: the house, the crowd, and what they're shouting.
import ../labels { ruling_words }
import ../rules/auction { Line }
import ../rules/bidding { Bidder }
import ../rules/wording { words_of }
import ./figure { Figure, Pose }
import ./lot { Lot }
import ./scenery { Scenery }

// `lines` are the shouts that are in the air, oldest first, and `faded` is how many came before
// them in their burst. Any children are drawn over the crowd.
pub view Lawn(
  lot: Lot,
  lines: List<Line>,
  faded: Int = 0,
  buyer: Bidder? = none,
  shows_rulings: Bool = false,
  picked: Bidder? = none,
  can_pick: Bool = false,
  children: view() = view() {},
  on.pick: Bidder,
) {
  <section class="lawn" aria-label="The lawn">
    <Scenery lot={lot}/>
    <p class="address">{lot.address}</p>
    if buyer is not none { <p class="sticker">"Sold"</p> }
    <ol id="shouts" class="shouts" aria-label="Shouts" aria-live="polite">
      // Each shout has a bubble of its own, whose coming up is all that shows a repeated one.
      for i, line in lines key faded + i {
        <li style.--across="{percent_across(line.shout.bidder)}%">
          <p class="bubble">
            <small>"{line.shout.bidder.label} "</small>
            <q>{words_of(line)}</q>
            if shows_rulings and not line.is_accepted() {
              <small class="ruling" class.rejected={line.is_rejected()}>
                " {ruling_words(line.ruling())}"
              </small>
            }
          </p>
        </li>
      }
    </ol>
    <div class="crowd">
      for bidder in Bidder.all {
        // The call form has the same choice for a keyboard, so Tab passes these by.
        <button
          type="button"
          class="bidder"
          class.buyer={bidder == buyer}
          tabindex="-1"
          aria-label="{bidder.label}, on the lawn"
          aria-pressed={picked == bidder}
          disabled={not can_pick}
          on.click={on.pick(bidder)}
        >
          <Figure
            bidder={bidder}
            pose={if bidder == buyer { :bidding } else { pose_of(bidder, lines) }}
          />
          <span class="name">{bidder.label}</span>
        </button>
      }
      children()
    </div>
  </section>
}

fn pose_of(bidder: Bidder, lines: [Line]) -> Pose {
  line = lines.last_where(line => line.shout.bidder == bidder) else return :waiting
  if line.shout.offer is :request_step(_) { :asking } else { :bidding }
}

fn percent_across(bidder: Bidder) -> F64 { 100.0 * (F64(Int(bidder)) + 0.5) / F64(Bidder.all.size) }

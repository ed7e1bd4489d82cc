// The rules that the crowd's shouts are judged by, how to make a call, and what the switches do.
import widgets/dialog
import ./rules/pace { Pace }
import ./rules/timing { in_seconds, limit, slow_from }

pub view HouseRules(on.close) {
  <dialog.Dialog aria-label="House rules" class="house-rules" on.close={on.close()}>
    <h2 tabindex="-1" autofocus>"House rules"</h2>
    <p>"Say that it stands at "<b>"$840,000 with Anh, in steps of $5,000"</b>"."</p>
    <h3>"These are accepted, from anyone but Anh"</h3>
    <dl>
      <Example words="Yes!">"A nod adds one step, which makes $845,000."</Example>
      <Example words="Another ten!">"A raise is in thousands, which makes $850,000."</Example>
      <Example words="Eight sixty!">"A full price of $860,000. The step is still $5,000."</Example>
    </dl>
    <h3>"These are rejected, and change nothing"</h3>
    <dl>
      <Example words="Another two!">"It adds less than the step."</Example>
      <Example words="Eight forty!">"It's no higher than the price."</Example>
      <Example words="Another five!">"From Anh, who can't bid against her own bid."</Example>
    </dl>
    <h3>"This changes the step, and isn't a bid"</h3>
    <dl>
      <Example words="Will you take twos?">
        "You always do. Now you're looking for $842,000."
      </Example>
    </dl>
    <h3>"Making your call"</h3>
    <p>
      "Type the price, the holder's initial and the next bid, as in "
      <kbd>"845"</kbd>" "<kbd>"C"</kbd>" "<kbd>"850"</kbd>" "<kbd>"Enter"</kbd>
      ". Type 842.5 for $842,500, and 1005 for $1,005,000. "<kbd>"Esc"</kbd>" pauses."
    </p>
    <h3>"Calling on the clock"</h3>
    <p>
      "Your time runs from when “Call it” becomes available, so typing during the shouts is free. "
      "A slow call is still clean, but counts as half a slip in planning your next auction. "
      "When time's up, the fields are marked as they stand, and anything blank or unreadable is wrong. "
      "A break stops the clock, and the burst starts again with a fresh one."
    </p>
    <dl class="limits">
      for pace in Pace.all {
        <div>
          <dt>{pace.label}</dt>
          <dd>
            "Slow from {in_seconds(slow_from(pace))}. Time's up at {in_seconds(limit(pace))}."
          </dd>
        </div>
      }
    </dl>
    <h3>"Calling with no prompts"</h3>
    <p>
      "With “No prompts” on, at Saturday and Hot market, the page just says “Called.” and moves on, "
      "and you see how you did after the sale. "
      "The board stays blank between bursts, except after a break or a slip. "
      "If time runs out with nothing typed or picked, the auction pauses."
    </p>
    <footer><button class="primary" on.click={on.close()}>"Got it"</button></footer>
  </dialog.Dialog>
}

view Example(words: Str, children: view()) {
  <div><dt><q>{words}</q></dt><dd>children()</dd></div>
}

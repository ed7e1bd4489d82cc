// Where the trainee types the price, picks its holder and asks for the next bid.
import ../rules/amounts { in_figures, read_price }
import ../rules/bidding { Bidder }
import ../rules/marking { Call }
import ../session
import ./time_left { TimeLeft }

var price_text = ""
pub var holder: Bidder? = none
var ask_text = ""

// Blanks are only pointed out once the trainee has tried to call with them.
var has_tried = false

fn clear() {
  (@price_text, @holder, @ask_text, @has_tried) = ("", none, "", false)
}

// A call starts again with its burst, or the next try would be typed onto the end of the last.
task clear_at_a_stop {
  run while not session.is_running

  clear()
}

// Whatever came before a burst's first shout can't be part of its call. A digit goes to the price
// from anywhere but the next bid's field, so that's the only place that the focus has to leave.
task clear_at_first_shout {
  run while session.current?.stage == :listening(1)

  clear()
  if has_focus("#ask") { Window.focus("price") }
}

fn has_focus(selector: Str) -> Bool {
  Window.find(selector, "id").any(((_, is_focused)) => is_focused)
}

pub fn pick(bidder: Bidder) {
  @holder = bidder
  Window.focus(if read_price(@price_text) is none { "price" } else { "ask" })
}

// A call can be typed wherever the focus is. No price has a letter from A to F in it, so those keys
// pick a bidder even inside a field.
pub fn take_key(event: KeyEvent) {
  if event.ctrl or event.meta or event.alt { return }
  if Bidder.all.first_where(it => it.initial.equals_no_case_ascii(event.key)) is some(bidder) {
    event.prevent_default()
    pick(bidder)
  } else if not event.in_text_field and event.key.parse_digits(10) is not none {
    event.prevent_default()
    add_stray_digit(event.key)
  }
}

// The next bid comes last, after the price and its holder.
fn add_stray_digit(digit: Str) {
  if read_price(@price_text) is none or @holder is none {
    @price_text += digit
    Window.focus("price")
  } else {
    @ask_text += digit
    Window.focus("ask")
  }
}

// A call that's unfinished isn't a slip, so it just sends the focus to what's missing.
fn submit() {
  @has_tried = true
  price = read_price(@price_text) else return Window.focus("price")
  bidder = @holder else return Window.focus("holder-anh")
  ask = read_price(@ask_text) else return Window.focus("ask")
  send(Call { price, holder: bidder, ask })
}

task call_when_time_is_up {
  run while session.tenths_left == 0

  send(
    Call { price: read_price(@price_text), holder: @holder, ask: read_price(@ask_text) },
    is_left_empty: @price_text.is_empty() and @holder is none and @ask_text.is_empty(),
  )
}

fn send(attempt: Call?, is_left_empty: Bool = false) {
  session.call(attempt, is_left_empty: is_left_empty)
  clear()
  if session.current?.is_correcting() == false { Window.focus("price") }
}

// At a stop this is hidden, and not removed. If time's up removed a field that was being typed in,
// Stet would warn the trainee that their text may not have been saved.
pub view CallForm(is_open: Bool) {
  <form aria-label="Your call" hidden={not session.is_running} on.submit={submit()}>
    <PriceField id="price" label="I have" text={edit @price_text} is_first={true}/>
    <fieldset>
      <legend>"With"</legend>
      <div class="paddles">
        for bidder in Bidder.all { <Paddle bidder={bidder}/> }
      </div>
      if @has_tried and @holder is none {
        <small class="danger">"Pick who holds the bid."</small>
      } else {
        <small class="key-hint">"Press a letter, or click someone on the lawn"</small>
      }
    </fieldset>
    <PriceField id="ask" label="Looking for" text={edit @ask_text} is_first={false}/>
    <TimeLeft place={:fields}/>
    <div class="buttons">
      <button class="primary" disabled={not is_open}>"Call it"</button>
      <button type="button" class="link" disabled={not is_open} on.click={send(none)}>
        "I've lost it"
      </button>
    </div>
  </form>
}

view Paddle(bidder: Bidder) {
  <label class="paddle">
    <input
      type="radio"
      name="holder"
      id="holder-{bidder.name}"
      aria-label={bidder.label}
      checked={@holder == bidder}
      disabled={not session.takes_input}
      on.change={@holder = bidder}
      on.click={if event.click_count > 0 { pick(bidder) }}
    />
    <b>{bidder.initial}</b>
    <span>{bidder.label}</span>
  </label>
}

view PriceField(id: HtmlName, label: Str, edit text: Text, is_first: Bool) {
  live price = read_price(@text)

  <label class="price">
    <span>{label}</span>
    <input
      id={id}
      aria-label={label}
      aria-describedby="{id}-reading"
      aria-invalid={@has_tried and @price is none}
      inputmode="decimal"
      autocomplete="off"
      autofocus={is_first and session.is_running}
      readonly={not session.takes_input}
      value={edit @text}
    />
    <small id="{id}-reading" class.danger={@has_tried and @price is none}>
      if @price is some(amount) {
        <b>{in_figures(amount)}</b>
      } else if @has_tried {
        "Type a price, such as 845."
      } else if is_first {
        "845 means $845,000"
      } else {
        "The price plus one step"
      }
    </small>
  </label>
}

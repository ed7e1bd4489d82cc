import test_tabs { BrowserTab, css, open_tab, wait }
import ./rules/listener { Listener }
import ./trainee { board, call, shouts, take_bids }

with test_tabs

test "the first screen shows the crowd in full cry" {
  tab = open_tab("/")
  expect tab.texts(css(".crowd .name")) == ["Anh", "Bruce", "Carla", "Dev", "Effie", "Finn"]
  expect tab.texts(css(".bubble q")) == ["Five more!", "Eight forty-five!", "Can we go in twos?"]
  expect tab.count(css(".figure.bidding")) == 2 and tab.count(css(".figure.effie.asking")) == 1
}

fn figure(text: Str) -> Int {
  text.replace("$", "").replace(",", "").to_int() else panic("{text}")
}

// A shout that's repeated word for word is heard once, which is safe as the repeat changes nothing.
fn watch_burst(tab: BrowserTab, edit listener: Listener) {
  var showing = ""
  while tab.is_disabled("Call it") {
    if shouts(tab) is [bubble] and bubble != showing {
      listener.hear(bubble)
      showing = bubble
    }

    wait(500ms)
  }
}

// Plays a whole composed auction, and is $100,000 short whenever the price crosses a hundred
// thousand.
fn play_with_a_blind_spot(tab: BrowserTab) {
  [price, holder, step, _] = board(tab) else panic("the board has four readings")
  var listener = Listener { price: figure(price), holder, step: figure(step) }
  for _ in 0..12 {
    before = listener.price
    watch_burst(tab, edit listener)
    has_crossed = listener.price / 100_000 != before / 100_000
    called = if has_crossed { listener.price - 100_000 } else { listener.price }
    call(tab, "{called}", listener.holder, "{called + listener.step}")
    if has_crossed { tab.click("Carry on") }
  }

  wait(2s)
  expect tab.is_visible("Sold to {listener.holder} for ${listener.price.with_commas()}.")
}

test "a trainee's blind spot is found from the crowd's words alone, and then drilled" {
  set_time_limit(120s)
  tab = take_bids(pace: "Hot market")
  play_with_a_blind_spot(tab)
  expect tab.is_visible("You called 9 of 12 bursts cleanly. You lost the price 3 times.")
  expect tab.is_visible("You slip most often after crossing a hundred thousand.")

  tab.click("Call the next auction")
  tab.click("Take bids")
  play_with_a_blind_spot(tab)
  expect tab.is_visible("You called 6 of 12 bursts cleanly. You lost the price 6 times.")
  expect tab.texts(css(".losses"))
    == ["Nothing lost", "Nothing lost", "Lost: price 9", "Nothing lost"]
}

// This trainee believes their own wrong call, and only the board can put them right.
test "without prompts, each lapse in a whole composed auction is charged just once" {
  set_time_limit(120s)
  tab = take_bids(pace: "Hot market", wants_no_prompts: true)
  var listener = Listener { price: 0, holder: "", step: 0 }
  for burst in 0..12 {
    expect (board(tab)[0] != "?") == [0, 3, 4, 9].has(burst)
    if board(tab) is [price, holder, step, _] and price != "?" {
      listener = Listener { price: figure(price), holder, step: figure(step) }
    }

    watch_burst(tab, edit listener)
    if [2, 3, 8, 11].has(burst) { listener.price += 100_000 }
    call(tab, "{listener.price}", listener.holder, "{listener.price + listener.step}")
  }

  wait(1400ms)
  expect tab.is_visible("You called 8 of 12 bursts cleanly. You lost the price 4 times.")
}

test "no clicks or keys make the page panic" {
  set_time_limit(120s)
  take_bids(pace: "Learner").run_random_steps(100)
}

// The words and pictures that every screen uses for the same things.
import icons { Icon }
import ./rules/amounts { in_figures }
import ./rules/auction { Situation }
import ./rules/bidding { Ruling }
import ./rules/hindsight { fault_words }
import ./rules/mark { Mark }
import ./rules/timing { in_seconds }

pub table title(situation: Situation) -> Str {
  :step_change => "Change of step"
  :rejection   => "Rejected bid"
  :crossing    => "New hundred thousand"
  :plain       => "Plain bidding"
}

// This ends a sentence such as "You lost the price…".
pub table occasion(situation: Situation) -> Str {
  :step_change => "after a change of step"
  :rejection   => "after a rejected bid"
  :crossing    => "after crossing a hundred thousand"
  :plain       => "in plain bidding"
}

// This ends a sentence such as "The next auction leans on…".
pub table topic(situation: Situation) -> Str {
  :step_change => "changes of step"
  :rejection   => "rejected bids"
  :crossing    => "crossing a hundred thousand"
  :plain       => "plain bidding"
}

pub const heard_twice = "Heard twice, so it's not in your record."
pub const time_ran_out = "Time ran out."

// What a verdict, a correction and a review say of a call's time, if it has one.
pub fn time_words(mark: Mark) -> Text? {
  time = in_seconds(try mark.timing?.tenths())
  words = if mark.is_slow() { "It was slow, at {time}." } else { "It took {time}." }
  if mark.ran_out_of_time() { "{time_ran_out} {words}" } else { words }
}

pub fn ruling_words(ruling: Ruling) -> Text {
  match ruling {
    :accepted(price) => "Accepted at {in_figures(price)}"
    :rejected(fault) => "Rejected: {fault_words(fault)}"
    :step_granted(step) => "The step is now {in_figures(step)}"
  }
}

// Joins phrases as in "this, that and the other".
pub fn listed(phrases: [Text]) -> Text {
  if phrases.size < 2 { return phrases.join("") }
  "{phrases[..phrases.size - 1].join(", ")} and {phrases[phrases.size - 1]}"
}

pub view SituationIcon(situation: Situation) {
  <span class="situation-icon situation-{situation.name}">
    match situation {
      :step_change => <Icon name={icons.footprints}/>
      :rejection => <Icon name={icons.ban}/>
      :crossing => <Icon name={icons.milestone}/>
      :plain => <Icon name={icons.gavel}/>
    }
  </span>
}

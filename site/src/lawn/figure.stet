// One bidder, drawn from the front. Their colors are in figure.css, under their name.
import ../rules/bidding { Bidder }

// A bid puts the paddle up, and a request only lifts a hand.
pub type Pose = waiting | bidding | asking

pub view Figure(bidder: Bidder, pose: Pose) {
  <svg class="figure {bidder.name} {pose.name}" viewBox="0 0 120 200" aria-hidden="true">
    <ellipse class="shadow" cx="60" cy="192" rx="36" ry="7"/>
    <HairBehind bidder={bidder}/>
    <path class="legs" d="M50 135 V184 M70 135 V184"/>
    <path class="shoes" d="M51 189 h-9 M69 189 h9"/>
    <rect class="skin" x="54" y="66" width="12" height="18" rx="5"/>
    <path class="top" d="M36 140 V96 q0 -17 16 -18 q8 9 16 0 q16 1 16 18 V140 Z"/>
    <Clothes bidder={bidder}/>
    <circle class="skin" cx="60" cy="52" r="21"/>
    <path class="eyes" d="M52 52 v2 M68 52 v2"/>
    if pose == :waiting {
      <path class="smile" d="M55 63 q5 4 10 0"/>
    } else {
      <ellipse class="mouth" cx="60" cy="64" rx="4.5" ry="4"/>
    }
    <Hair bidder={bidder}/>
    <Arms bidder={bidder} pose={pose}/>
  </svg>
}

view Arms(bidder: Bidder, pose: Pose) {
  if pose == :asking {
    <path class="arm" d="M38 90 L20 98 L15 74"/>
    <circle class="skin" cx="14" cy="66" r="7"/>
  } else {
    <path class="arm" d="M38 90 L30 112 L30 128"/>
    <circle class="skin" cx="30" cy="135" r="6"/>
  }
  <path
    class="arm"
    d={if pose == :bidding { "M82 89 L99 74 L101 52" } else { "M82 90 L95 118 L82 134" }}
  />
  <g class="paddle">
    <path class="handle" d="M0 0 V30"/>
    <rect x="-14" y="-14" width="28" height="28" rx="8"/>
    <text y="7">{bidder.initial}</text>
    <circle class="skin" cy="26" r="6"/>
  </g>
}

view HairBehind(bidder: Bidder) {
  match bidder {
    :anh => <path class="hair" d="M35 80 V52 a25 25 0 0 1 50 0 V80 Z"/>
    :carla => <path class="hair curls" d="M40 66 a26 26 0 1 1 40 0 Z"/>
    :effie => <circle class="hair" cx="60" cy="25" r="10"/>
    else => {}
  }
}

view Hair(bidder: Bidder) {
  match bidder {
    :anh => <path class="hair" d="M38 50 a22 22 0 0 1 44 0 l-5 -5 H43 Z"/>
    :bruce => {
      <path class="hair" d="M49 62 q11 -10 22 0 q-11 -3 -22 0 Z"/>
      <path class="extra" d="M42 38 l4 -18 q14 5 28 0 l4 18 q16 0 18 6 H24 q2 -6 18 -6 Z"/>
      <path class="band" d="M43 36 H77"/>
    }
    :carla => {
      <path class="hair" d="M38 50 a22 22 0 0 1 44 0 q-14 -2 -22 -12 q-8 10 -22 12 Z"/>
      <path class="earrings" d="M39 63 h0.1 M81 63 h0.1"/>
    }
    :dev => {
      <path class="hair" d="M38 52 q-5 -28 22 -26 q28 -4 22 26 l-5 -11 q-16 2 -32 -2 Z"/>
      <path
        class="lenses"
        d="M45 49 h13 v4 a6 6 0 0 1 -13 0 Z M62 49 h13 v4 a6 6 0 0 1 -13 0 Z M58 50 h4"
      />
    }
    :effie => {
      <path class="hair" d="M38 54 a22 24 0 0 1 44 -2 v2 q-6 -14 -22 -15 q-16 1 -22 15 Z"/>
      <circle class="spectacles" cx="52" cy="53" r="6.5"/>
      <circle class="spectacles" cx="68" cy="53" r="6.5"/>
    }
    :finn => {
      <path class="hair" d="M39 44 h5 v12 h-5 Z M76 44 h5 v12 h-5 Z"/>
      <path class="extra" d="M38 45 a22 19 0 0 1 44 -5 q14 0 16 5 Z"/>
    }
  }
}

view Clothes(bidder: Bidder) {
  match bidder {
    :anh => <path class="extra" d="M52 78 q8 9 16 0 l-8 30 Z"/>
    :bruce => <path class="band" d="M36 138 H84"/>
    :carla => <path class="top" d="M36 130 l-7 34 H91 l-7 -34 Z"/>
    :dev => <path class="extra" d="M52 78 q8 9 16 0 V140 H52 Z"/>
    :effie => {
      <path class="extra" d="M36 138 l-3 34 H87 l-3 -34 Z"/>
      <path class="pearls" d="M49 81 q11 16 22 0"/>
    }
    :finn => <path class="stripes" d="M36 98 H84 M36 113 H84 M36 128 H84"/>
  }
}

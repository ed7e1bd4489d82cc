// The whole auction as a chart, with a tab under each burst that opens its review.
import icons { Icon }
import widgets/tabs
import ../labels { SituationIcon, title }
import ../rules/amounts { in_brief, in_figures }
import ../rules/auction { Situation }
import ../rules/drill { Drill }
import ../rules/mark { Mark }
import ./plot { plot }
import ./review { Review }

pub view Timeline(drill: Drill) {
  var selected: Int = drill.marks.find_where(Mark.is_slip) else 0

  <section class="panel timeline" aria-label="How it went">
    <header>
      <h2>"How it went"</h2>
      <ul class="legend">
        for situation in [Situation.step_change, :rejection, :crossing] {
          <li><SituationIcon situation={situation}/>{title(situation)}</li>
        }
      </ul>
    </header>
    <Chart drill={drill} selected={@selected}/>
    <tabs.Tabs
      id="bursts"
      class="bursts"
      aria-label="Bursts"
      items={List.filled_by(drill.marks.size, i => Int(i))}
      selected={@selected}
      on.select={@selected = value}
    >
      view label(i) {
        is_slip = drill.marks[i].is_slip()
        is_slow = drill.marks[i].is_slow()
        <span class="burst" class.slip={is_slip} class.slow={is_slow}>
          <Icon
            name={if is_slip { icons.x } else if is_slow { icons.hourglass } else { icons.check }}
          />
          "{i + 1}"
          <span class="sr-only">
            if is_slip { " slip" } else if is_slow { " clean but slow" } else { " clean" }
          </span>
        </span>
      }
    </tabs.Tabs>
    <tabs.Panel id="bursts" class="opened"><Review mark={drill.marks[@selected]}/></tabs.Panel>
  </section>
}

view Chart(drill: Drill, selected: Int) {
  live drawn = plot(drill.auction)
  live from = in_figures(drill.auction.opening.price)

  <div
    class="chart"
    style.--bursts="{drill.auction.bursts.size}"
    role="img"
    aria-label="The price rose from {@from} to {in_figures(drill.auction.close().price)}."
  >
    for i, mark in drill.marks key i {
      <div class="band" class.slip={mark.is_slip()} class.selected={i == selected}></div>
    }
    for rule in @drawn.rules key rule.price {
      <div class="rule" style.top="{rule.y}%"><span>{in_brief(rule.price)}</span></div>
    }
    <svg viewBox="0 0 100 100" preserveAspectRatio="none">
      <path class="staircase" d={@drawn.staircase()}/>
    </svg>
    for i, marker in @drawn.markers key i {
      <div
        class="marker"
        style.--burst="{marker.burst}"
        style.--x="{marker.at.x}%"
        style.top="{marker.at.y}%"
      >
        <SituationIcon situation={marker.situation}/>
      </div>
    }
  </div>
}

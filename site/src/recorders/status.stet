// The pieces that say how a recorder is doing.
import locale
import ../../../src/forecast { Gauge, Status, Stop }
import ../words

// A recorder with this few nights to go needs a visit planned.
const soon = 3

// Follows `nights` with all that a surveyor has to put right, as in "2 nights lost · batteries and
// card".
fn with_causes(nights: Text, stop: Stop, has_dead_mic: Bool) -> Text {
  var parts = List<Text>()
  if stop.spent.has(:battery) { parts.push("batteries") }
  if stop.spent.has(:card) { parts.push("card") }
  if has_dead_mic { parts.push("microphone") }

  var pieces: List<Text> = [nights]
  if not parts.is_empty() { pieces.push(locale.list(parts)) }
  if stop.out_of_action_since is some(first) and not began_out_of_action(stop) {
    pieces.push("out of action from {locale.date(first, :month_and_day)}")
  }

  pieces.join(" · ")
}

// A recorder may have been silent for some other reason before it was put out of action.
fn began_out_of_action(stop: Stop) -> Bool {
  stop.nights_away < 0 and stop.out_of_action_since == stop.night
}

pub view StatusFacts(status: Status) {
  <dl class="card facts">
    <div><dt>"Now at"</dt><dd>{status.place}</dd></div>
    <div><dt>"Stops"</dt><dd><Prospect status={status}/></dd></div>
    <div><dt>"Batteries left"</dt><dd><LifeGauge gauge={status.battery}/></dd></div>
    <div><dt>"Card left"</dt><dd><LifeGauge gauge={status.card}/></dd></div>
  </dl>
}

pub view Prospect(status: Status) {
  if status.stop is some(stop) {
    <StopNotice stop={stop} has_dead_mic={status.has_dead_mic}/>
  } else if status.has_dead_mic {
    <span class="status warning">"Needs a new microphone"</span>
  } else {
    <span class="muted">"Not recording"</span>
  }
}

view StopNotice(stop: Stop, has_dead_mic: Bool) {
  live day = locale.date(stop.night, :month_and_day)

  <div class="stop">
    if stop.nights_away < 0 {
      <span class="status danger">
        "{if began_out_of_action(stop) { "Out of action" } else { "Silent" }} since {@day}"
      </span>
      <small>{with_causes("{words.nights(-stop.nights_away)} lost", stop, has_dead_mic)}</small>
    } else if stop.nights_away == 0 {
      <span class="status danger">"Visit today"</span>
      <small>{with_causes("Won't record tonight", stop, has_dead_mic)}</small>
    } else {
      <span class="status {if stop.nights_away <= soon { "warning" } else { "success" }}">
        "Visit by {locale.date(stop.night, :short_weekday)}, {@day}"
      </span>
      <small>{with_causes("{words.nights(stop.nights_away)} left", stop, has_dead_mic)}</small>
    }
  </div>
}

pub view LifeGauge(gauge: Gauge) {
  if gauge.life == 0 {
    <span class="muted">"None fitted"</span>
  } else {
    <span class="gauge" class.low={gauge.left <= soon} class.spent={gauge.left == 0}>
      "{gauge.left} of {words.nights(gauge.life)}"
      <span class="bar" aria-hidden="true">
        <span style.width="{100 * gauge.left / gauge.life}%"></span>
      </span>
    </span>
  }
}

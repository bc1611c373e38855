// The pieces that say how a recorder is doing.
import locale
import ../../../src/forecast { Gauge, Status, Stop }
import ../words

// A recorder with this few nights to go needs a visit planned.
const soon = 3

// All that a surveyor has to bring, as in "batteries and card".
fn causes(stop: Stop, has_dead_mic: Bool) -> Text {
  var parts = List<Text>()
  if stop.spent.has(:battery) { parts.push("batteries") }
  if stop.spent.has(:card) { parts.push("card") }
  if has_dead_mic { parts.push("microphone") }
  locale.list(parts)
}

pub view StatusFacts(status: Status) {
  <dl class="card facts">
    <div><dt>"Now at"</dt><dd>{status.place}</dd></div>
    <div><dt>"Stops"</dt><dd><Prospect status={status}/></dd></div>
    <div><dt>"Batteries left"</dt><dd><LifeGauge gauge={status.battery}/></dd></div>
    <div><dt>"Card left"</dt><dd><LifeGauge gauge={status.card}/></dd></div>
  </dl>
}

pub view Prospect(status: Status) {
  if status.stop is some(stop) {
    <StopNotice stop={stop} cause={causes(stop, status.has_dead_mic)}/>
  } else if status.has_dead_mic {
    <span class="status warning">"Needs a new microphone"</span>
  } else {
    <span class="muted">"Not recording"</span>
  }
}

view StopNotice(stop: Stop, cause: Str) {
  live day = locale.date(stop.night, :month_and_day)

  <div class="stop">
    if stop.nights_away < 0 {
      <span class="status danger">"Silent since {@day}"</span>
      <small>"{words.nights(-stop.nights_away)} lost · {cause}"</small>
    } else if stop.nights_away == 0 {
      <span class="status danger">"Visit today"</span>
      <small>"Won't record tonight · {cause}"</small>
    } else {
      <span class="status {if stop.nights_away <= soon { "warning" } else { "success" }}">
        "Visit by {locale.date(stop.night, :short_weekday)}, {@day}"
      </span>
      <small>"{words.nights(stop.nights_away)} left · {cause}"</small>
    }
  </div>
}

pub view LifeGauge(gauge: Gauge) {
  if gauge.life == 0 {
    <span class="muted">"None fitted"</span>
  } else {
    <span class="gauge" class.low={gauge.left <= soon} class.spent={gauge.left == 0}>
      "{gauge.left} of {words.nights(gauge.life)}"
      <span class="bar" aria-hidden="true">
        <span style.width="{100 * gauge.left / gauge.life}%"></span>
      </span>
    </span>
  }
}

// A strip of nights for each turbine, under one row of dates.
import locale
import time
import ../../../src/nights { Period, TurbineNights }
import ./pieces { Legend, OutlookBadge }
import ./runs { runs_of }

// With more nights than this, there's no room to draw the gaps between them.
const most_with_gaps = 100

pub view FarmCalendar(turbines: List<TurbineNights>, period: Period, today: time.Date) {
  live nights = period.first_night.through(period.last_night)

  <div
    class="farm-calendar"
    class.with-gaps={@nights.size <= most_with_gaps}
    style.--nights={@nights.size}
  >
    <div class="axis" aria-hidden="true">
      for i, night in @nights key i {
        if has_label(night, @nights.size - i, @nights.size) {
          <span style.--at={i}>{locale.date(night, :month_and_day)}</span>
        }
      }
      if period.first_night <= today <= period.last_night {
        <span class="tonight" style.--at={time.days_between(period.first_night, today)}>
          "Tonight"
        </span>
      }
    </div>
    for turbine in turbines {
      <Strip turbine={turbine} period={period} today={today}/>
    }
  </div>
  <Legend/>
}

// Labels are as close as they can be without touching, and none is so late that it would stick out.
fn has_label(night: time.Date, nights_left: Int, night_count: Int) -> Bool {
  if nights_left * 12 < night_count { return false }
  if night_count <= 7 { return true }
  if night_count <= 63 { return night.weekday() == 1 }
  night.day == 1 and (night_count <= 250 or night.month % 2 == 1)
}

view Strip(turbine: TurbineNights, period: Period, today: time.Date) {
  <div class="turbine-row">
    <a href="/turbines/{turbine.id}?season={period.season_id}">{turbine.name}</a>
    <div class="strip">
      for run in runs_of(turbine.outcomes, period) {
        words = "{run.dates()} · {run.story()}"
        <span
          class="night-{run.look.name}"
          style.--count={run.count}
          role="img"
          aria-label={words}
          data-tip={words}
        ></span>
      }
      if period.first_night <= today <= period.last_night {
        <i class="tonight" style.--at={time.days_between(period.first_night, today)}></i>
      }
    </div>
    <span class="score"><b>"{turbine.tally.covered}"</b>" of {period.nights_needed}"</span>
    <OutlookBadge outlook={turbine.outlook}/>
  </div>
}

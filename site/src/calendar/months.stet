// One turbine's nights, on a calendar with a page for each month.
import icons { Icon }
import locale
import time
import ../../../src/nights { Period }
import ./runs { Run }

pub view Months(runs: List<Run>, period: Period, today: time.Date, visit_days: List<time.Date>) {
  <div class="months">
    for month in period.first_night.year_month().through(period.last_night.year_month())
        key "{month}" {
      <div class="month">
        <h3>{locale.date(month.first_day(), :month_and_year)}</h3>
        for weekday in 1..=7 {
          <small aria-hidden="true">{locale.weekday_name(weekday, short: true)}</small>
        }
        for day in month.first_day().through(month.last_day()) key "{day}" {
          if runs.first_where(run => run.first <= day <= run.last) is some(run) {
            <Night day={day} run={run} is_tonight={day == today} is_visited={visit_days.has(day)}/>
          } else {
            <span class="day out-of-season" style.grid-column={day.weekday()} aria-hidden="true">
              "{day.day}"
            </span>
          }
        }
      </div>
    }
  </div>
}

view Night(day: time.Date, run: Run, is_tonight: Bool, is_visited: Bool) {
  live words = "{locale.date(day, :month_and_day)}: {run.look.title}{if is_visited { ", after a visit" } else { "" }}"

  <span
    class="day night-{run.look.name}"
    style.grid-column={day.weekday()}
    role="img"
    aria-label={@words}
    aria-current={if is_tonight { "date" }}
    data-tip={@words}
  >
    "{day.day}"
    if is_visited { <Icon name={icons.footprints}/> }
  </span>
}

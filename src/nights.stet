// Each turbine's nights in a season, for the calendars.
part nights_spec

import calls
import time
import zone { LocalTime }
import server/backend { Now, User }
import ../share/daylight { Dusk }
import ../share/outcome { Outcome }
import ../share/outlook { Outlook }
import ./access
import ./coverage { Log }
import ./farm
import ./logbook
import ./records { Season }
import ./seasons { ListedSeason }
import ./state { State }
import ./tally { Tally }
import ./turbines { ListedTurbine }

// The season that's being looked at, of which `past_count` nights are over. `begun_count` are past
// their dusk, so it also counts a night that's under way, which no visit can now save.
pub data Period {
  season_id: Text,
  name: Text,
  first_night: time.Date,
  last_night: time.Date,
  nights_needed: Int,
  past_count: Size,
  begun_count: Size,
}

// `outcomes` has one for each night of the period. Those to come are as they'd be with no visits.
pub data TurbineNights {
  key id: Text,
  name: Text,
  outcomes: List<Outcome>,
  tally: Tally,
  outlook: Outlook,
}

// Until the lead has added a season, there's no period and no turbine is listed.
pub data Overview {
  farm_name: Text,
  today: time.Date,
  seasons: List<ListedSeason>,
  period: Period?,
  turbines: List<TurbineNights>,
}

export query overview(_: User, db: State, now: Now, season_id: Text?) -> Overview {
  claim succeeds and (result.period is none) == (db.seasons.size() == 0)
  claim if succeeds and result.period is some(period) {
    is_saved_season(db, period, farm.local_time(db.farm, now))
      and has_every_turbine(db, result.turbines)
      and every turbine in result.turbines { are_its_nights(logbook.all_logs(db), period, turbine) }
  }

  local = farm.local_time(db.farm, now)
  all_seasons = seasons.in_order(db)
  period = period_to_show(all_seasons, season_id, local, db.farm.dusk)
  Overview {
    farm_name: db.farm.name,
    today: local.date,
    turbines: period.map(it => of_all_turbines(db, it)) else [],
    seasons: all_seasons,
    period,
  }
}

pub data TurbineSeason {
  notes: Text,
  today: time.Date,
  seasons: List<ListedSeason>,
  period: Period,
  nights: TurbineNights,
}

export query at_turbine(_: User, db: State, now: Now, id: Text, season_id: Text?) -> TurbineSeason {
  claim if succeeds {
    is_saved_season(db, result.period, farm.local_time(db.farm, now))
      and result.nights.id == id
      and are_its_nights(logbook.all_logs(db), result.period, result.nights)
  }

  turbine = access.turbine(db, id)
  local = farm.local_time(db.farm, now)
  all_seasons = seasons.in_order(db)
  period = period_to_show(all_seasons, season_id, local, db.farm.dusk)
    else fail calls.not_found("The lead hasn't added a season yet.")
  nights = of_turbine(logbook.all_logs(db), ListedTurbine { id, turbine }, period)
  TurbineSeason { notes: turbine.notes, today: local.date, seasons: all_seasons, period, nights }
}

// Unless one is asked for, that's the season under way, or else the last one, or else the next.
fn period_to_show(all: [ListedSeason], season_id: Text?, now: LocalTime, dusk: Dusk) -> Period? {
  claim (result is none) == all.is_empty()
  claim if result is some(period) {
    any listed in all {
      listed.id == period.season_id and is_period_of(listed.season, period, now, dusk)
    }
  }

  today = now.date
  listed = all.first_where(it => it.id == season_id)
    else all.last_where(it => it.season.first_night <= today <= it.season.last_night)
    else all.filter(it => it.season.last_night < today).max_by(it => it.season.last_night)
    else try all.first()
  season = listed.season
  Period {
    season_id: listed.id,
    name: season.name,
    first_night: season.first_night,
    last_night: season.last_night,
    nights_needed: season.nights_needed,
    past_count: count_nights_over(season, now),
    begun_count: count_nights_begun(season, now, dusk),
  }
}

fn count_nights_begun(season: Season, now: LocalTime, dusk: Dusk) -> Size {
  spec first = season.first_night.day_number()
  spec last = season.last_night.day_number()
  claim result <= last - first + 1
  claim every night in first..=last { (night < first + result) == has_begun(night, now, dusk) }

  night_count = time.days_between(season.first_night, season.last_night) + 1
  before_tonight = time.days_between(season.first_night, now.date)
  begun = if daylight.is_after_dusk(now.time, dusk) { before_tonight + 1 } else { before_tonight }
  begun.clamp(0, night_count)
}

// The sun is up by this hour in any season that bats fly in.
const hour_that_ends_a_night = 9

fn count_nights_over(season: Season, now: LocalTime) -> Size {
  spec first = season.first_night.day_number()
  spec last = season.last_night.day_number()
  claim result <= last - first + 1
  claim every night in first..=last { (night < first + result) == is_over(night, now) }

  // Tonight never counts.
  claim result == 0 or first + result <= now.date.day_number()

  night_count = time.days_between(season.first_night, season.last_night) + 1
  mornings = time.days_between(season.first_night, now.date)
  over = if now.time.hour < hour_that_ends_a_night { mornings - 1 } else { mornings }
  over.clamp(0, night_count)
}

fn of_all_turbines(db: State, period: Period) -> List<TurbineNights> {
  claim has_every_turbine(db, result)
  claim every turbine in result { are_its_nights(logbook.all_logs(db), period, turbine) }

  logs = logbook.all_logs(db)
  turbines.in_order(db).map(listed => of_turbine(logs, listed, period))
}

fn of_turbine(logs: [Log], listed: ListedTurbine, period: Period) -> TurbineNights {
  claim result.id == listed.id and are_its_nights(logs, period, result)

  nights = period.first_night.through(period.last_night)
  outcomes = nights.map(night => coverage.outcome_at(logs, listed.id, night.day_number()))
  tally = Tally(outcomes, period.past_count, period.begun_count)
  TurbineNights {
    id: listed.id,
    name: listed.turbine.name,
    outcomes,
    tally,
    outlook: tally.outlook(period.nights_needed),
  }
}

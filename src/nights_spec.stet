// What a calendar has to say. The claims in nights.stet hold the queries to this.
part of nights

// A night is over at 09:00 on the day after its evening.
spec fn is_over(night: Int, now: LocalTime) -> Bool {
  now.date.day_number() * 24 + now.time.hour >= (night + 1) * 24 + 9
}

// A visit that's made now would be after that night's dusk.
spec fn has_begun(night: Int, now: LocalTime, dusk: Dusk) -> Bool {
  (now.date.day_number() * 24 + now.time.hour) * 60 + now.time.minute
    > (night * 24 + dusk.hour) * 60 + dusk.minute
}

spec fn is_period_of(season: Season, period: Period, now: LocalTime, dusk: Dusk) -> Bool {
  (first, last) = (season.first_night.day_number(), season.last_night.day_number())
  period.first_night == season.first_night
    and period.last_night == season.last_night
    and period.nights_needed == season.nights_needed
    and period.past_count <= period.begun_count <= last - first + 1
    and (every night in first..=last {
      (night < first + period.begun_count) == has_begun(night, now, dusk)
    })
    and every night in first..=last { (night < first + period.past_count) == is_over(night, now) }
}

spec fn is_saved_season(db: State, period: Period, now: LocalTime) -> Bool {
  db.seasons.row(period.season_id) is some(season)
    and is_period_of(season, period, now, db.farm.dusk)
}

spec fn has_every_turbine(db: State, listed: [TurbineNights]) -> Bool {
  listed.size == db.turbines.size() and every (id, _) in db.turbines.entries() {
    any turbine in listed { turbine.id == id }
  }
}

spec fn are_its_nights(logs: [Log], period: Period, turbine: TurbineNights) -> Bool {
  (first, last) = (period.first_night.day_number(), period.last_night.day_number())
  turbine.outcomes.size == max(0, last - first + 1)
    and (every night: time.DayNumber {
      if first <= night <= last {
        turbine.outcomes[night - first] == coverage.outcome_at(logs, turbine.id, night)
      }
    })
    and turbine.tally.adds_up(turbine.outcomes, period.past_count, period.begun_count)
    and turbine.outlook == turbine.tally.outlook(period.nights_needed)
    and has_honest_badge(period, turbine)
}

// Nobody is sent to a turbine that can't get its nights, and none that can is given up on. Visits
// can get it any night that hasn't begun and isn't disturbed, but for an earlier one they can only
// test the microphone.
spec fn has_honest_badge(period: Period, turbine: TurbineNights) -> Bool {
  earlier = turbine.outcomes[..period.begun_count].count(it => it is :covered | :untested)
  best_case = earlier + turbine.outcomes[period.begun_count..].count(it => it is not :disturbed)
  (turbine.outlook == :short) == (best_case < period.nights_needed)
}

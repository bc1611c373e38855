// What the list of recorders has to say. The claims in forecast.stet hold the queries to this.
part of forecast

spec fn loses_night(log: Log, place: Text?, night: DayNumber) -> Bool {
  log.turbine_on(night) == place
    and log.outcome(night) is :out_of_action | :dead_mic | :flat_battery | :full_card
      | :flat_and_full
}

// If nobody visits, the calendar loses every night from the stop on, and not the night before it.
// A recorder that comes back by itself loses at least those up to `needed_on`.
spec fn is_true_stop(log: Log, tonight: DayNumber, stop: Stop) -> Bool {
  (first, place) = (stop.night.day_number(), log.entries.last()?.left_at)
  needed_on = if first < log.forecast_start(tonight) { log.forecast_start(tonight) } else { first }
  stop.nights_away == first - tonight
    and (every night: DayNumber {
      night < first
        or loses_night(log, place, night)
        or (night > needed_on and coverage.may_come_back(log, log.forecast_start(tonight), night))
    })
    and stop.out_of_action_since?.day_number() == log.out_of_action_since(needed_on)
    and (every night: DayNumber { night != first - 1 or not loses_night(log, place, night) })
    and every kind: SupplyKind {
      stop.spent.has(kind) == (log.life_left(kind, needed_on) <= 0)
    }
}

spec fn is_true_status(db: State, today: time.Date, status: Status) -> Bool {
  log = logbook.log_of(db, status.id)
  status.turbine_id == log.entries.last()?.left_at
    and (status.stop is none) == (status.turbine_id is none)
    and status.has_dead_mic == log.has_dead_mic(log.forecast_start(today.day_number()))
    and (status.stop is not some(stop) or is_true_stop(log, today.day_number(), stop))
}

// A recorder at base never stops.
spec fn stops_sooner(first: Status, second: Status) -> Bool {
  first.stop is some(stop) and (second.stop is not some(other) or stop.night < other.night)
}

// When it's dark at the wind farm, by its own clock.
import time { TimeOfDay }

pub fn time_of(hour: time.Hour, minute: time.MinuteOrSecond) -> TimeOfDay {
  TimeOfDay { hour, minute, second: 0, ms: 0 }
}

pub type Dusk = TimeOfDay
  where time_of(14, 0) <= it <= time_of(23, 59), "Dusk has to be from 14:00 to 23:59."

pub type Dawn = TimeOfDay
  where time_of(0, 1) <= it <= time_of(9, 0), "Dawn has to be from 00:01 to 09:00."

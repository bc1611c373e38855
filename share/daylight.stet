// When it's dark at the wind farm, by its own clock.
import time { TimeOfDay }

pub fn time_of(hour: time.Hour, minute: time.MinuteOrSecond) -> TimeOfDay {
  TimeOfDay { hour, minute, second: 0, ms: 0 }
}

pub type Dusk = TimeOfDay
  where time_of(14, 0) <= it <= time_of(23, 59), "Dusk has to be from 14:00 to 23:59."

pub type Dawn = TimeOfDay
  where time_of(0, 1) <= it <= time_of(9, 0), "Dawn has to be from 00:01 to 09:00."

pub type Daylight = before_dawn | by_day | after_dusk

// The minutes of dusk and of dawn are by day. No form gives seconds, so any are ignored.
pub fn at(clock: TimeOfDay, dusk: Dusk, dawn: Dawn) -> Daylight {
  if minute_of_day(clock) < minute_of_day(dawn) { return :before_dawn }
  if is_after_dusk(clock, dusk) { :after_dusk } else { :by_day }
}

pub fn is_after_dusk(clock: TimeOfDay, dusk: Dusk) -> Bool {
  minute_of_day(clock) > minute_of_day(dusk)
}

fn minute_of_day(clock: TimeOfDay) -> Int { clock.hour * 60 + clock.minute }

// The night that's under way at this part of `day`. A night has the number of its evening.
pub fn Daylight.night(self, day: time.DayNumber) -> Int? {
  match self {
    :before_dawn => day - 1
    :by_day => none
    :after_dusk => day
  }
}

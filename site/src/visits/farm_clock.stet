// Tells the wind farm's time with no signal, by counting on from the server's last reading. The
// device's own date and time zone may be wrong, so it's only used to count.
import tab
import ../../../src/visit_form { Reading }
import ../../../src/visits { Choices }

// `local` is the clock in `time_zone`, as if that were UTC. Unless `is_sure`, it's only a guess.
pub data Told { local: Moment, time_zone: Text, is_sure: Bool }

// The device's two clocks are from just before the server was asked, so a slow reply can't make a
// visit too early.
data Heard { reading: Reading, wall: Moment, steady: MonotonicTime }

// The most that the device's two clocks drift apart by themselves.
const drift = 2s

pub helper farm_clock(choices: Choices) {
  var heard: Heard? = none

  // While there's a signal, the choices have a new time each minute.
  task listen {
    run while tab.visible
    restart on choices.today, choices.time_now, choices.time_zone

    (wall, steady) = (Clock.now(), Clock.monotonic())
    reading = await Server.visit_form.clock() catch _ { return }  // The last one will have to do.
    @heard = Heard { reading, wall, steady }
  }

  // This is none until the server has been heard.
  pub fn now() -> Told? {
    Heard { reading, wall, steady } = try @heard
    (by_wall, by_steady) = (Clock.now() - wall, Clock.monotonic() - steady)
    at = reading.at + max(by_wall, by_steady)

    // The clocks may have changed more than once.
    if reading.next_change is some(change) and at >= change.at {
      return Told { local: at + change.offset, time_zone: reading.time_zone, is_sure: false }
    }

    // The steady clock stops while the device sleeps, and the other can be set. So if they differ,
    // there's no telling how long it has been.
    is_sure = (by_wall - by_steady).abs() <= drift
    Told { local: at + reading.offset, time_zone: reading.time_zone, is_sure }
  }
}

// Recording what a card really held.
import calls
import zone
import server/backend { Tx, User }
import ../share/daylight { time_of }
import ./access
import ./farm
import ./logbook
import ./records { Finding, Loss }
import ./state { State }

// allow(mass-assignment): a finding's author gives every field of its loss.
export mutation record(
  _: User,
  edit db: State,
  edit tx: Tx,
  recorder_id: Text,
  loss: Loss,
) -> Text {
  name = access.recorder(db, recorder_id).name
  check_is_past(db, tx.now, loss)
  id = tx.new_id()
  db.findings.insert(id, Finding { recorder_id, author_id: tx.user_id, recorded_at: tx.now, loss })

  // This looks at the log as the store's rule will. A failure takes the change back.
  if not logbook.was_at_a_turbine(db, recorder_id, loss.first_night) {
    night = zone.format("%-d %b %Y", loss.first_night.at(time_of(0, 0)))
    fail calls.invalid(
      "{name} wasn't at a turbine on the night of {night}. Check the date, or log its visits first.",
      field: "first_night",
    )
  }

  id
}

fn check_is_past(db: State, now: Moment, loss: Loss) {
  today = farm.today(db, now)
  if loss.first_night >= today {
    fail calls.invalid(
      "The first night has to be before today at the wind farm.",
      field: "first_night",
    )
  }

  if loss.last_night is some(last) and last >= today {
    fail calls.invalid(
      "The last night has to be before today at the wind farm.",
      field: "last_night",
    )
  }
}

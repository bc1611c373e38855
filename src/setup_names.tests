// names.tests has the names that a lead can type today. No call can make the twins that an earlier
// release saved, so this goes straight to what each list's mutations call.
import ./recorders
import ./records { Name, NightCount, Recorder, Season, Supply, Turbine }
import ./seasons
import ./supplies { SupplyDetails }
import ./survey { date }
import ./turbines

// `nights` stands for the rest of the row. An earlier release's row skips today's test of its name.
fn save(
  edit db: State,
  kind: Kind,
  id: Str,
  name: Name,
  nights: NightCount,
  is_earlier: Bool = false,
) {
  match kind {
    :season => {
      (first_night, last_night) = (date("02-20"), date("02-28"))
      row = Season { name, first_night, last_night, nights_needed: nights }
      if is_earlier { db.seasons.insert(id, row) } else { seasons.save(edit db, id, row) }
    }
    :turbine => {
      row = Turbine { name, notes: "{nights}" }
      if is_earlier { db.turbines.insert(id, row) } else { turbines.save(edit db, id, row) }
    }
    :recorder => {
      row = Recorder { name, notes: "{nights}" }
      if is_earlier { db.recorders.insert(id, row) } else { recorders.save(edit db, id, row) }
    }
    :supply(of) => {
      row = if is_earlier {
        Supply { kind: of, name, nights }
      } else {
        supplies.checked(db, id, of, SupplyDetails { name, nights })
      }

      db.supplies.put(id, row)
    }
  }
}

fn saved_nights(db: State, kind: Kind, id: Str) -> Int? {
  match kind {
    :season => db.seasons.get(id)?.nights_needed
    :turbine => db.turbines.get(id)?.notes.to_int()
    :recorder => db.recorders.get(id)?.notes.to_int()
    :supply(_) => db.supplies.get(id)?.nights
  }
}

test "two that an earlier release saved under one name can be edited, but not renamed to it" {
  kind = each(Kind.season, Kind.turbine, Kind.recorder, Kind.supply(:battery), Kind.supply(:card))
  twin: Text = each("WTG\u{a0}1", "WTG  1", "WTG 1\u{200b}")
  rows: List<(Text, Text)> = [("first", "WTG 1"), ("second", twin)]
  var db = State {}
  for (id, name) in rows { save(edit db, kind, id, name, nights: 1, is_earlier: true) }
  for (id, name) in rows {
    save(edit db, kind, id, name, nights: 2)
    expect save(edit db, kind, id, "wtg 1", nights: 3) fails _
    expect saved_nights(db, kind, id) == 2
  }
}

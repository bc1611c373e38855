// The lead's list of seasons.
import calls { Edit, Seen }
import server/backend { Staff, Tx }
import ./access
import ./records { Season }
import ./setup_names
import ./state { State }

pub data ListedSeason { key id: Text, season: Season }

pub fn in_order(db: State) -> List<ListedSeason> {
  claim result.size == db.seasons.size()
  claim every listed in result { db.seasons.row(listed.id) == listed.season }

  all = db.seasons.all().to_list().map(((id, season)) => ListedSeason { id, season })
  all.sorted_by(listed => listed.season.first_night)
}

export query list(_: Staff, db: State) -> List<ListedSeason> { in_order(db) }

// allow(mass-assignment): a lead may set every field.
export mutation add(_: Staff, edit db: State, edit tx: Tx, season: Season) {
  save(edit db, tx.new_id(), season)
}

// allow(mass-assignment): a lead may set every field.
export mutation update(_: Staff, edit db: State, id: Text, change: Edit<Season>) -> Season {
  season = change.over(access.season(db, id))
  save(edit db, id, season)
  season
}

// allow(mass-assignment): what was seen is only compared.
export mutation remove(_: Staff, edit db: State, seen: Seen<ListedSeason>) {
  id = seen.value.id
  seen.check_unchanged(ListedSeason { id, season: access.season(db, id) })
  db.seasons.remove(id)
}

pub fn save(edit db: State, id: Str, season: Season) {
  setup_names.check_free(db, :season, id, season.name)
  db.seasons.put(id, season)
}

// The types of battery and card that surveyors fit, and how many nights each lasts.
import calls { Edit, Seen }
import extra/text_order
import server/backend { Staff, Tx }
import ../share/supply_kind { SupplyKind }
import ./access
import ./logbook
import ./records { Name, NightCount, Supply }
import ./setup_names
import ./state { State }

// A supply's kind is left out, so that a card can't be turned into a battery once it's been fitted.
pub data SupplyDetails { name: Name, nights: NightCount }
pub data ListedSupply { key id: Text, kind: SupplyKind, details: SupplyDetails }

fn listed(id: Str, supply: Supply) -> ListedSupply {
  details = SupplyDetails { name: supply.name, nights: supply.nights }
  ListedSupply { id, kind: supply.kind, details }
}

pub fn in_order(db: State) -> List<ListedSupply> {
  var all = db.supplies.all().map(row => listed(row.key(), row.value()))
  text_order.sort_by(edit all, supply => supply.details.name)
  all
}

export query list(_: Staff, db: State) -> List<ListedSupply> { in_order(db) }

pub data RanOutEarly { supply_id: Text, count: Int, fewest_nights: Int }

// Leaves out the types of which none did.
export query ran_out_early(_: Staff, db: State) -> List<RanOutEarly> {
  ends = db.recorders.all().keys().flat_map(id => logbook.early_ends(db, id))
  in_order(db).filter_map(supply => {
    lasted = ends.filter(end => end.supply_id == supply.id).map(end => end.nights)
    RanOutEarly { supply_id: supply.id, count: lasted.size, fewest_nights: try lasted.min() }
  })
}

export mutation add(
  _: Staff,
  edit db: State,
  edit tx: Tx,
  kind: SupplyKind,
  details: SupplyDetails,
) {
  id = tx.new_id()
  db.supplies.insert(id, checked(db, id, kind, details))
}

export mutation update(
  _: Staff,
  edit db: State,
  id: Text,
  change: Edit<SupplyDetails>,
) -> SupplyDetails {
  saved = listed(id, access.supply(db, id))
  details = change.over(saved.details)
  supply = checked(db, id, saved.kind, details)
  db.supplies.put(id, supply)
  details
}

export mutation remove(_: Staff, edit db: State, seen: Seen<ListedSupply>) {
  id = seen.value.id
  seen.check_unchanged(listed(id, access.supply(db, id)))
  access.check_unused(seen.value.details.name, db.visits.count_by(it => it.supply, id))
  db.supplies.remove(id)
  db.removed.insert(id, seen.value.details.name)
}

pub fn checked(db: State, id: Str, kind: SupplyKind, details: SupplyDetails) -> Supply {
  setup_names.check_free(db, :supply(kind), id, details.name)
  Supply { kind, name: details.name, nights: details.nights }
}

// The other keys that the tables' rows are found by.
import server/store
import ../share/supply_kind { SupplyKind }
import ./names { key_of }
import ./records { Finding, Recorder, Season, Supply, Turbine, UserName, Visit }

// These find the rows whose names people would take for the same. None is unique, since an older
// survey may have such rows, and start-up admins share a name. The store's rules refuse new ones.
pub data SeasonIndexes { name: store.Index<Text> }
pub data TurbineIndexes { name: store.Index<Text> }
pub data RecorderIndexes { name: store.Index<Text> }
pub data SupplyIndexes { kind_and_name: store.Index<(Text, Text)> }
pub data NameIndexes { name: store.Index<Text> }

pub SeasonIndexes is store.Indexes<Text, Season> {
  fn add_keys(edit self, _id: Text, row: Season) { @name.add(key_of(row.name)) }
}

pub TurbineIndexes is store.Indexes<Text, Turbine> {
  fn add_keys(edit self, _id: Text, row: Turbine) { @name.add(key_of(row.name)) }
}

pub RecorderIndexes is store.Indexes<Text, Recorder> {
  fn add_keys(edit self, _id: Text, row: Recorder) { @name.add(key_of(row.name)) }
}

pub SupplyIndexes is store.Indexes<Text, Supply> {
  fn add_keys(edit self, _id: Text, row: Supply) {
    @kind_and_name.add(supply_key(row.kind, row.name))
  }
}

pub fn supply_key(kind: SupplyKind, name: Str) -> (Text, Text) { (kind.name, key_of(name)) }

pub NameIndexes is store.Indexes<Text, UserName> {
  fn add_keys(edit self, _id: Text, name: UserName) { @name.add(key_of(name)) }
}

pub data VisitIndexes {
  recorder: store.Index<Text>,
  turbine: store.Index<Text>,
  supply: store.Index<Text>,
}

pub VisitIndexes is store.Indexes<Text, Visit> {
  fn add_keys(edit self, _id: Text, visit: Visit) {
    @recorder.add(visit.report.recorder_id)
    if visit.report.turbine_id is some(id) { @turbine.add(id) }
    if visit.report.battery_id is some(id) { @supply.add(id) }
    if visit.report.card_id is some(id) { @supply.add(id) }
  }
}

pub data FindingIndexes { recorder: store.Index<Text> }

pub FindingIndexes is store.Indexes<Text, Finding> {
  fn add_keys(edit self, _id: Text, finding: Finding) { @recorder.add(finding.recorder_id) }
}

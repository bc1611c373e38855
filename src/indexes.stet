// The other keys that the tables' rows are found by.
import unicode
import server/store
import ./records { Finding, Recorder, Season, Supply, Turbine, UserName, Visit }

// These keep two rows of a table from having names that people would take for the same.
pub data SeasonIndexes { name: store.Index<Text> }
pub data TurbineIndexes { name: store.Index<Text> }
pub data RecorderIndexes { name: store.Index<Text> }
pub data SupplyIndexes { kind_and_name: store.Index<(Text, Text)> }

pub SeasonIndexes is store.Indexes<Text, Season> {
  fn add_keys(edit self, _id: Text, row: Season) { @name.add_unique(unicode.name_key(row.name)) }
}

pub TurbineIndexes is store.Indexes<Text, Turbine> {
  fn add_keys(edit self, _id: Text, row: Turbine) { @name.add_unique(unicode.name_key(row.name)) }
}

pub RecorderIndexes is store.Indexes<Text, Recorder> {
  fn add_keys(edit self, _id: Text, row: Recorder) { @name.add_unique(unicode.name_key(row.name)) }
}

pub SupplyIndexes is store.Indexes<Text, Supply> {
  fn add_keys(edit self, _id: Text, row: Supply) {
    @kind_and_name.add_unique((Text(row.kind.name), unicode.name_key(row.name)))
  }
}

// This isn't unique, since an older survey's people may share a name, and so may start-up admins.
pub data NameIndexes { name: store.Index<Text> }

pub NameIndexes is store.Indexes<Text, UserName> {
  fn add_keys(edit self, _id: Text, name: UserName) { @name.add(unicode.name_key(name)) }
}

pub data VisitIndexes {
  recorder: store.Index<Text>,
  turbine: store.Index<Text>,
  supply: store.Index<Text>,
}

pub VisitIndexes is store.Indexes<Text, Visit> {
  fn add_keys(edit self, _id: Text, visit: Visit) {
    @recorder.add(visit.report.recorder_id)
    if visit.report.turbine_id is some(id) { @turbine.add(id) }
    if visit.report.battery_id is some(id) { @supply.add(id) }
    if visit.report.card_id is some(id) { @supply.add(id) }
  }
}

pub data FindingIndexes { recorder: store.Index<Text> }

pub FindingIndexes is store.Indexes<Text, Finding> {
  fn add_keys(edit self, _id: Text, finding: Finding) { @recorder.add(finding.recorder_id) }
}

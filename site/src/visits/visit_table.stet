// A table of visits, for the whole log or for one recorder or turbine.
import fields
import locale
import extra/data_table { FilterOption }
import ../../../share/mic_test { MicTest }
import ../../../src/history { LoggedVisit }

// A column sorts by one field, so "When" goes by `turn`, which counts up from the oldest visit.
// That's text, since a column of numbers would be aligned to the right.
data Row { turn: Text, visit: LoggedVisit }

Row is fields.Fields

// `visits` are newest first, as the server lists them.
pub view VisitTable(visits: List<LoggedVisit>, has_toolbar: Bool = false) {
  live rows = List.filled_by(visits.size, i => Row {
    turn: (visits.size - i).zero_pad("{visits.size}".size),
    visit: visits[i],
  })

  live columns = [
    data_table.column("turn", "When", searchable: false, also_shows: ["visit.said.day"]),
    data_table.column("visit.said.recorder", "Recorder", filter: true),
    data_table.column("visit.said.place", "Where", filter: true),
    data_table.column("visit.work", "Visit", cell_class: "wrap", also_shows: ["visit.said.notes"]),
    data_table.column("visit.said.battery", "Fresh batteries"),
    data_table.column("visit.said.card", "Fresh card"),
    data_table.column(
      "visit.said.mic_test",
      "Microphone",
      options: MicTest.all.map(test => FilterOption { value: test.name, label: test.summary }),
    ),
    data_table.column("visit.surveyor", "Surveyor", filter: true),
  ]
  live table = data_table.table(@rows, row => row.visit.id, @columns)

  <div class="stack visits">
    if has_toolbar { <data_table.Toolbar table={@table}/> }
    <data_table.Table table={@table} label="Visits" empty="No visits have been logged yet.">
      view cell(row, field) {
        match field {
          "turn" => <When visit={row.visit}/>
          "visit.work" => <WorkDone visit={row.visit}/>
          "visit.said.mic_test" => <MicResult test={row.visit.said.mic_test}/>
          else => "{@table.cell_text(row, field)}"
        }
      }
    </data_table.Table>
    if @table.page_count > 1 { <data_table.Footer table={@table}/> }
  </div>
}

view When(visit: LoggedVisit) {
  <div class="two-lines">
    <a class="row-link" href="/visits/{visit.id}">{locale.date(visit.said.day)}</a>
    <small>{locale.time(visit.said.time)}</small>
  </div>
}

view WorkDone(visit: LoggedVisit) {
  <div class="two-lines">
    <span>
      {visit.work.title}
      if visit.is_struck_out {
        " " <span class="badge danger struck-out">"Struck out"</span>
      } else if visit.is_corrected {
        " " <span class="badge">"Corrected"</span>
      }
    </span>
    if not visit.said.notes.is_blank() { <small class="visit-notes">{visit.said.notes}</small> }
  </div>
}

pub view MicResult(test: MicTest) {
  match test {
    :passed => <span class="status success">{test.summary}</span>
    :failed | :replaced => <span class="status danger">{test.summary}</span>
    :not_tested => <span class="muted">{test.summary}</span>
  }
}

// A table of visits, for the whole log or for one recorder or turbine.
import locale
import extra/data_table { FilterOption }
import ../../../share/mic_test { MicTest }
import ../../../src/history { LoggedVisit }

pub view VisitTable(visits: List<LoggedVisit>, has_toolbar: Bool = false) {
  live columns = [
    data_table.column("said.day", "When"),
    data_table.column("said.recorder", "Recorder", filter: true),
    data_table.column("said.place", "Where", filter: true),
    data_table.column("work", "Visit", cell_class: "wrap", also_shows: ["said.notes"]),
    data_table.column("said.battery", "Fresh batteries"),
    data_table.column("said.card", "Fresh card"),
    data_table.column("said.mic_test", "Microphone", options: MicTest.all.map(test => FilterOption {
      value: test.name,
      label: test.summary,
    })),
    data_table.column("surveyor", "Surveyor", filter: true),
  ]
  live table = data_table.table(visits, visit => visit.id, @columns)

  <div class="stack visits">
    if has_toolbar { <data_table.Toolbar table={@table}/> }
    <data_table.Table table={@table} label="Visits" empty="No visits have been logged yet.">
      view cell(visit, field) {
        match field {
          "said.day" => <When visit={visit}/>
          "work" => <WorkDone visit={visit}/>
          "said.mic_test" => <MicResult test={visit.said.mic_test}/>
          else => "{@table.cell_text(visit, field)}"
        }
      }
    </data_table.Table>
    if @table.page_count > 1 { <data_table.Footer table={@table}/> }
  </div>
}

view When(visit: LoggedVisit) {
  <div class="two-lines">
    <a class="row-link" href="/visits/{visit.id}">{locale.date(visit.said.day)}</a>
    <small>{locale.time(visit.said.time)}</small>
  </div>
}

view WorkDone(visit: LoggedVisit) {
  <div class="two-lines">
    <span>
      {visit.work.title}
      if visit.is_struck_out {
        " " <span class="badge danger struck-out">"Struck out"</span>
      } else if visit.is_corrected {
        " " <span class="badge">"Corrected"</span>
      }
    </span>
    if not visit.said.notes.is_blank() { <small class="visit-notes">{visit.said.notes}</small> }
  </div>
}

pub view MicResult(test: MicTest) {
  match test {
    :passed => <span class="status success">{test.summary}</span>
    :failed | :replaced => <span class="status danger">{test.summary}</span>
    :not_tested => <span class="muted">{test.summary}</span>
  }
}

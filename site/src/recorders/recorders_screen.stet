// Every recorder, with those that will stop soonest at the top.
import locale
import extra/data_table
import ../../../src/forecast { Status }
import ../layout { Shell }
import ../visits/new_visit_screen { LogVisitLink }
import ./status { LifeGauge, Prospect }

view RecordersScreen() at "/recorders" in Shell {
  live all = await Server.forecast.soonest_first()
  live columns = [
    data_table.column("name", "Recorder", also_shows: ["notes"]),
    data_table.column("place", "Where"),
    data_table.column("stop.night", "Stops"),
    data_table.column("battery.left", "Batteries left", searchable: false),
    data_table.column("card.left", "Card left", searchable: false),
    data_table.column("last_visit", "Last visit"),
  ]
  live table = data_table.table(@all, status => status.id, @columns, default_sort: "stop.night")

  <title>"Recorders"</title>
  <main class="flow">
    <header>
      <hgroup>
        <h1>"Recorders"</h1>
        <p>"Those that will stop soonest come first. Nights left include tonight."</p>
      </hgroup>
      <LogVisitLink/>
    </header>
    <data_table.Table
      table={@table}
      label="Recorders"
      empty="The lead hasn't added any recorders yet."
    >
      view cell(status, field) { <Cell status={status} field={field}/> }
    </data_table.Table>
    if @table.page_count > 1 { <data_table.Footer table={@table}/> }
  </main>
}

view Cell(status: Status, field: Str) {
  match field {
    "name" => <div class="two-lines">
      <a class="row-link" href="/recorders/{status.id}"><strong>{status.name}</strong></a>
      <small>{status.notes}</small>
    </div>
    "place" => "{status.place}"
    "stop.night" => <Prospect status={status}/>
    "battery.left" => <LifeGauge gauge={status.battery}/>
    "card.left" => <LifeGauge gauge={status.card}/>
    else => if status.last_visit is some(day) { "{locale.date(day)}" } else { "Never" }
  }
}

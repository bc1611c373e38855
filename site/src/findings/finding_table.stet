// A table of findings, for one recorder or one turbine.
import locale
import extra/data_table
import ../../../src/findings { ListedFinding }
import ../../../src/records { Loss }
import ../visits/strike_out { StrikeOutButton }

pub view FindingTable(all: List<ListedFinding>) {
  live columns = [
    data_table.column("loss.first_night", "First night missed"),
    data_table.column("recorder", "Recorder"),
    data_table.column("place", "Where"),
    data_table.column("loss.cause", "Finding", cell_class: "wrap"),
    data_table.column("author", "Recorded by"),
    data_table.actions_column("Actions", width: 140),
  ]
  live table = data_table.table(all, finding => finding.id, @columns)

  <div class="stack findings">
    <data_table.Table table={@table} label="Findings" empty="No findings have been recorded.">
      view cell(finding, field) {
        match field {
          "loss.first_night" => <NightsMissed loss={finding.loss}/>
          "loss.cause" => <WhatWasFound finding={finding}/>
          "author" => <div class="two-lines">
            <span>{finding.author}</span>
            <small>{locale.date_time(finding.recorded_at)}</small>
          </div>
          "actions" => if finding.may_strike_out {
            <StrikeOutButton
              noun="finding"
              on.strike={await Server.findings.strike_out(finding.id, value)}
            />
          }
          else => "{@table.cell_text(finding, field)}"
        }
      }
    </data_table.Table>
    if @table.page_count > 1 { <data_table.Footer table={@table}/> }
  </div>
}

view NightsMissed(loss: Loss) {
  <div class="two-lines">
    <span>{locale.date(loss.first_night)}</span>
    if loss.last_night is some(last) { <small>"through {locale.date(last)}"</small> }
  </div>
}

view WhatWasFound(finding: ListedFinding) {
  <div class="two-lines found">
    if finding.strike is none {
      <span>{finding.loss.cause.title}</span>
    } else {
      <span>
        <del>{finding.loss.cause.title}</del> " " <span class="badge danger">"Struck out"</span>
      </span>
    }
    if not finding.loss.note.is_blank() { <small>{finding.loss.note}</small> }
    if finding.strike is some(strike) {
      <small>"Struck out by {strike.by} on {locale.date_time(strike.at)}: {strike.reason}"</small>
    }
  </div>
}

// One recorder, as it is now and as each visit left it, with what its cards were found to hold.
import ../../../src/findings
import ../../../src/forecast
import ../../../src/history
import ../findings/finding_table { FindingTable }
import ../findings/new_finding { RecordFindingButton }
import ../layout { Shell }
import ../visits/new_visit_screen { LogVisitLink }
import ../visits/visit_table { VisitTable }
import ./status { StatusFacts }

view RecorderScreen(id: Text) at "/recorders/{id}" in Shell {
  live status = await Server.forecast.one(id)
  live visits = await Server.history.to_recorder(id)
  live found = await Server.findings.on_recorder(id)

  <title>{@status.name}</title>
  <main class="flow">
    <header>
      <hgroup>
        <h1>"Recorder {@status.name}"</h1>
        if not @status.notes.is_blank() { <p>{@status.notes}</p> }
      </hgroup>
      <RecordFindingButton recorder_id={id} name={@status.name}/>
      <LogVisitLink recorder_id={id}/>
    </header>
    <StatusFacts status={@status}/>
    <section>
      <h2>"Visits"</h2>
      <VisitTable visits={@visits}/>
    </section>
    <section>
      <h2>"Findings"</h2>
      <FindingTable all={@found}/>
    </section>
  </main>
}

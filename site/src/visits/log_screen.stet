// Everyone's visits, newest first.
import ../../../src/history
import ../layout { Shell }
import ./new_visit_screen { LogVisitLink }
import ./visit_table { VisitTable }

view LogScreen() at "/visits" in Shell {
  live visits = await Server.history.all()

  <title>"Visits"</title>
  <main class="flow">
    <header>
      <hgroup>
        <h1>"Visits"</h1>
        <p>"Every night on the calendar is worked out from these, and from any findings."</p>
      </hgroup>
      <LogVisitLink/>
    </header>
    <VisitTable visits={@visits} has_toolbar={true}/>
  </main>
}

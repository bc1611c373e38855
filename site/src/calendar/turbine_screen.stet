// One turbine's season: which nights counted, and why the others didn't.
import icons { Icon }
import ../../../src/findings
import ../../../src/forecast
import ../../../src/history
import ../../../src/nights { Period, TurbineNights }
import ../findings/finding_table { FindingTable }
import ../layout { Shell }
import ../recorders/status { Prospect }
import ../visits/new_visit_screen { LogVisitLink }
import ../visits/visit_table { VisitTable }
import ./months { Months }
import ./pieces { Legend, OutlookBadge, SeasonLine, SeasonPicker }
import ./runs { Run, runs_of }

view TurbineScreen(id: Text, edit season: Text? = none) at "/turbines/{id}" in Shell {
  live shown = await Server.nights.at_turbine(id, @season)
  live recorders = await Server.forecast.soonest_first()
  live visits = await Server.history.to_turbine(id)
  live found = await Server.findings.at_turbine(id)
  live standing = @recorders.filter(status => status.turbine_id == id)
  live runs = runs_of(@shown.nights.outcomes, @shown.period)
  live visit_days = @visits.filter(visit => not visit.is_struck_out).map(visit => visit.said.day)

  <title>{@shown.nights.name}</title>
  <main class="flow">
    <header>
      <hgroup>
        <h1>"{@shown.nights.name} " <OutlookBadge outlook={@shown.nights.outlook}/></h1>
        <SeasonLine period={@shown.period}/>
        if not @shown.notes.is_blank() { <p>{@shown.notes}</p> }
      </hgroup>
      <SeasonPicker
        seasons={@shown.seasons}
        shown_id={@shown.period.season_id}
        on.pick={@season = value}
      />
      <LogVisitLink recorder_id={@standing.first()?.id else ""} turbine_id={id}/>
    </header>
    <Totals turbine={@shown.nights} period={@shown.period}/>
    <div class="overview">
      <section class="card stack">
        <Months runs={@runs} period={@shown.period} today={@shown.today} visit_days={@visit_days}/>
        <Legend><li><Icon name={icons.footprints}/>"Visited that day"</li></Legend>
      </section>
      <section class="card stack soonest">
        <h2>"Here now"</h2>
        if @standing.is_empty() { <p class="muted">"No recorder is at this turbine."</p> }
        for status in @standing {
          <div><a href="/recorders/{status.id}">{status.name}</a><Prospect status={status}/></div>
        }
      </section>
    </div>
    <NightByNight runs={@runs}/>
    <section>
      <h2>"Visits"</h2>
      <VisitTable visits={@visits}/>
    </section>
    <section>
      <h2>"Findings"</h2>
      <FindingTable all={@found}/>
    </section>
  </main>
}

view Totals(turbine: TurbineNights, period: Period) {
  live tally = turbine.tally

  <dl class="stats">
    <div><dt>"Nights covered"</dt><dd>"{@tally.covered} of {period.nights_needed}"</dd></div>
    <div>
      <dt>"Nights doubtful"</dt>
      <dd>"{@tally.doubtful}"</dd>
      if @tally.untested > 0 { <dd>"A test could cover {@tally.untested}"</dd> }
    </div>
    <div><dt>"Nights lost"</dt><dd>"{@tally.lost}"</dd></div>
    <div><dt>"Nights to come"</dt><dd>"{@tally.to_come}"</dd></div>
  </dl>
}

view NightByNight(runs: List<Run>) {
  <section>
    <h2>"Night by night"</h2>
    <ol class="runs">
      for run in runs {
        <li>
          <span class="swatch night-{run.look.name}"></span>
          <b>{run.dates()}</b>
          <span>{run.story()}</span>
        </li>
      }
    </ol>
  </section>
}

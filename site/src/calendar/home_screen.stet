// The first screen: every turbine's nights, and the recorders that will stop soonest.
import ../../../src/farm
import ../../../src/forecast { Status }
import ../../../src/nights { TurbineNights }
import ../../../src/strays
import ../findings/stray_warning { StrayWarning }
import ../layout { Shell }
import ../recorders/status { Prospect }
import ../visits/new_visit_screen { LogVisitLink }
import ./download { DownloadButton }
import ./farm_calendar { FarmCalendar }
import ./getting_started { GettingStarted }
import ./pieces { SeasonLine, SeasonPicker }

view HomeScreen(edit season: Text? = none) at "/" in Shell {
  live overview = await Server.nights.overview(@season)
  live recorders = await Server.forecast.soonest_first()
  live stray_findings = await Server.strays.all()
  live steps_left = await Server.farm.steps_left()

  <title>{@overview.farm_name}</title>
  <main class="flow">
    <header>
      <hgroup>
        <h1>{@overview.farm_name}</h1>
        if @overview.period is some(period) { <SeasonLine period={period}/> }
      </hgroup>
      if @overview.period is some(period) {
        <SeasonPicker
          seasons={@overview.seasons}
          shown_id={period.season_id}
          on.pick={@season = value}
        />
        <LogVisitLink/>
      }
    </header>
    if not @stray_findings.is_empty() { <StrayWarning strays={@stray_findings}/> }
    if not @steps_left.is_empty() { <GettingStarted steps_left={@steps_left}/> }
    if @overview.period is some(period) and not @overview.turbines.is_empty() {
      <Totals turbines={@overview.turbines}/>
      <div class="overview">
        <section class="card stack">
          <div class="row card-heading">
            <h2>"Nights at each turbine"</h2>
            <DownloadButton turbines={@overview.turbines} period={period}/>
          </div>
          <FarmCalendar turbines={@overview.turbines} period={period} today={@overview.today}/>
        </section>
        <StoppingSoonest recorders={@recorders}/>
      </div>
    } else if @steps_left.is_empty() {
      <p class="empty">
        "The calendar will be here once the lead has added a season and its turbines."
      </p>
    }
  </main>
}

view Totals(turbines: List<TurbineNights>) {
  live enough = turbines.count(turbine => turbine.outlook == :enough)

  <dl class="stats">
    <div><dt>"Turbines with enough"</dt><dd>"{@enough} of {turbines.size}"</dd></div>
    <div><dt>"Nights covered"</dt><dd>"{turbines.sum(it => it.tally.covered)}"</dd></div>
    <div><dt>"Nights doubtful"</dt><dd>"{turbines.sum(it => it.tally.doubtful)}"</dd></div>
    <div><dt>"Nights lost"</dt><dd>"{turbines.sum(it => it.tally.lost)}"</dd></div>
  </dl>
}

const most_listed = 6

view StoppingSoonest(recorders: List<Status>) {
  live standing = recorders.filter(status => status.stop is not none)

  <section class="card stack soonest">
    <h2>"Stopping soonest"</h2>
    if @standing.is_empty() {
      <p class="muted">"No recorder is out at a turbine."</p>
    } else {
      <ol class="list">
        for status in @standing[..min(most_listed, @standing.size)] {
          <li>
            <a href="/recorders/{status.id}">"{status.name} at {status.place}"</a>
            <Prospect status={status}/>
          </li>
        }
      </ol>
    }
    if @standing.size > most_listed {
      <a href="/recorders">"See all {@standing.size} that are out"</a>
    }
  </section>
}

// Where a lead sets up the survey. For anyone else its queries are refused.
import ../../../src/turbines
import ../layout { Shell }
import ./turbines_part { TurbinesPart }

view SetupScreen() at "/" in Shell {
  live all_turbines = await Server.turbines.list()

  <title>"Setup"</title>
  <main class="flow">
    <h1>"Setup"</h1>
    <TurbinesPart all={@all_turbines}/>
  </main>
}

// Where a lead sets up the survey. For anyone else its queries are refused.
import widgets/tabs
import ../../../share/setup_step { SetupStep }
import ../../../src/farm
import ../../../src/recorders
import ../../../src/seasons
import ../../../src/supplies
import ../../../src/turbines
import ../layout { Shell }
import ./farm_part { FarmPart }
import ./named_parts { RecordersPart, TurbinesPart }
import ./seasons_part { SeasonsPart }
import ./supplies_part { SuppliesPart }

view SetupScreen(edit part: SetupStep = :farm) at "/setup" in Shell {
  live details = await Server.farm.details()
  live time_zones = await Server.farm.time_zones()
  live all_seasons = await Server.seasons.list()
  live all_turbines = await Server.turbines.list()
  live all_recorders = await Server.recorders.list()
  live all_supplies = await Server.supplies.list()
  live early = await Server.supplies.ran_out_early()

  <title>"Setup"</title>
  <main class="flow">
    <h1>"Setup"</h1>
    <tabs.Tabs
      id="setup"
      aria-label="Parts of the setup"
      items={SetupStep.all}
      selected={@part}
      on.select={@part = value}
    >
      view label(tab) { {tab.label} }
    </tabs.Tabs>
    <tabs.Panel id="setup">
      match @part {
        :farm => <FarmPart saved={@details} time_zones={@time_zones}/>
        :seasons => <SeasonsPart all={@all_seasons}/>
        :turbines => <TurbinesPart all={@all_turbines}/>
        :recorders => <RecordersPart all={@all_recorders}/>
        :batteries => <SuppliesPart kind={:battery} all={@all_supplies} early={@early}/>
        :cards => <SuppliesPart kind={:card} all={@all_supplies} early={@early}/>
      }
    </tabs.Panel>
  </main>
}

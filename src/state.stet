// The server's tables, and the rules that every change to them has to follow. Rows are held in
// memory, and each change is synced to a log on disk before the reply is sent.
import server/members
import server/saved_state
import server/store
import ./indexes { RecorderIndexes, SeasonIndexes, SupplyIndexes, TurbineIndexes }
import ./records { Farm, Recorder, Season, Supply, Turbine, UserName }
import ./roles { Role }

// The whole team works on one survey, so everyone who is signed in may see all of these rows.
pub type State {
  // By user id. Show these to others, and not email addresses.
  pub names: store.Table<Text, UserName> = store.Table(),
  pub farm: Farm = Farm {},
  pub seasons: store.Table<Text, Season, store.InMemory, SeasonIndexes> = store.Table(),
  pub turbines: store.Table<Text, Turbine, store.InMemory, TurbineIndexes> = store.Table(),
  pub recorders: store.Table<Text, Recorder, store.InMemory, RecorderIndexes> = store.Table(),
  pub supplies: store.Table<Text, Supply, store.InMemory, SupplyIndexes> = store.Table(),
}

pub State is store.Tables

pub const database = saved_state.Database<State>.new()

// Users sign in with an email address that they've shown is theirs. Their session is in a cookie.
pub const store_options: saved_state.Options = saved_state.Options {
  members: members.Options {
    token_transport: :cookie,
    names: :confirmed_emails,
    top_role: Role.admin.rank(),  // So that an admin who leaves can be removed by another.
  },
}

pub State is saved_state.Stored {
  keeps_members = true
  keeps_jobs = true
  staff_role = Role.lead.rank()

  // This runs after every change, whichever mutation, job or sign-up made it. If a rule is broken,
  // nothing is saved. Each `proved require` has `stet prove` show that no mutation breaks its rule.
  fn rules(before: State, after: State, edit tx: saved_state.Tx) {
    // A new table won't compile until it's listed here.
    State { names, farm, seasons, turbines, recorders, supplies } = after
    is_lead = tx.role >= Role.lead.rank()

    only_own_name = names.all_changes(before.names, (member_id, _, _) => member_id == tx.user_id)
    tx.guard_rule("only a lead can set someone else's name", only_own_name or is_lead)

    is_setup_unchanged = farm == before.farm
      and seasons.all_changes(before.seasons, (_, _, _) => false)
      and turbines.all_changes(before.turbines, (_, _, _) => false)
      and recorders.all_changes(before.recorders, (_, _, _) => false)
      and supplies.all_changes(before.supplies, (_, _, _) => false)
    kept_setup = tx.keeps_rule("only a lead can change the setup", is_lead or is_setup_unchanged)
    proved require kept_setup
  }
}

// Why a recorder stopped early, as a finding gives it. `ran_out` is what was used up, if anything.
import ./supply_kind { SupplyKind }

pub table Cause | title: Str              | ran_out: SupplyKind? {
  batteries     | "The batteries ran out" | :battery
  card          | "The card filled"       | :card
  other         | "Something else"        | none
}

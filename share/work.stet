// What a visit amounted to, given where the recorder was before it.

pub table Work | title: Str {
  set_out      | "Set out"
  serviced     | "Serviced"
  collected    | "Collected"
  checked      | "Checked"
}

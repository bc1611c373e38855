// The two things that a recorder uses up.

pub table SupplyKind | title: Str    | noun: Str {
  battery            | "Batteries"   | "battery"
  card               | "Memory card" | "card"
}

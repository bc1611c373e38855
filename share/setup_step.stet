// The parts of the setup, in the order that a lead goes through them.

pub table SetupStep | label: Str  | task: Str {
  farm              | "Wind farm" | "Name the wind farm, and pick its time zone"
  seasons           | "Seasons"   | "Add a season, with the nights it needs"
  turbines          | "Turbines"  | "Add the turbines"
  recorders         | "Recorders" | "Add the recorders"
  batteries         | "Batteries" | "Say how long batteries last"
  cards             | "Cards"     | "Say how long memory cards last"
}

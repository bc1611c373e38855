// Whether a turbine will get the nights that it needs in a season.

pub table Outlook | title: Str         | tone: Literal {
  enough          | "Enough nights"    | "success"
  needs_test      | "Needs a mic test" | "primary"
  on_course       | "On course"        | "primary"
  needs_visit     | "Needs a visit"    | "warning"
  short           | "Falls short"      | "danger"
}

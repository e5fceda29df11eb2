// The three files of an engineer's own records, and how a fault in one is reported.

// A file needs every column of its `header`, and may also have the `optional` one.
pub table Sheet | label: Str | header: Str                           | optional: Str? {
  builds        | "Builds"   | "serial,built,crop,part,supplier,lot" | none
  readings      | "Readings" | "serial,date,hours"                   | none
  claims        | "Claims"   | "serial,date,part,hours"              | "withdrawn"
}

pub data Problem { sheet: Sheet, line: Int, reason: Text }

pub fn Problem.text(self) -> Text { "{@sheet.label}, line {@line}: {@reason}" }

// A cell can be of any length, so a reason gives only its start.
pub fn quoted(cell: Str) -> Text {
  if cell.size > 60 { "“{cell.first_bytes(60)}…”" } else { "“{cell}”" }
}

// How a fault in one of the files is reported.
import ./sheets { Sheet }

pub data Problem { sheet: Sheet, line: Int, reason: Text }

pub fn Problem.text(self) -> Text { "{@sheet.label}, line {@line}: {@reason}" }

// A cell can be of any length, so a reason gives only its start.
pub fn quoted(cell: Str) -> Text {
  if cell.size > 60 { "“{cell.first_bytes(60)}…”" } else { "“{cell}”" }
}

// The problems are in order of file and line.
pub data Refusal { problems: List<Problem> }

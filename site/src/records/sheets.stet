// The three files of an engineer's own records, and their columns.

// A column is called by its name in a file's header. An optional one may be missing or empty.
pub table Column | is_optional: Bool {
  serial         | false
  built          | false
  crop           | false
  part           | false
  supplier       | false
  lot            | false
  date           | false
  hours          | false
  withdrawn      | true
}

pub table Sheet | label: Str | columns: [Column] {
  builds        | "Builds"   | [:serial, :built, :crop, :part, :supplier, :lot]
  readings      | "Readings" | [:serial, :date, :hours]
  claims        | "Claims"   | [:serial, :date, :part, :hours, :withdrawn]
}

// Returns the names of the columns that the file has to have, with commas between them.
pub fn Sheet.header(self) -> Text {
  @columns.filter(column => not column.is_optional).map(column => column.name).join(",")
}

// Writes a made-up fleet as the three files that "Open records" asks for.
import csv
import ../records/reader { Texts }
import ../records/sheets { Sheet }
import ../rules/fleet { Fleet }

fn writer_for(sheet: Sheet) -> csv.Writer {
  var writer = csv.Writer.for_programs(',')
  for column in sheet.header().split(',') { writer.write_cell(column) }
  writer.end_row()
  writer
}

pub fn sample_files(fleet: Fleet) -> Texts {
  Fleet { catalog, calendar, machines } = fleet
  var builds = writer_for(:builds), readings = writer_for(:readings), claims = writer_for(:claims)

  // The page shows crops in the order in which the builds first name them.
  for machine in machines.sorted_by(it => it.crop) {
    (built, crop) = ("{machine.built_on(calendar)}", catalog.crops[machine.crop])
    for part, it in machine.fittings {
      builds.write_row([
        machine.label,
        built,
        crop,
        catalog.parts[part],
        it.lot.supplier,
        it.lot.code,
      ])
    }
  }

  for machine in machines {
    for month in machine.built_month..=calendar.last_month {
      readings.write_row([machine.label, "{calendar.date(month, 31)}", "{machine.meter[month]}"])
    }

    for part, fitting in machine.fittings {
      for it in fitting.claims {
        date = calendar.date(it.month, it.day)
        claims.write_row([machine.label, "{date}", catalog.parts[part], "{it.hours}"])
      }
    }
  }

  Texts { builds: builds.take_text(), readings: readings.take_text(), claims: claims.take_text() }
}

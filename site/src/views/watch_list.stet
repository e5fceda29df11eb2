// The machines that haven't failed yet, for someone to inspect.
import browser
import csv
import fields
import icons { Icon }
import time
import extra/data_table { DataTable, Query }
import ../rules/at_risk { at_risk }
import ../rules/exposure { Unit }
import ../rules/fleet { Fleet, Run }
import ../rules/months { Month }
import ../rules/study { Study }
import ./words { part_noun, why_no_hours }

// The search only sees fields, so a `warning` that's shown in place of the hours has to be one.
data WatchRow {
  serial: Text,
  built: time.Date,
  crop: Text,
  lot: Text,
  hours: Int,
  warning: Text? = none,
  concern: Text,
}

WatchRow is fields.Fields
WatchRow is csv.Csv { skip warning }

// Machines with the blamed lot come first.
fn rows_for(fleet: Fleet, study: Study, today: Month, units: [Unit]) -> List<WatchRow> {
  units.sorted_by(unit => study.blamed_lot() != some(unit.lot)).map(unit => WatchRow {
    serial: fleet.label_of(unit.serial),
    built: fleet.find(unit.serial)?.built_on(fleet.calendar)
      else panic("every unit is on a machine"),
    crop: fleet.catalog.crops[unit.crop],
    lot: unit.lot.code,
    hours: unit.hours,
    warning: why_no_hours(fleet, unit, today)?.label,
    concern: concern(study, unit),
  })
}

fn concern(study: Study, unit: Unit) -> Str {
  if study.blamed_lot() != some(unit.lot) { return "In the run" }
  if study.is_in_run(unit.serial) { "Bad lot" } else { "Bad lot, outside the run" }
}

fn download(rows: [WatchRow], name: Str) {
  var writer = csv.Writer.for_people(',')
  writer.write_header<WatchRow>()
  for row in rows { writer.write_record(row) }
  Files.download(File([writer.take_text()], name))
}

pub view WatchList(
  fleet: Fleet,
  file_stem: Str,
  study: Study,
  today: Month,
  run: Run,
  on.open: Int,
) {
  var has_whole_lot = true
  var query = Query { page_size: 10 }

  live in_run = at_risk(study.units, run)
  live with_lot = at_risk(study.units, run, also_lot: study.blamed_lot())
  live listed = if @has_whole_lot { @with_lot } else { @in_run }
  live rows = rows_for(fleet, study, today, @listed)
  live columns = [
    data_table.column("serial", "Serial"),
    data_table.column("built", "Built"),
    data_table.column("crop", "Crop", filter: true),
    data_table.column("lot", "Lot", filter: true),
    data_table.column("hours", "Hours worked", numeric: true, also_shows: ["warning"]),
    data_table.column("concern", "Concern"),
  ]
  live table =
    data_table.table(@rows, row => row.serial, @columns, @query, on.query: @query = value)
  live file_name = "inspect-{file_stem}-{fleet.calendar.in_digits(today)}.csv"

  fn open(row: WatchRow) {
    if @with_lot.first_where(unit => fleet.label_of(unit.serial) == row.serial) is some(unit) {
      on.open(unit.serial)
    }
  }

  <section class="panel watch-list">
    <header>
      <hgroup>
        <h3>{heading(study, @in_run.size, @listed.size - @in_run.size)}</h3>
        <p>{summary(fleet, study, today, @listed)}</p>
      </hgroup>
      if study.blamed_lot() is some(lot) and @with_lot.size > @in_run.size {
        <label>
          <input type="checkbox" role="switch" checked={edit @has_whole_lot}/>
          "Add the {@with_lot.size - @in_run.size} with {lot.code} outside the run"
        </label>
      }
    </header>
    <DataTable table={@table} label="Machines to inspect" empty="There are no machines to inspect.">
      view cell(row, field) {
        match field {
          "serial" => <button class="link" on.click={open(row)}>{row.serial}</button>
          "hours" => if row.warning is some(warning) {
            <span class="badge warning">{warning}</span>
          } else {
            "{row.hours.with_commas()}"
          }
          "concern" => <span class="badge" class.danger={study.blamed_lot()?.code == some(row.lot)}>
            {row.concern}
          </span>
          else => "{@table.cell_text(row, field)}"
        }
      }
      view buttons() {
        <button
          class="primary"
          disabled={@table.total == some(0)}
          on.click={download(@table.matching_rows(), @file_name)}
        >
          <Icon name={icons.download}/>
          "Download CSV"
        </button>
      }
    </DataTable>
  </section>
}

fn heading(study: Study, in_run: Int, added: Int) -> Text {
  var text =
    "{in_run.with_noun("machine in the run hasn’t", "machines in the run haven’t")} failed yet"
  if study.blamed_lot() is some(lot) and added > 0 {
    text.add(", nor {if added == 1 { "has" } else { "have" }} {added} with {lot.code} outside it")
  }

  text
}

fn summary(fleet: Fleet, study: Study, today: Month, listed: [Unit]) -> Text {
  var text = "These still have their first {part_noun(fleet, study.part)}."
  if study.blamed_lot() is some(lot) {
    text.add(" Lot {lot.code} is on {listed.count(unit => unit.lot == lot)} of them.")
  }

  reasons = listed.filter_map(unit => why_no_hours(fleet, unit, today))
  unused = reasons.count(reason => reason == :unused)
  if unused > 0 {
    text.add(" {unused.with_noun("has", "have")} never worked, which is no sign of being sound.")
  }

  unread = reasons.count(reason => reason == :unread)
  if unread > 0 {
    text.add(" {unread.with_noun("has", "have")} no reading yet.")
  }

  text
}

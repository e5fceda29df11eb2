// Checks the three files against each other, and makes a fleet of them.
import time
import ../rules/catalog { Catalog }
import ../rules/fleet { Fleet }
import ../rules/machine { Claim, Fitting, Hours, Machine, Withdrawal }
import ../rules/meter { Reading, meter_from }
import ../rules/months { Calendar, Month, max_months }
import ./builds { Build, Builds, gather }
import ./problems { Problem, quoted }
import ./rows { ClaimRow, ReadingRow, read_builds, read_claims, read_readings }
import ./sheets { Sheet }

pub data Texts { builds: Text, readings: Text, claims: Text }

// The problems are in order of file and line.
pub data Refusal { problems: List<Problem> }

pub fn read_fleet(texts: Texts) -> Fleet fails Refusal {
  (built, read, claimed) =
    (read_builds(texts.builds), read_readings(texts.readings), read_claims(texts.claims))
  builds = gather(built)
  var records = Records {
    knows_every_machine: built.is_whole and not builds.machines.is_empty(),
    problems: builds.problems + read.problems + claimed.problems,
    builds,
  }

  for row in read.rows { records.add_reading(row) }
  for row in claimed.rows { records.add_claim(row) }
  records.check_meters()
  calendar = records.calendar()
  if not records.problems.is_empty() {
    fail Refusal { problems: records.problems.sorted_by(it => (Int(it.sheet), it.line)) }
  }

  records.fleet(calendar else panic("sound records have a machine, and few enough months"))
}

data Entry {
  sheet: Sheet,
  line: Int,
  date: time.Date,
  hours: Hours = 0,
  withdrawn: time.Date? = none,
}

fn Entry.last_date(self) -> time.Date {
  if @withdrawn is some(date) and date > @date { date } else { @date }
}

// Readings are kept by serial, and claims by serial and part.
type Records {
  builds: Builds,
  knows_every_machine: Bool,
  readings: Map<Text, List<Entry>> = Map(),
  claims: Map<(Text, Text), List<Entry>> = Map(),
  problems: List<Problem>,
}

fn Records.report(edit self, sheet: Sheet, line: Int, take reason: Text) {
  @problems.push(Problem { sheet, line, reason })
}

// Returns false if the row can't be about one of the machines.
fn Records.check_machine(
  edit self,
  sheet: Sheet,
  line: Int,
  serial: Str,
  date: time.Date?,
) -> Bool {
  if not @builds.machines.has(serial) {
    if @knows_every_machine {
      @report(sheet, line, "The machine {quoted(serial)} is unknown, since it isn’t in the builds.")
    }

    return not @knows_every_machine
  }

  if date is some(dated)
      and @builds.machines.get(serial)?.built?.value is some(built)
      and dated < built {
    @report(sheet, line, "This is dated {dated}, before {serial} was built on {built}.")
    return false
  }

  true
}

fn Records.add_reading(edit self, row: ReadingRow) {
  serial = row.serial else return
  if not @check_machine(:readings, row.line, serial, row.date) { return }
  (some(date), some(hours)) = (row.date, row.hours) else return
  @readings.get_or_insert(serial, []).push(Entry { sheet: :readings, line: row.line, date, hours })
}

fn Records.add_claim(edit self, row: ClaimRow) {
  if @knows_every_machine and row.part is some(part) and not @builds.parts.has(part) {
    @report(:claims, row.line, "The part {quoted(part)} is unknown, since it isn’t in the builds.")
  }

  if row.hours == some(0) { @report(:claims, row.line, "A claim can’t be at no hours.") }
  if row.withdrawn is some(withdrawn) and row.date is some(date) and withdrawn < date {
    @report(:claims, row.line, "This is withdrawn on {withdrawn}, before it was claimed on {date}.")
  }

  serial = row.serial else return
  if not @check_machine(:claims, row.line, serial, row.date) { return }
  (some(date), some(part), some(hours)) = (row.date, row.part, row.hours) else return
  @claims.get_or_insert((serial, part), [])
    .push(Entry { sheet: :claims, line: row.line, date, hours, withdrawn: row.withdrawn })
}

fn Records.check_meters(edit self) {
  for serial, edit entries in @readings {
    // One day's readings may differ. With its lowest first, any higher one so far is from before.
    entries.sort_by(it => (it.date, it.hours))
    var highest = entries[0]
    for entry in entries {
      if entry.hours > highest.hours { highest = entry }
      if entry.hours == highest.hours { continue }
      reason = "The meter runs backward: {serial} shows {entry.hours.with_commas()} h, after {highest.hours.with_commas()} h on {highest.date} (line {highest.line})."
      @problems.push(Problem { sheet: :readings, line: entry.line, reason })
    }
  }
}

// The months run from the first build to the latest date in any file.
fn Records.calendar(edit self) -> Calendar? {
  var builds = List<Entry>()
  for _, build in @builds.machines {
    if build.built is some(it) {
      builds.push(Entry { sheet: :builds, line: it.line, date: it.value })
    }
  }

  first = try builds.min_by(it => it.date)
  var latest = latest_of(first, builds)
  for _, entries in @readings { latest = latest_of(latest, entries) }
  for _, entries in @claims { latest = latest_of(latest, entries) }

  start = first.date.year_month()
  months = start.months_until(latest.last_date().year_month())
  if Month.of(months) is some(last_month) { return Calendar { start, last_month } }
  @report(
    latest.sheet,
    latest.line,
    "The records cover {(months + 1).with_commas()} months, from the build on {first.date} (line {first.line} of the builds) to {latest.last_date()}, and the limit is {max_months} months.",
  )
  none
}

fn latest_of(so_far: Entry, entries: [Entry]) -> Entry {
  if entries.max_by(it => it.last_date()) is some(entry)
      and entry.last_date() > so_far.last_date() {
    entry
  } else {
    so_far
  }
}

fn month_of(calendar: Calendar, date: time.Date) -> Month {
  calendar.start.months_until(date.year_month())
}

fn claim_of(calendar: Calendar, entry: Entry) -> Claim {
  Claim {
    month: month_of(calendar, entry.date),
    day: entry.date.day,
    hours: entry.hours,
    withdrawal: entry.withdrawn.map(date => Withdrawal {
      month: month_of(calendar, date),
      day: date.day,
    }),
  }
}

fn Records.fleet(self, calendar: Calendar) -> Fleet {
  var suppliers = List<Text>()
  for supplier in @builds.suppliers { suppliers.push(supplier) }
  catalog = Catalog { parts: @builds.parts.keys(), crops: @builds.crops.keys(), suppliers }
  var machines = @builds.machines.map(
    (_, build) => @machine(build, catalog, calendar) else panic("sound records leave nothing out")
  )
  machines.sort_by(machine => machine.serial)
  Fleet.of(catalog, calendar, machines) else panic("sound records keep a fleet's rules")
}

fn Records.machine(self, build: Build, catalog: Catalog, calendar: Calendar) -> Machine? {
  label = build.serial.label
  built = (try build.built).value
  var fittings = List<Fitting>(), claim_dates = Set<time.Date>()
  for part in catalog.parts {
    var claims = List<Claim>()
    if @claims.get((label, part)) is some(entries) {
      claims = entries.map(it => claim_of(calendar, it)).sorted_by(it => it.order())
      for it in entries { claim_dates.add(it.date) }
    }

    fittings.push(Fitting { lot: try (try build.lots.get(part)).value, claims })
  }

  // A reading that's taken for a claim would count the failure before the sound machines' hours.
  var readings = List<Reading>()
  if @readings.get(label) is some(entries) {
    readings = entries
      .filter(it => not claim_dates.has(it.date))
      .map(it => Reading { month: month_of(calendar, it.date), hours: it.hours })
  }

  Machine {
    serial: build.serial.number,
    label,
    built_month: month_of(calendar, built),
    built_day: built.day,
    crop: try catalog.crops.find((try build.crop).value),
    readings: meter_from(readings),
    first_read: readings.map(it => it.month).min(),
    fittings,
  }
}

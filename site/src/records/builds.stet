// Gathers the rows of the builds into machines, and finds where they contradict each other.
import time
import ../rules/catalog { Lot, max_crops, max_parts }
import ./problems { Problem, quoted }
import ./rows { BuildRow, Rows, Serial }

pub const max_machines = 5000

// A value, and the first line that gave it.
pub data Given<T> { value: T, line: Int }

// What the builds say about one machine. Nothing is none unless a problem has been reported.
pub data Build {
  serial: Serial,
  line: Int,
  built: Given<time.Date>? = none,
  crop: Given<Text>? = none,
  lots: Map<Text, Given<Lot?>> = Map(),
  has_unnamed_part: Bool = false,
}

// Each map is in the order in which the file first names things. Those of names give that line.
// Unless it `is_complete`, the file has no machine or couldn't be read through, so a machine or a
// part that isn't here may still be real.
pub data Builds {
  machines: Map<Text, Build> = Map(),
  parts: Map<Text, Int> = Map(),
  crops: Map<Text, Int> = Map(),
  suppliers: Set<Text> = Set(),
  is_complete: Bool = false,
  problems: List<Problem>,
}

pub fn gather(file: Rows<BuildRow>) -> Builds {
  var builds = Builds { problems: file.problems }
  for row in file.rows { builds.add(row) }
  builds.is_complete = file.is_whole and not builds.machines.is_empty()
  builds.check_serials()
  builds.check_suppliers(file.rows)
  builds.check_limit("machine", max_machines, builds.machines.map((_, build) => build.line))
  builds.check_limit("part", max_parts, builds.parts.values())
  builds.check_limit("crop", max_crops, builds.crops.values())
  if file.is_whole and file.rows.is_empty() { builds.report(1, "There’s no machine.") }

  // Too many parts may mean the wrong column, and every machine would then seem to lack them all.
  if file.is_whole and builds.parts.size <= max_parts { builds.check_missing_parts() }
  builds
}

fn Builds.report(edit self, line: Int, take reason: Text) {
  @problems.push(Problem { sheet: :builds, line, reason })
}

fn Builds.add(edit self, row: BuildRow) {
  line = row.line
  if row.part is some(part) and not @parts.has(part) { @parts[part] = line }
  if row.crop is some(crop) and not @crops.has(crop) { @crops[crop] = line }
  if row.supplier is some(supplier) { @suppliers.add(supplier) }
  serial = row.serial else return
  reasons = @machines.get_or_insert(serial.label, Build { serial, line }).add(row)
  for reason in take reasons { @report(line, reason) }
}

// Returns how the row contradicts the machine's earlier ones.
fn Build.add(edit self, row: BuildRow) -> List<Text> {
  var reasons = List<Text>()
  if row.built is some(date) {
    if @built is none { @built = Given { value: date, line: row.line } }
    if @built is some(first) and first.value != date {
      reasons.push(
        "{@serial.label} has two build dates: {date} here, and {first.value} on line {first.line}."
      )
    }
  }

  if row.crop is some(crop) {
    if @crop is none { @crop = Given { value: crop, line: row.line } }
    if @crop is some(first) and first.value != crop {
      reasons.push(
        "{@serial.label} has two crops: {quoted(crop)} here, and {quoted(first.value)} on line {first.line}."
      )
    }
  }

  if row.part is some(part) {
    if @lots.get(part) is some(first) {
      reasons.push("{@serial.label} repeats the part {quoted(part)} from line {first.line}.")
    } else {
      @lots[part] = Given { value: lot_of(row), line: row.line }
    }
  } else {
    @has_unnamed_part = true
  }

  reasons
}

fn lot_of(row: BuildRow) -> Lot? { Lot { code: try row.lot, supplier: try row.supplier } }

// The letters that most serials have are taken to be right, so one slip is one problem.
fn Builds.check_serials(edit self) {
  var counts = Map<Text, Int>()
  for _, build in @machines { counts.get_or_insert(build.serial.letters, 0) += 1 }
  (usual, _) = counts.map((letters, count) => (letters, count)).min_by(it => -it.1) else return

  var numbered = Map<Int, Given<Text>>()
  for (serial, line) in @machines.map((_, build) => (build.serial, build.line)) {
    if serial.letters != usual {
      @report(
        line,
        "{quoted(serial.label)} doesn’t begin with the same letters as the other serials.",
      )
    } else if numbered.get(serial.number) is some(first) {
      @report(line, "{serial.label} has the same number as {first.value} on line {first.line}.")
    } else {
      numbered[serial.number] = Given { value: serial.label, line }
    }
  }
}

fn Builds.check_suppliers(edit self, rows: [BuildRow]) {
  var suppliers = Map<(Text, Text), Given<Text>>()
  for row in rows {
    (some(part), some(lot)) = (row.part, lot_of(row)) else continue
    first = suppliers.get_or_insert((part, lot.code), Given { value: lot.supplier, line: row.line })
    if first.value != lot.supplier {
      @report(
        row.line,
        "Lot {quoted(lot.code)} of {quoted(part)} has two suppliers: {quoted(lot.supplier)} here, and {quoted(first.value)} on line {first.line}.",
      )
    }
  }
}

// `lines` has the line that first names each one.
fn Builds.check_limit(edit self, noun: Str, limit: Int, take lines: List<Int>) {
  if lines.get(limit) is some(line) {
    @report(
      line,
      "There are {lines.size.with_noun(noun)}, and the limit is {limit.with_noun(noun)}.",
    )
  }
}

fn Builds.check_missing_parts(edit self) {
  for label, build in @machines {
    if build.has_unnamed_part { continue }
    for part, _ in @parts {
      if build.lots.has(part) { continue }
      reason = "{label} is missing the part {quoted(part)}."
      @problems.push(Problem { sheet: :builds, line: build.line, reason })
    }
  }
}

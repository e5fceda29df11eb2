// A slow and plain working of the page's figures, for the page tests to compare with. It starts
// from the machines' raw records, and shares no arithmetic with the rules.
import ../made_up/factory { make_up }
import ../made_up/maker { MadeUpCrop, MadeUpPart }

pub data Row {
  serial: Int,
  built_month: Int,
  crop: MadeUpCrop,
  lot: Text,
  hours: Int,
  has_failed: Bool,
  meter: List<Int>,
}

pub fn rows(part: MadeUpPart, month: Int = 35, fleet: Int = 1) -> List<Row> {
  var found = List<Row>()
  for machine in make_up(fleet).fleet.machines {
    if machine.built_month > month { continue }
    fitting = machine.fittings[Int(part)]
    life = fitting.claims.first()?.hours else Int.max_value()
    found.push(Row {
      serial: machine.serial,
      built_month: machine.built_month,
      crop: MadeUpCrop.all[machine.crop],
      lot: fitting.lot.code,
      hours: min(life, machine.meter[month]),
      has_failed: life <= machine.meter[month],
      meter: machine.meter.map(shown => Int(shown)),
    })
  }

  found
}

// The run that the first screen names, which is the feeder chain's in the last month of fleet 1.
pub fn in_chain_run(row: Row) -> Bool { 4389 <= row.serial <= 4607 }

pub fn failures(group: [Row]) -> Int { group.count(row => row.has_failed) }

pub fn hours(group: [Row]) -> Int { group.sum(row => row.hours) }

pub fn per_100_000(failed: Int, worked: Int) -> Text {
  (F64(failed) * 100_000.0 / F64(worked)).to_fixed(1)
}

// Hours are numbered from 1.
pub fn age_band_of(hour: Int) -> Int { (hour - 1) / 100 }

// Returns the failures to expect of each row, by going through its life an hour at a time.
pub fn expected(all: [Row]) -> List<F64> {
  var worked = [0.0; 4000], failed = [0.0; 4000]
  for row in all {
    for hour in 1..=row.hours { worked[cell(row, hour)] += 1.0 }
    if row.has_failed { failed[cell(row, row.hours)] += 1.0 }
  }

  all.map(row => {
    var sum = 0.0
    for hour in 1..=row.hours { sum += failed[cell(row, hour)] / worked[cell(row, hour)] }
    sum
  })
}

fn cell(row: Row, hour: Int) -> Int { Int(row.crop) * 1000 + age_band_of(hour) }

pub data Stretch { first: Int, last: Int, failures: Int, expected: F64 }

pub fn Stretch.has(self, row: Row) -> Bool { @first <= row.serial <= @last }

// Tries every stretch that begins and ends with a failure.
pub fn worst_stretch(all: [Row]) -> Stretch {
  expectations = expected(all)
  var worst = Stretch { first: 0, last: 0, failures: 0, expected: 0.0 }
  for start, first in all {
    if not first.has_failed { continue }
    var stretch = Stretch { first: first.serial, last: 0, failures: 0, expected: 0.0 }
    for end in start..all.size {
      stretch.last = all[end].serial
      stretch.expected += expectations[end]
      if all[end].has_failed { stretch.failures += 1 }
      if F64(stretch.failures) - stretch.expected > F64(worst.failures) - worst.expected {
        worst = stretch
      }
    }
  }

  worst
}

pub fn first_failed_chain() -> Row {
  rows(:chain).first_where(row => row.has_failed) else panic("a chain has failed")
}

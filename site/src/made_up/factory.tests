// These try the search on fleets whose truth is known.
import ../rules/at_risk { at_risk }
import ../rules/blame { blame }
import ../rules/exposure { Unit }
import ../rules/finding { investigate }
import ../rules/lots { lots_in }
import ../rules/study { study_of }

test "a number always gives the same fleet, and another number gives another" {
  expect make_up(5) == make_up(5)
  expect make_up(5).fleet != make_up(6).fleet
}

test "any number gives a whole fleet" {
  expect make_up(each(0, -1, Int.max_value())).fleet.machines.size == 1440
}

test "in 100 fleets, all planted lots but two are named, and nothing innocent is" {
  set_time_limit(2m)
  var undecided = List<Int>()
  for number in 1..=100 {
    MadeUp { fleet, flaws } = make_up(number)
    for part in 0..flaws.size {
      finding = investigate(fleet.units(part, last_month))
      blamed = finding.run().map(run => blame(lots_in(finding.scored, run), finding.inside))
      match flaws[part] {
        :weak_lot(lot) | :tiring_lot(lot) => {
          if blamed is none or blamed == some(:none_stands_out) {
            undecided.push(number)
          } else {
            expect blamed == some(:lot(lot))
          }
        }
        :line_fault(planted) => {
          expect blamed == some(:none_stands_out)
          expect finding.run() is some(run) and run.has((planted.first + planted.last) / 2)
        }
        // A few ordinary failures nearby can bring a handful up to ten, which does make a batch.
        :handful(planted) => expect finding.run().map(run => run.has(planted.first + 3)) else true
        :hard_crop(_) | :old_age => expect finding.run() is none
      }
    }
  }

  // In fleet 61 the bad lot is only 3.6 standard deviations above its share. In fleet 94 the run's
  // excess is just short of what's needed.
  expect undecided == [61, 94]
}

test "a run that overshoots a fault of the line doesn't put the blame on a lot" {
  MadeUp { fleet, flaws } = make_up(81)
  expect flaws[Int(MadeUpPart.belt)] == :line_fault(Run { first: 4423, last: 4532 })
  study = study_of(fleet, MadeUpPart.belt.in_catalog(), 30)
  expect study.run() == some(Run { first: 4326, last: 4533 })
  expect study.blamed_lot() is none
}

fn planted_lot(flaw: Flaw) -> Lot? {
  if flaw is :weak_lot(lot) | :tiring_lot(lot) { lot } else { none }
}

fn is_in_planted_batch(unit: Unit, flaw: Flaw) -> Bool {
  match flaw {
    :weak_lot(lot) | :tiring_lot(lot) => unit.lot == lot
    :line_fault(run) | :handful(run) => run.has(unit.serial)
    :hard_crop(_) | :old_age => false
  }
}

test "in no month of 100 fleets is an innocent lot or run named" {
  set_time_limit(2m)
  var innocent = List<(Int, Int, Int)>(), dropped_out = List<Int>()
  for number in 1..=100 {
    MadeUp { fleet, flaws } = make_up(number)
    for part in 0..flaws.size {
      var was_blamed = false
      for month in 0..=last_month {
        study = study_of(fleet, part, month)
        is_blamed = study.blamed_lot() is not none
        is_wrong_lot = is_blamed and study.blamed_lot() != planted_lot(flaws[part])
        is_wrong_run = study.run() is some(run)
          and not study.units.any(
            unit => run.has(unit.serial)
              and unit.has_failed()
              and is_in_planted_batch(unit, flaws[part])
          )
        if is_wrong_lot or is_wrong_run { innocent.push((number, part, month)) }
        if was_blamed and not is_blamed { dropped_out.push(number) }
        was_blamed = is_blamed
      }
    }
  }

  expect innocent == []

  // Each month is judged afresh, so a lot that only just stood out can drop back for a while.
  expect dropped_out == [4, 21, 31, 36, 76, 96]
}

test "when a lot is first named, the list has the machines on which it will fail later" {
  set_time_limit(2m)
  var named_by_year = [0, 0, 0], to_come = 0, in_run = 0, with_whole_lot = 0
  for number in 1..=100 {
    MadeUp { fleet, flaws } = make_up(number)
    for part in 0..flaws.size {
      lot = planted_lot(flaws[part]) else continue
      at_end = fleet.units(part, last_month)
      doomed = at_end.filter(unit => unit.lot == lot and unit.has_failed()).map(unit => unit.serial)
      for month in 0..=last_month {
        study = study_of(fleet, part, month)
        (some(run), some(named)) = (study.run(), study.blamed_lot()) else continue
        expect named == lot
        named_by_year[month / 12] += 1
        to_come += doomed.size - study.units.count(unit => unit.lot == lot and unit.has_failed())
        in_run += at_risk(study.units, run).count(unit => doomed.has(unit.serial))
        with_whole_lot += at_risk(study.units, run, also_lot: named)
          .count(unit => doomed.has(unit.serial))
        break
      }
    }
  }

  expect with_whole_lot == to_come

  // These were measured. They show if a change makes the search later, or its first run narrower.
  expect named_by_year == [0, 106, 92]
  expect (in_run, to_come) == (3729, 4167)
}

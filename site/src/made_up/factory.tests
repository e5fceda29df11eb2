// These try the search on fleets whose truth is known.
import ../rules/finding { investigate }
import ../rules/lots { blame, lots_in }
import ../rules/months { last_month }
import ../rules/study { study_of }

test "a number always gives the same fleet, and another number gives another" {
  expect make_up(5) == make_up(5)
  expect make_up(5).fleet != make_up(6).fleet
}

test "any number gives a whole fleet" {
  expect make_up(each(0, -1, Int.max_value())).fleet.machines.size == 1440
}

test "in 100 fleets, all planted lots but two are named, and nothing innocent is" {
  set_time_limit(2m)
  var undecided = List<Int>()
  for number in 1..=100 {
    MadeUp { fleet, flaws } = make_up(number)
    for i, part in Part.all {
      finding = investigate(fleet.units(part, last_month))
      blamed = finding.run().map(run => blame(lots_in(finding.scored, run), finding.inside))
      match flaws[i] {
        :weak_lot(lot) | :tiring_lot(lot) => {
          if blamed is none or blamed == some(:none_stands_out) {
            undecided.push(number)
          } else {
            expect blamed == some(:lot(lot))
          }
        }
        :line_fault(planted) => {
          expect blamed == some(:none_stands_out)
          expect finding.run() is some(run) and run.has((planted.first + planted.last) / 2)
        }
        // A few ordinary failures nearby can bring a handful up to ten, which does make a batch.
        :handful(planted) => expect finding.run().map(run => run.has(planted.first + 3)) else true
        :hard_crop(_) | :old_age => expect finding.run() is none
      }
    }
  }

  // In fleet 61 the bad lot is only 3.6 standard deviations above its share. In fleet 94 the run's
  // excess is just short of what's needed.
  expect undecided == [61, 94]
}

test "a run that overshoots a fault of the line doesn't put the blame on a lot" {
  MadeUp { fleet, flaws } = make_up(81)
  expect flaws[Int(Part.belt)] == :line_fault(Run { first: 4423, last: 4532 })
  study = study_of(fleet, :belt, 30)
  expect study.run() == some(Run { first: 4326, last: 4533 })
  expect study.blamed_lot() is none
}

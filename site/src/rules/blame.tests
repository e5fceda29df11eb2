import ./baseline { score }
import ./examples { failed, lot_a, lot_b, numbered, working }
import ./exposure { Unit }
import ./tally { tally }

fn group(lot: Lot, failures: Size, sound: Size, hours: Size = 100) -> List<Unit> {
  List.filled_by(failures, _ => failed(hours, lot: lot))
    + List.filled(sound, working(hours, lot: lot))
}

fn blame_among(units: [Unit]) -> Blame {
  scored = score(numbered(units))
  blame(lots_in(scored, Run { first: 0, last: 9999 }), tally(scored))
}

test "a lot is blamed when it fails and the other lot in the run doesn't" {
  expect blame_among(group(lot_a, 0, 60) + group(lot_b, 10, 20)) == :lot(lot_b)
}

test "no lot is blamed on nine failures, even if the run has more" {
  expect blame_among(group(lot_a, 1, 200) + group(lot_b, 9, 0)) == :too_few
}

test "a lot isn't blamed for being the larger one" {
  expect blame_among(group(lot_a, 40, 160) + group(lot_b, 4, 16)) == :none_stands_out
}

test "a lot has to be four standard deviations above its share" {
  // Each lot's fair share of 36 failures is 18, give or take 3.
  expect blame_among(group(lot_a, 30, 20) + group(lot_b, 6, 44)) == :lot(lot_a)
  expect blame_among(group(lot_a, 29, 21) + group(lot_b, 7, 43)) == :none_stands_out
}

test "a lot isn't blamed when it's alone, or when the other lot hasn't worked" {
  expect blame_among(group(lot_a, 20, 10)) == :none_stands_out
  expect blame_among(group(lot_a, 20, 10) + group(lot_b, 0, 90, hours: 0)) == :none_stands_out
}

test "of two lots that stand out, the worse is blamed, whichever came first" {
  sound = group(Lot { code: "HA-02", supplier: "Halden" }, 0, 400)
  (bad, worse) = (group(lot_a, 30, 30), group(lot_b, 25, 0))
  expect blame_among(sound + bad) == :lot(lot_a)
  expect blame_among(sound + bad + worse) == :lot(lot_b)
  expect blame_among(sound + worse + bad) == :lot(lot_b)
}

test "standing out in whole numbers is being four standard deviations above the share" {
  whole_run = Tally { machines: 99, hours: 9999, failures: 60, expected: 20_000_003 }
  for millions in 1..20 {
    for failures in 0..=60 {
      lot = Tally { machines: 60, hours: 999, failures, expected: millions * 1_000_000 }
      expect stands_out(lot, whole_run) == (deviations(lot, whole_run) >= 4.0)
    }
  }
}

// Lot A is on every other machine of the first 41, and 15 of those fail. Lot B is on the machines
// between them, and on 200 later ones that are sound.
fn with_failing_neighbors(failures: Int) -> List<Unit> {
  List.filled_by(41, i => {
    (lot, failing) = if i % 2 == 0 { (lot_a, 15) } else { (lot_b, failures) }
    if i / 2 < failing { failed(100, lot: lot) } else { working(100, lot: lot) }
  }) + group(lot_b, 0, 200)
}

test "a lot isn't blamed for a stretch of the line in which the other lot fails too" {
  expect blame_among(with_failing_neighbors(0)) == :lot(lot_a)
  expect blame_among(with_failing_neighbors(15)) == :none_stands_out

  // About 1.4 failures are expected of the neighbors, so three is over twice that.
  expect blame_among(with_failing_neighbors(2)) == :lot(lot_a)
  expect blame_among(with_failing_neighbors(3)) == :none_stands_out
}

test "a lot that's far worse than its failing neighbors is still blamed" {
  stretch = with_failing_neighbors(3)[..41]
  expect blame_among(stretch + stretch + stretch + group(lot_b, 0, 900)) == :lot(lot_a)
}

test "one unused machine further down the line doesn't get its lot blamed" {
  expect blame_among(with_failing_neighbors(15) + [working(0, lot: lot_a)]) == :none_stands_out
}

type Neighbors = Int where 0 <= it <= 20
data Idle { place: u8, is_lot_a: Bool }

test "unused machines change no blame, wherever they are and whatever their lot" (
  failures: Neighbors,
  added: List<Idle>,
) {
  plain = with_failing_neighbors(failures)
  var padded = copy plain
  for idle in added {
    unused = working(0, lot: if idle.is_lot_a { lot_a } else { lot_b })
    padded.insert(Int(idle.place) % (padded.size + 1), unused)
  }

  expect blame_among(padded) == blame_among(plain)
  expect blame_among(padded.reversed()) == blame_among(plain)
}

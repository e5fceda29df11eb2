import ./examples { bearing, failed, harvester, pump, working }

fn history(machine: Machine, today: Month) -> (Int, Bool) {
  unit = unit_of(machine, bearing, today)
  (unit.hours, unit.has_failed)
}

test "a part gains hours at harvest, and none while its machine stands idle" {
  machine = harvester(1)
  expect history(machine, 5) == (0, false)
  expect history(machine, 6) == (200, false)
  expect history(machine, 17) == (200, false)
  expect history(machine, 18) == (350, false)
}

test "a failure isn't known until the meter reaches it, and then the part's hours stop" {
  machine = harvester(1, failed_at: 260)
  expect history(machine, 17) == (200, false)
  expect history(machine, 18) == (260, true)
  expect machine.claim_month(bearing) == some(18)
  expect machine.claim_month(pump) is none
  expect unit_of(machine, pump, 18).hours == 350
}

test "a failure in a month's last working hour belongs to that month" {
  machine = harvester(1, failed_at: 200)
  expect history(machine, 6) == (200, true)
  expect machine.claim_month(bearing) == some(6)
}

test "hours fill the bands in order, and the last band takes all that's left" {
  expect [0, 1, 2, 3].map(band => working(250).hours_in(one_band(band))) == [100, 100, 50, 0]
  expect working(1500).hours_in(one_band(last_band)) == 400
  expect failed(1500).failed_in(one_band(last_band))
}

test "a failure on the edge of a band is in the band that it finished" {
  expect failed(100).failed_in(one_band(0)) and not failed(100).failed_in(one_band(1))
  expect failed(101).failed_in(one_band(1))
  expect not working(100).failed_in(all_bands)
}

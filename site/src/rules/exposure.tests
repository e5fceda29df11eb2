import ./examples { bearing, claimed, failed, harvester, pump, withdrawn, working }

fn history(machine: Machine, today: Month) -> (Int, Bool) {
  unit = unit_of(machine, bearing, today)
  (unit.hours, unit.has_failed())
}

test "a part gains hours at harvest, and none while its machine stands idle" {
  machine = harvester(1)
  expect history(machine, 5) == (0, false)
  expect history(machine, 6) == (200, false)
  expect history(machine, 17) == (200, false)
  expect history(machine, 18) == (350, false)
}

test "a failure isn't known until the meter reaches it, and then the part's hours stop" {
  machine = harvester(1, claims: [claimed(260, 18)])
  expect history(machine, 17) == (200, false)
  expect history(machine, 18) == (260, true)
  expect machine.claim_month(bearing, 35) == some(18)
  expect machine.claim_month(pump, 35) is none
  expect unit_of(machine, pump, 18).hours == 350
}

test "a failure in a month's last working hour belongs to that month" {
  machine = harvester(1, claims: [claimed(200, 6)])
  expect history(machine, 6) == (200, true)
  expect machine.claim_month(bearing, 35) == some(6)
}

test "a claim waits until a reading reaches it, and lends the part no hours" {
  machine = harvester(1, claims: [claimed(260, 10)])
  expect [9, 10, 17, 18].map(month => unit_of(machine, bearing, month).state)
    == [:working, :waiting, :waiting, :failed]
  expect history(machine, 17) == (200, false) and history(machine, 18) == (260, true)
  expect machine.claim_month(bearing, 17) is none and machine.claim_month(bearing, 18) == some(18)
}

test "a late claim is unknown until its own month, and then goes back to its reading" {
  machine = harvester(1, claims: [claimed(120, 20)])
  expect history(machine, 19) == (350, false) and machine.claim_month(bearing, 19) is none
  expect history(machine, 20) == (120, true) and machine.claim_month(bearing, 20) == some(6)
}

test "a later claim is a repeat, even if the first is waiting and the meter has passed this one" {
  machine = harvester(1, claims: [claimed(900, 7), claimed(50, 8), claimed(60, 12)])
  expect [7, 8, 12].map(month => unit_of(machine, bearing, month).repeats) == [0, 1, 2]
  expect history(machine, 35) == (350, false) and unit_of(machine, bearing, 35).state == :waiting
}

test "a claim counts until the month of its withdrawal, and its part then goes on working" {
  machine = harvester(1, claims: [withdrawn(claimed(120, 7), 20)])
  expect history(machine, 19) == (120, true) and machine.claim_month(bearing, 19) == some(6)
  expect history(machine, 20) == (350, false) and machine.claim_month(bearing, 20) is none
  expect [6, 19, 20].map(month => unit_of(machine, bearing, month).withdrawn) == [0, 0, 1]
}

test "once a claim is withdrawn, it's neither waiting nor a repeat, and the next one is used" {
  claims = [withdrawn(claimed(900, 7), 10), claimed(90, 8), withdrawn(claimed(50, 9), 11)]
  machine = harvester(1, claims: claims)
  units = [9, 10, 11].map(month => unit_of(machine, bearing, month))
  expect units.map(it => (it.state, it.repeats, it.withdrawn))
    == [(:waiting, 2, 0), (:failed, 1, 1), (:failed, 0, 2)]
  expect history(machine, 9) == (200, false) and history(machine, 10) == (90, true)
}

test "hours fill the bands in order, and the last band takes all that's left" {
  expect [0, 1, 2, 3].map(band => working(250).hours_in(one_chart_band(band))) == [100, 100, 50, 0]
  expect working(1500).hours_in(one_chart_band(last_chart_band)) == 400
  expect failed(1500).failed_in(one_chart_band(last_chart_band))
}

test "a failure on the edge of a band is in the band that it finished" {
  expect failed(100).failed_in(one_chart_band(0)) and not failed(100).failed_in(one_chart_band(1))
  expect failed(101).failed_in(one_chart_band(1))
  expect not working(100).failed_in(all_chart_bands)
}

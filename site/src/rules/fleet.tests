import ./examples { bearing, claimed, fleet_of, harvester }

test "serial numbers may have gaps and needn't follow build dates, but can't repeat or go back" {
  expect fleet_of([harvester(7), harvester(8)]) is not none
  expect fleet_of([harvester(7), harvester(9)]) is not none
  expect fleet_of([harvester(7), harvester(7)]) is none
  expect fleet_of([harvester(7, built_month: 2), harvester(8, built_month: 1)]) is not none
  expect fleet_of([harvester(8), harvester(7)]) is none
}

test "a machine isn't counted until it has been built" {
  fleet = fleet_of([harvester(7, built_month: 1), harvester(8, built_month: 2)])
    else panic("they're in order")
  expect [0, 1, 2].map(month => fleet.units(bearing, month).size) == [0, 1, 2]
  expect fleet.find(8)?.built_month == some(2)
  expect fleet.find(9) is none
}

test "a fleet refuses a machine that has hours on its meter before it was built" {
  // These machines first work in month 6.
  expect fleet_of([harvester(1, claims: [claimed(50, 30)], built_month: 30)]) is none
  expect fleet_of([harvester(1), harvester(2, built_month: 7)]) is none
  expect fleet_of([harvester(1), harvester(2, built_month: 6)]) is not none
}

test "a machine that's built late is left out from between those that have been built" {
  fleet = fleet_of([harvester(2), harvester(40, built_month: 3), harvester(600)])
    else panic("they're in order")
  expect fleet.units(bearing, 2).map(unit => unit.serial) == [2, 600]
  expect fleet.units(bearing, 3).map(unit => unit.serial) == [2, 40, 600]
  expect [1, 2, 3, 600, 601].map(serial => fleet.find(serial)?.label)
    == [none, "H2", none, "H600", none]
}

test "a fleet refuses a claim that's dated before its machine was built" {
  expect fleet_of([harvester(1, claims: [claimed(50, 2)], built_month: 3)]) is none
  expect fleet_of([harvester(1, claims: [claimed(50, 3)], built_month: 3)]) is not none
}

test "a machine has no reading from when it's built until it's first read" {
  fleet = fleet_of([
    harvester(1, built_month: 2),
    Machine { ..harvester(2), first_reading_month: none },
  ]) else panic("they're in order")
  expect [1, 2, 5, 6].map(month => fleet.unread_count(month)) == [1, 2, 2, 1]
}

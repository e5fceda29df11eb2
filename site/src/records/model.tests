// Compares opened records with a plain working of the rules, which goes by the files' own rows and
// compares their dates as text.
import random
import ../rules/at_risk { at_risk }
import ../rules/explore { Filter, by_calendar_month }
import ../rules/fleet { Fleet }
import ../rules/history { history_of }
import ../rules/study { study_of }
import ./reader { Texts, read_fleet }

data Built { serial: Int, date: Text, crop: Text }
data Read { serial: Int, date: Text, hours: Int }
data Claimed { serial: Int, date: Text, part: Text, hours: Int, withdrawn: Text? }
data World { builds: List<Built>, readings: List<Read>, claims: List<Claimed> }

const months: List<Text> = ["2023-11", "2023-12", "2024-01", "2024-02", "2024-03", "2024-04"]

// There are three days in a month, so that dates often tie.
fn date_of(day: Int) -> Text { "{months[day / 3]}-{["01", "15", "29"][day % 3]}" }

fn lot_of(serial: Int) -> Str {
  if serial % 2 == 0 and 120 <= serial < 390 { "Acme,7B" } else { "Bolt,A1" }
}

// Machines are built in any order and read now and then, and Acme's augers are often claimed. One
// claim in four is withdrawn, on its own day or any later one.
fn draw_world(seed: Int) -> World {
  var rng = random.new(seed), world = World { builds: [], readings: [], claims: [] }
  for i in 0..200 {
    (serial, built) = (i * 3, if i == 0 { 0 } else { min(rng.below(18), rng.below(9)) })
    world.builds.push(Built { serial, date: date_of(built), crop: ["Oats", "Rye"][rng.below(2)] })
    var meter = 0
    for day in built..18 {
      while rng.chance(0.25) {
        meter += 50 * rng.below(4)
        world.readings.push(Read { serial, date: date_of(day), hours: meter })
      }

      for part in ["Auger", "Belt"] {
        while rng.chance(
          if part == "Auger" and lot_of(serial) == "Acme,7B" { 0.2 } else { 0.005 }
        ) {
          world.claims.push(Claimed {
            serial,
            date: date_of(day),
            part,
            hours: 50 + 50 * rng.below(4),
            withdrawn: if rng.chance(0.25) { date_of(day + rng.below(18 - day)) } else { none },
          })
        }
      }
    }
  }

  rng.shuffle(edit world.builds)
  rng.shuffle(edit world.readings)
  rng.shuffle(edit world.claims)
  world
}

fn opened(world: World) -> Fleet {
  builds = world.builds.flat_map(
    it => ["Auger", "Belt"].map(
      part => "K{it.serial},{it.date},{it.crop},{part},{lot_of(it.serial)}"
    )
  )
  readings = world.readings.map(it => "K{it.serial},{it.date},{it.hours}")
  claims =
    world.claims.map(it => "K{it.serial},{it.date},{it.part},{it.hours},{it.withdrawn else ""}")
  read_fleet(Texts {
    builds: "serial,built,crop,part,supplier,lot\n{builds.join("\n")}",
    readings: "serial,date,hours\n{readings.join("\n")}",
    claims: "serial,date,part,hours,withdrawn\n{claims.join("\n")}",
  })
}

fn World.up_to(self, month: Int) -> World {
  end = "{months[month]}-31"
  World {
    builds: @builds.filter(it => it.date <= end),
    readings: @readings.filter(it => it.date <= end),
    claims: @claims.filter(it => it.date <= end).map(it => Claimed {
      ..it,
      withdrawn: if it.withdrawn is some(date) and date <= end { date } else { none },
    }),
  }
}

fn World.without_withdrawn(self) -> World {
  World { ..self, claims: @claims.filter(it => it.withdrawn is none) }
}

fn World.without_readings_at_claims(self) -> World {
  World {
    ..self,
    readings: @readings.filter(
      reading => @claims.all(it => it.serial != reading.serial or it.date != reading.date)
    ),
  }
}

data Standing { serial: Int, hours: Int, counted_in: Text?, is_waiting: Bool, repeats: Int }

fn standing(known: World, serial: Int, part: Str) -> Standing {
  readings = known.readings.filter(it => it.serial == serial)
  claims = known.claims.filter(it => it.serial == serial and it.part == part)
  meter = readings.map(it => it.hours).max() else 0
  working = Standing { serial, hours: meter, counted_in: none, is_waiting: false, repeats: 0 }
  first = claims.min_by(it => (it.date[..], it.hours)) else return working
  repeats = claims.size - 1
  reaching = readings.filter(it => it.hours >= first.hours).min_by(it => it.date[..])
    else return Standing { ..working, is_waiting: true, repeats }
  Standing { ..working, hours: first.hours, counted_in: reaching.date.first_bytes(7), repeats }
}

test "in every month, each machine and claim stands where the rows say" (seed: u16) {
  set_time_limit(2m)
  world = draw_world(seed)
  fleet = opened(world)
  for month in 0..=fleet.calendar.last_month {
    withdrawn = world.up_to(month).claims.filter(it => it.withdrawn is not none)
    known = world.up_to(month).without_readings_at_claims().without_withdrawn()
    serials = known.builds.map(it => it.serial).sorted()
    expect fleet.unread_count(month)
      == serials.count(serial => known.readings.all(it => it.serial != serial))
    for part, name in ["Auger", "Belt"] {
      study = study_of(fleet, part, month)
      model = serials.map(serial => standing(known, serial, name))
      expect study.units.map(
        it => (it.serial, Int(it.hours), it.has_failed(), it.state == :waiting, Int(it.repeats))
      )
        == model.map(
          it => (it.serial, it.hours, it.counted_in is not none, it.is_waiting, it.repeats)
        )
      expect study.finding.failures() + study.waiting() + study.repeats()
        == known.claims.count(it => it.part == name)
      expect study.units.map(it => Int(it.withdrawn))
        == serials.map(serial => withdrawn.count(it => it.serial == serial and it.part == name))
      expect study.withdrawn() == withdrawn.count(it => it.part == name)
      expect by_calendar_month(fleet, part, month, study.run(), Filter {}).map(bar => bar.claims())
        == months[..=month].map(each_month => model.count(it => it.counted_in == some(each_month)))

      run = study.run() else continue
      unclaimed =
        serials.filter(serial => known.claims.all(it => (it.serial, it.part) != (serial, name)))
      expect at_risk(study.units, run).map(it => it.serial) == unclaimed.filter(it => run.has(it))
    }
  }
}

test "leaving out the later rows and withdrawals changes no month's verdict" (seed: u16) {
  set_time_limit(2m)
  world = draw_world(seed)
  fleet = opened(world)
  for month in 0..fleet.calendar.last_month {
    earlier = opened(world.up_to(month))
    today = earlier.calendar.last_month
    (then, now) = (study_of(earlier, 0, today), study_of(fleet, 0, today))

    // A crop's place in the catalog depends on the order of the rows, so the units may differ.
    expect (then.finding.inside, then.finding.outside) == (now.finding.inside, now.finding.outside)
    expect then.finding.verdict == now.finding.verdict and then.batch == now.batch
    expect (then.waiting(), then.repeats()) == (now.waiting(), now.repeats())
    expect then.withdrawn() == now.withdrawn()
    expect history_of(earlier, 0).dropped_lot(today) == history_of(fleet, 0).dropped_lot(today)
  }
}

test "a reading that's dated with its machine's claim changes nothing in the fleet" (seed: u16) {
  set_time_limit(2m)
  world = draw_world(seed)
  expect opened(world) == opened(world.without_readings_at_claims())
}

test "the drawn records have readings on the dates of standing and withdrawn claims of each part" {
  worlds = List.filled_by(10, draw_world)
  (part, is_withdrawn) = (each("Auger", "Belt"), each(false, true))
  expect worlds.any(
    world => world.claims.any(
      it => it.part == part
        and (it.withdrawn is not none) == is_withdrawn
        and world.readings.any(reading => (reading.serial, reading.date) == (it.serial, it.date))
    )
  )
}

test "the drawn records have named lots, waiting claims, repeats and withdrawals" {
  study = study_of(opened(draw_world(each(0..3))), 0, 5)
  expect study.blamed_lot()?.code == some("7B") and study.waiting() > 0 and study.repeats() > 0
  expect study.withdrawn() > 0
}

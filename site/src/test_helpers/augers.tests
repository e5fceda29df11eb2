// Machines that each have one part, an auger. A test varies them as it needs, and then writes them
// out with `files_of`.
import ../records/reader { Texts }
import ../rules/catalog { Lot }

pub const bolt_a1 = Lot { code: "A1", supplier: "Bolt" }
pub const acme_7b = Lot { code: "7B", supplier: "Acme" }
pub const crux_9c = Lot { code: "9C", supplier: "Crux" }

// A reading or a claim.
pub data Dated { date: Text, hours: Int }

pub data Auger {
  number: Int,
  serial: Text,
  built: Text = "2021-03-15",
  lot: Lot = bolt_a1,
  readings: List<Dated> = [Dated { date: "2022-08-31", hours: 200 }],
  claims: List<Dated> = [],
}

pub fn claim_if(is_claimed: Bool, date: Str = "2022-07-20", hours: Int = 150) -> List<Dated> {
  if is_claimed { [Dated { date, hours }] } else { [] }
}

pub fn read_each_august(in_2021: Int, in_2022: Int) -> List<Dated> {
  [Dated { date: "2021-08-31", hours: in_2021 }, Dated { date: "2022-08-31", hours: in_2022 }]
}

// Sound machines from K0001 up, which are all alike.
pub fn alike(count: Int) -> List<Auger> {
  List.filled_by(count, i => Auger { number: i + 1, serial: "K{(i + 1).zero_pad(4)}" })
}

// The 100 machines that most tests start from, from K002 to K200. Every other one from K040 to K140
// has lot 7B, and those up to K120 fail at 150 hours. K200 is never read, and nor are the `unread`.
// The `unused` are read at zero.
pub fn augers(unread: [Text] = [], unused: [Text] = []) -> List<Auger> {
  List.filled_by(100, i => {
    number = 2 * (i + 1)
    serial = "K{number.zero_pad(3)}"
    has_7b = number % 4 == 0 and 40 <= number <= 140
    Auger {
      number,
      serial,
      lot: if has_7b { acme_7b } else { bolt_a1 },
      readings: if number == 200 or unread.has(serial) {
        []
      } else if unused.has(serial) {
        read_each_august(0, 0)
      } else {
        read_each_august(100, 200)
      },
      claims: claim_if(has_7b and number <= 120),
    }
  })
}

// Of 1,000 machines, 60 have lot 7B and 20 among them have 9C. Most of each lot fails.
pub fn two_bad_lots(claim_7b_on: Str = "2022-07-20") -> List<Auger> {
  alike(1000).map(it => if it.number % 5 == 0 and 405 <= it.number <= 700 {
    Auger { ..it, lot: acme_7b, claims: claim_if(it.number % 15 != 0, date: claim_7b_on) }
  } else if it.number % 20 == 1 and 401 <= it.number <= 781 {
    Auger { ..it, lot: crux_9c, claims: claim_if(it.number <= 681) }
  } else {
    it
  })
}

// Given `withdrawals`, the claims have that column, and those dates fill it from the top. The other
// lists are rows to put at the ends of the files, just as they're written.
pub fn files_of(
  machines: [Auger],
  withdrawals: List<Text>? = none,
  more_builds: [Text] = [],
  more_readings: [Text] = [],
  more_claims: [Text] = [],
) -> Texts {
  var builds = "serial,built,crop,part,supplier,lot\n"
  var readings = "serial,date,hours\n", claims = "serial,date,part,hours\n"
  for machine in machines {
    Auger { serial, built, lot, .. } = machine
    builds.add("{serial},{built},Barley,Auger,{lot.supplier},{lot.code}\n")
    for it in machine.readings { readings.add("{serial},{it.date},{it.hours}\n") }
    for it in machine.claims { claims.add("{serial},{it.date},Auger,{it.hours}\n") }
  }

  if withdrawals is some(dates) { claims = with_column(claims, "withdrawn", values: dates) }
  Texts {
    builds: builds + more_builds.join("\n"),
    readings: readings + more_readings.join("\n"),
    claims: claims + more_claims.join("\n"),
  }
}

// Adds a last column to a file. It's empty in the rows that `values` doesn't reach.
pub fn with_column(file: Str, name: Str, values: [Text] = []) -> Text {
  lines = file.lines()
  var wider = "{lines[0]},{name}\n"
  for i, line in lines[1..] { wider.add("{line},{values.get(i) else ""}\n") }
  wider
}

// Returns the machines with `change` made to just one of them.
pub fn changing(machines: [Auger], serial: Str, change: fn(Auger) -> Auger) -> List<Auger> {
  machines.map(it => if it.serial == serial { change(it) } else { it })
}

// Returns the machines with another lot in the place of 7B.
pub fn with_7b_as(machines: [Auger], lot: Lot) -> List<Auger> {
  machines.map(it => if it.lot == acme_7b { Auger { ..it, lot } } else { it })
}

// Returns the machines with each meter also read on the date of each claim, at the claim's hours.
pub fn read_at_each_claim(machines: [Auger]) -> List<Auger> {
  machines.map(it => Auger { ..it, readings: it.readings + it.claims })
}

// Dates that withdraw this many claims, in the month in which they're usually made.
pub fn in_july(count: Int) -> List<Text> { List.filled(count, "2022-07-28") }

// The records that the tests of opened files start from.
import ../records/reader { Texts }

// 100 machines from K002 to K200, all built on one day. Every other one from K040 to K140 has lot
// 7B, and those up to K120 fail at 150 hours. K200 is never read.
pub fn augers(more_readings: [Text] = [], more_claims: [Text] = []) -> Texts {
  var builds = "serial,built,crop,part,supplier,lot\n"
  var readings = "serial,date,hours\n", claims = "serial,date,part,hours\n"
  for number in 2..=200 by 2 {
    serial = "K{number.zero_pad(3)}"
    has_7b = number % 4 == 0 and 40 <= number <= 140
    builds.add("{serial},2021-03-15,Barley,Auger,{if has_7b { "Acme,7B" } else { "Bolt,A1" }}\n")
    if number < 200 {
      readings.add("{serial},2021-08-31,100\n{serial},2022-08-31,200\n")
    }

    if has_7b and number <= 120 { claims.add("{serial},2022-07-20,Auger,150\n") }
  }

  Texts {
    builds,
    readings: readings + more_readings.join("\n"),
    claims: claims + more_claims.join("\n"),
  }
}

// The augers, with a column for withdrawals. `withdrawn` fills it for K040, K044 and so on.
pub fn withdrawn_augers(withdrawn: [Text], more_claims: [Text] = []) -> Texts {
  var claims = "serial,date,part,hours,withdrawn\n"
  for i, line in augers().claims.lines()[1..] { claims.add("{line},{withdrawn.get(i) else ""}\n") }

  Texts { ..augers(), claims: claims + more_claims.join("\n") }
}

// Machines from K0001 up, built and claimed for as the augers are. Each function is given a
// machine's number, and a reading is written like "2022-08-31,200".
pub fn many_augers(
  count: Int,
  lot_of: fn(Int) -> Text,
  readings_of: fn(Int) -> List<Text>,
  has_claim: fn(Int) -> Bool,
) -> Texts {
  var builds = "serial,built,crop,part,supplier,lot\n"
  var readings = "serial,date,hours\n", claims = "serial,date,part,hours\n"
  for number in 1..=count {
    serial = "K{number.zero_pad(4)}"
    builds.add("{serial},2021-03-15,Barley,Auger,{lot_of(number)}\n")
    for reading in readings_of(number) { readings.add("{serial},{reading}\n") }
    if has_claim(number) { claims.add("{serial},2022-07-20,Auger,150\n") }
  }

  Texts { builds, readings, claims }
}

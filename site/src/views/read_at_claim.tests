// What the page shows when meters are also read on the dates of claims.
import test_tabs { css, open_tab }
import ../records/reader { Texts }
import ../test_helpers/augers { augers, many_augers, withdrawn_augers }
import ../test_helpers/opening { tab_with }

with test_tabs

test "meters that are read at each claim don't make a bad run" {
  // One auger in ten fails throughout, and the last 300 haven't had this year's reading.
  tab = tab_with(
    many_augers(
      1000,
      _ => "Bolt,A1",
      number => {
        var readings: List<Text> = ["2021-08-31,100"]
        if number % 10 == 0 { readings.push("2022-07-20,150") }
        if number <= 700 { readings.push("2022-08-31,200") }
        readings
      },
      number => number % 10 == 0,
    )
  )

  // Every stretch from one failure to another ties, and rounding favors the longest.
  expect tab.texts(css(".verdict h2, .not-counted"))
    == ["Too little excess to name a batch", "Not counted: 30 claims waiting for a reading."]
  expect tab.has_text(css(".reason"), "70 failures, where hours and crops would explain 69.1.")
  expect tab.texts(css(".ledger .total dd"))[..3] == ["70", "1,000 machines", "166,500 h"]
  expect tab.count(css(".watch-list")) == 0
}

fn read_at_each_claim() -> List<Text> {
  augers().claims.lines()[1..].map(line => line.replace("Auger,", ""))
}

test "a claim waits for a reading of another date, and a bad lot is then named" {
  tab = tab_with(augers(more_readings: read_at_each_claim()))
  expect tab.texts(css(".verdict h2, .reason")) == [
    "Acme’s lot 7B is the bad batch",
    "Machines K040 to K120 have had 21 failures, where hours and crops would explain 7.2. Lot 7B accounts for 21 of them.",
  ]
  tab.type("Records up to", "16")
  expect tab.texts(css(".verdict h2, .not-counted"))
    == ["No failures counted yet", "Not counted: 21 claims waiting for a reading."]
}

test "a reading on a withdrawn claim's date is no reading, and the next day's is one" {
  (date, hours, unread) =
    each(("2022-07-20", "18,750 h", "1 machine has"), ("2022-07-21", "18,910 h", "0 machines have"))
  tab = tab_with(Texts {
    ..withdrawn_augers([], more_claims: ["K200,2022-07-20,Auger,150,2022-07-28"]),
    readings: augers(more_readings: read_at_each_claim() + ["K200,{date},160"]).readings,
  })

  expect tab.texts(css(".ledger .total dd"))[2] == hours
  expect tab.texts(css(".unread")) == ["{unread} no reading by the end of August 2022."]
}

test "the form and the method both say that such a reading doesn't count" {
  tab = open_tab("/")
  (button, note) = each(("Open records", ".picker"), ("How it works", ".method"))
  tab.click(button)
  expect tab.has_text(css(note), "A reading that has the date of any claim on its machine")
  expect tab.has_text(css(note), "counts as no reading")
  expect tab.has_text(css(note), "the claim waits for another reading")
}

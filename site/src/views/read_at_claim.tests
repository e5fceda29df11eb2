// What the page shows when meters are also read on the dates of claims.
import test_tabs { css, open_tab }
import ../test_helpers/augers {
  Auger, alike, augers, claim_if, files_of, read_at_each_claim, read_each_august,
}
import ../test_helpers/opening { tab_with }
import ../test_helpers/read_back { expect_7b_named }

with test_tabs

test "meters that are read at each claim don't make a bad run" {
  // One auger in ten fails throughout, and the last 300 haven't had this year's reading.
  machines = alike(1000).map(it => Auger {
    ..it,
    readings: read_each_august(100, 200)[..if it.number <= 700 { 2 } else { 1 }],
    claims: claim_if(it.number % 10 == 0),
  })

  tab = tab_with(files_of(read_at_each_claim(machines)))

  // Every stretch from one failure to another ties, and rounding favors the longest.
  expect tab.texts(css(".verdict h2, .not-counted"))
    == ["Too little excess to name a batch", "Not counted: 30 claims waiting for a reading."]
  expect tab.has_text(css(".reason"), "70 failures, where hours and crops would explain 69.1.")
  expect tab.texts(css(".ledger .total dd"))[..3] == ["70", "1,000 machines", "166,500 h"]
  expect tab.count(css(".watch-list")) == 0
}

test "a claim waits for a reading of another date, and a bad lot is then named" {
  tab = tab_with(files_of(read_at_each_claim(augers())))
  expect_7b_named(tab)
  tab.type("Records up to", "16")
  expect tab.texts(css(".verdict h2, .not-counted"))
    == ["No failures counted yet", "Not counted: 21 claims waiting for a reading."]
}

test "a reading on a withdrawn claim's date is no reading, and the next day's is one" {
  (date, hours, unread) =
    each(("2022-07-20", "18,750 h", "1 machine has"), ("2022-07-21", "18,910 h", "0 machines have"))
  tab = tab_with(
    files_of(
      read_at_each_claim(augers()),
      withdrawals: [],
      more_readings: ["K200,{date},160"],
      more_claims: ["K200,2022-07-20,Auger,150,2022-07-28"],
    )
  )
  expect tab.texts(css(".ledger .total dd"))[2] == hours
  expect tab.texts(css(".unread")) == ["{unread} no reading by the end of August 2022."]
}

test "the form and the method both say that such a reading doesn't count" {
  tab = open_tab("/")
  (button, note) = each(("Open records", ".picker"), ("How it works", ".method"))
  tab.click(button)
  expect tab.has_text(css(note), "A reading that has the date of any claim on its machine")
  expect tab.has_text(css(note), "counts as no reading")
  expect tab.has_text(css(note), "the claim waits for another reading")
}

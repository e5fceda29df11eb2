import test_tabs { css, open_tab }
import ../test_helpers/by_hand

with test_tabs

test "the answers set what was planted beside what was found" {
  tab = open_tab("/")
  tab.click("What was planted?")
  expect tab.texts(css(".planted"))[1] == "Feeder chain. Lot TE-03 is weak from its first hour."
  expect tab.texts(css(".planted"))[3]
    == "Drive belt. There’s no bad batch, but it wears out with age."
  expect tab.texts(css(".found"))[1] == "Named H4389 to H4607, and lot TE-03."
  expect tab.texts(css(".found"))[3] == "Named nothing."
  tab.click("Close")
  tab.click("How it works")
  expect tab.count(css(".method li")) == 6 and tab.count(css(".planted")) == 0
}

test "the method warns that a named lot may be innocent" {
  tab = open_tab("/")
  tab.click("How it works")
  expect tab.has_text(css(".method"), "An innocent lot is named in about 1 fleet in 800.")
  expect tab.has_text(css(".method"), "record outside the run before going to its supplier.")
}

test "the method warns that a part with no run isn't cleared" {
  tab = open_tab("/")
  tab.click("How it works")
  expect tab.has_text(
    css(".method"),
    "doesn’t clear the part: a small batch, or a lot spread through the fleet, can hide",
  )
}

test "the method says that a lot is judged by its share, and that several may pass" {
  tab = open_tab("/")
  tab.click("How it works")
  expect tab.has_text(css(".method"), "far more than its share of the failures there.")
  expect tab.has_text(css(".method"), "the others are said to stand out too.")
}

test "another fleet has its own records, and its link brings it back" {
  tab = open_tab("/")
  tab.click("Try another fleet")
  number = tab.address().cut('=').1?.to_int() else panic("the address has the fleet's number")
  expect number != 1 and tab.texts(css(".about h2")) == ["Made-up fleet {number}"]
  hours = "{by_hand.hours(by_hand.rows(:chain, fleet: number)).with_commas()} h"
  expect tab.texts(css(".ledger .total dd"))[2] == hours
  expect open_tab(tab.address()).texts(css(".ledger .total dd"))[2] == hours
}

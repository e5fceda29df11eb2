// How figures are written, wherever they appear.
import unicode
import ../rules/baseline { in_failures }
import ../rules/catalog { Crop, Part }
import ../rules/exposure { Unit }
import ../rules/fleet { Fleet, Run }
import ../rules/months { Month }
import ../rules/tally { rate, rate_hours }

pub const rate_unit: Text = "per {rate_hours.with_commas()} h"

pub const reading_at_claim_text = "A reading that has the date of any claim on its machine, for any part and even a withdrawn one, counts as no reading. It’s still checked like any other, and the claim waits for another reading."

pub fn hours_text(hours: Int) -> Text { "{hours.with_commas()} h" }

// What's said in place of zero hours. A machine that has no reading may well have worked.
pub table NoHours | label: Str {
  unused          | "Not used yet"
  unread          | "No reading yet"
}

// Returns none if the part has hours to show.
pub fn why_no_hours(fleet: Fleet, unit: Unit, today: Month) -> NoHours? {
  if unit.hours > 0 { return none }
  if fleet.has_been_read(unit.serial, today) { NoHours.unused } else { NoHours.unread }
}

pub fn rate_text(failures: Int, hours: Int) -> Text {
  per_hours = rate(failures, hours) else return "no hours worked"
  "{per_hours.to_fixed(1)} {rate_unit}"
}

pub fn expected_text(millionths: Int) -> Text { in_failures(millionths).to_fixed(1) }

// Writes two figures that are being compared, with as many places as it takes to see the greater.
pub fn told_apart(a: F64, b: F64) -> (Text, Text) {
  var places = 1
  while a != b and places < 15 and a.to_fixed(places) == b.to_fixed(places) { places += 1 }
  (a.to_fixed(places), b.to_fixed(places))
}

pub fn run_text(fleet: Fleet, run: Run) -> Text {
  "{fleet.label_of(run.first)} to {fleet.label_of(run.last)}"
}

pub fn part_noun(fleet: Fleet, part: Part) -> Text { in_sentence(fleet.catalog.parts[part]) }

pub fn crop_noun(fleet: Fleet, crop: Crop) -> Text { in_sentence(fleet.catalog.crops[crop]) }

pub fn in_file_name(name: Str) -> Text {
  var spaced = ""
  for letter in unicode.lower(name).chars {
    spaced.push_char(if unicode.is_word_char(letter) { letter } else { ' ' })
  }

  spaced.words().list().join("-")
}

// A name keeps its capitals if it has more than one.
fn in_sentence(name: Str) -> Text {
  var capitals = 0
  for letter in name.chars { capitals += Int(unicode.is_upper(letter)) }
  if capitals > 1 { name } else { unicode.lower(name) }
}

expect in_sentence("Écran wiper") == "écran wiper" and in_sentence("PTO shaft") == "PTO shaft"
expect in_file_name("Rotor bearing") == "rotor-bearing" and in_file_name("Öl / 2\" (B)") == "öl-2-b"
expect rate_text(3, 200_000) == "1.5 per 100,000 h"
expect rate_text(0, 0) == "no hours worked"
expect told_apart(40.49, 22.24) == ("40.5", "22.2")
expect told_apart(9.9996, 10.0) == ("9.9996", "10.0000")
expect told_apart(10.0, 10.0) == ("10.0", "10.0")

// Opens the three files as a fleet: it reads their rows, checks them, and puts them together.
import ../rules/fleet { Fleet }
import ./assembly { assemble }
import ./builds { gather }
import ./cross_checks { cross_check }
import ./problems { Refusal }
import ./rows { read_builds, read_claims, read_readings }

pub data Texts { builds: Text, readings: Text, claims: Text }

pub fn read_fleet(texts: Texts) -> Fleet fails Refusal {
  builds = gather(read_builds(texts.builds))
  assemble(cross_check(builds, read_readings(texts.readings), read_claims(texts.claims)))
}

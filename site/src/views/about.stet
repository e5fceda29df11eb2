// Says which fleet this is, offers others, gives away what was planted, and explains the method.
import browser
import icons { Icon }
import ../made_up/factory { MadeUp }
import ../made_up/flaws { Flaw, tiring_hours }
import ../made_up/samples { sample_files }
import ../records/reader { Texts }
import ../rules/baseline { age_band_width }
import ../rules/finding { min_failures }
import ../rules/fleet { Fleet }
import ../rules/months { Month }
import ../rules/study { Study }
import ./note { Note }
import ./words { reading_at_claim_text, run_text }

pub view AboutMadeUp(
  number: Int,
  made_up: MadeUp,
  studies: [Study],
  today: Month,
  on.another,
  on.ask,
) {
  var shows_answers = false

  fn download_samples() {
    Texts { builds, readings, claims } = sample_files(made_up.fleet)
    Files.download(File([builds], "fleet-{number}-builds.csv"))
    Files.download(File([readings], "fleet-{number}-readings.csv"))
    Files.download(File([claims], "fleet-{number}-claims.csv"))
  }

  <section class="about">
    <h2>"Made-up fleet {number}"</h2>
    <AnotherFleet on.another={on.another()}/>
    <button class="ghost" on.click={@shows_answers = true}>
      <Icon name={icons.eye}/>"What was planted?"
    </button>
    <button class="ghost" on.click={download_samples()}>
      <Icon name={icons.download}/>"Sample files"
    </button>
    <OpenAndExplain is_own={false} on.ask={on.ask()}/>
  </section>
  if @shows_answers {
    <Note title="What was planted" on.close={@shows_answers = false}>
      <Answers fleet={made_up.fleet} flaws={made_up.flaws} studies={studies} today={today}/>
    </Note>
  }
}

pub view AboutOwn(fleet: Fleet, today: Month, on.another, on.ask) {
  <section class="about">
    <h2>"Your records"</h2>
    <p class="unread">
      "{fleet.unread_count(today).with_noun("machine has", "machines have")} no reading by the end of {fleet.calendar.name(today)}."
    </p>
    <AnotherFleet on.another={on.another()}/>
    <OpenAndExplain is_own={true} on.ask={on.ask()}/>
  </section>
}

view AnotherFleet(on.another) {
  <button id="another-fleet" class="ghost" on.click={on.another()}>
    <Icon name={icons.dices}/>"Try another fleet"
  </button>
}

view OpenAndExplain(is_own: Bool, on.ask) {
  var shows_method = false

  <button id="open-records" class="ghost" on.click={on.ask()}>
    <Icon name={icons.folder_open}/>"Open records"
  </button>
  <button class="ghost" on.click={@shows_method = true}>
    <Icon name={icons.book_open}/>"How it works"
  </button>
  if @shows_method {
    <Note title="How it works" on.close={@shows_method = false}><Method is_own={is_own}/></Note>
  }
}

view Answers(fleet: Fleet, flaws: [Flaw], studies: [Study], today: Month) {
  <p class="muted">
    "Each part hides one flaw, which the search never sees. Under it is what the search had found by the end of {fleet.calendar.name(today)}."
  </p>
  <ul class="list answers">
    for i, study in studies {
      <li>
        <div>
          <span class="planted">
            <b>"{fleet.catalog.parts[study.part]}. "</b>{planted(fleet, flaws[i])}
          </span>
          <small class="found">{found(fleet, study)}</small>
        </div>
      </li>
    }
  </ul>
}

fn planted(fleet: Fleet, flaw: Flaw) -> Text {
  match flaw {
    :weak_lot(lot) => "Lot {lot.code} is weak from its first hour."
    :tiring_lot(lot) => "Lot {lot.code} begins to fail after {tiring_hours} hours."
    :line_fault(run) => "It was badly fitted on {run_text(fleet, run)}, whatever the lot."
    :handful(run) =>
      "It was damaged on {run_text(fleet, run)}, which is only a handful of machines."
    :hard_crop(crop) => "There’s no bad batch, but {crop.name} is hard on it."
    :old_age => "There’s no bad batch, but it wears out with age."
  }
}

fn found(fleet: Fleet, study: Study) -> Text {
  run = study.run() else return "Named nothing."
  lot = study.blamed_lot() else return "Named {run_text(fleet, run)}, and no lot."
  "Named {run_text(fleet, run)}, and lot {lot.code}."
}

view Method(is_own: Bool) {
  <ol class="method">
    <li>
      <b>"Count hours, not months. "</b>
      "A part counts for the hours that it has worked, until it fails. A machine in a dealer’s yard counts for nothing. Each claim is the failure of one factory-fitted part. {reading_at_claim_text}"
    </li>
    <li>
      <b>"Work out what to expect. "</b>
      "Each hour is judged by the whole fleet’s failure rate in the same crop and the same {age_band_width}-hour band, however late, so old machines and hard crops aren’t mistaken for a batch."
    </li>
    <li>
      <b>"Find the run. "</b>
      "Of all consecutive serial numbers, the search takes those whose failures most exceed what’s expected."
    </li>
    <li>
      <b>"Ask whether it’s real. "</b>
      "A run is named only on {min_failures} failures or more, and only if its excess passes the square root of five times all the part’s failures. Chance does that about once in 500 tries or less. Too little excess doesn’t clear the part: a small batch, or a lot spread through the fleet, can hide among its failures."
    </li>
    <li>
      <b>"Compare the lots. "</b>
      "A lot is named only on {min_failures} failures of its own in the run, and only if it has far more than its share of the failures there. If the machines built beside it are failing too, it needs far more than its share among those as well. If several lots pass, the one that most clearly exceeds its share is named, and the others are said to stand out too."
    </li>
    <li>
      <b>"Check before you blame. "</b>
      "An innocent lot is named in about 1 fleet in 800. Read the lot’s record outside the run before going to its supplier."
      if is_own {
        " That 1 in 800 is for made-up fleets, and real records may do worse."
      }
    </li>
  </ol>
}

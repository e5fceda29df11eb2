// The page's conclusion about the selected part, and the figures that it rests on.
import icons { Icon }
import ../rules/baseline { in_failures }
import ../rules/finding { Finding, excess_needed, has_enough_excess, min_failures }
import ../rules/fleet { Fleet }
import ../rules/history { DroppedLot }
import ../rules/months { Month }
import ../rules/study { Batch, Study }
import ../rules/tally { Tally }
import ./words { expected_text, hours_text, part_noun, rate_text, run_text, told_apart }

pub view VerdictPanel(fleet: Fleet, study: Study, today: Month, dropped: DroppedLot?) {
  wording = wording_of(fleet, study)

  <section class="verdict" class.is-named={study.batch is not none}>
    <div class="conclusion">
      <p class="eyebrow">
        "{fleet.catalog.parts[study.part]}, at the end of {fleet.calendar.name(today)}"
      </p>
      <h2>{wording.headline}</h2>
      <p class="reason">{wording.reason}</p>
      if not_counted(study) is some(text) { <p class="not-counted">{text}</p> }
      if dropped is some(DroppedLot { lot, last_named }) {
        <p class="dropped">
          "Lot {lot.code} was last named at the end of {fleet.calendar.name(last_named)}. The evidence no longer singles it out."
        </p>
      }
      <Checks finding={study.finding}/>
    </div>
    <Ledger finding={study.finding}/>
  </section>
}

data Wording { headline: Text, reason: Text }

fn wording_of(fleet: Fleet, study: Study) -> Wording {
  finding = study.finding
  if study.batch is some(batch) {
    batch_wording(fleet, batch, finding.inside)
  } else if finding.failures() == 0 {
    (headline, news) = if study.waiting() > 0 {
      ("No failures counted yet", "claim has been counted yet")
    } else {
      ("No failures so far", "has failed")
    }

    Wording {
      headline,
      reason: "No {part_noun(fleet, study.part)} {news}. Only the hours that have been worked count in its favor.",
    }
  } else if finding.verdict == :too_few {
    Wording {
      headline: "Too few failures to name a batch",
      reason: "The worst stretch of serial numbers has {comparison(finding.inside)} No batch is named on fewer than {min_failures}.",
    }
  } else {
    Wording {
      headline: "Too little excess to name a batch",
      reason: "The worst stretch of serial numbers has {comparison(finding.inside)} That doesn’t clear the part: a small batch, or a lot spread through the fleet, can hide among its {finding.failures().with_noun("failure")}.",
    }
  }
}

fn batch_wording(fleet: Fleet, batch: Batch, inside: Tally) -> Wording {
  of_run = "Machines {run_text(fleet, batch.run)} have had {comparison(inside)}"
  match batch.blame {
    :lot(lot) => {
      record =
        batch.lots.first_where(it => it.lot == lot) else panic("only the run's lots are blamed")
      Wording {
        headline: "{lot.supplier}’s lot {lot.code} is the bad batch",
        reason: "{of_run} Lot {lot.code} accounts for {record.inside.failures} of them.",
      }
    }
    :too_few => Wording {
      headline: "A bad run, but no lot can be named",
      reason: "{of_run} No one lot has {min_failures} of them.",
    }
    :none_stands_out => Wording {
      headline: "A bad run, but no lot stands out",
      reason: "{of_run} The evidence doesn’t single out one lot, so look at the assembly line too.",
    }
  }
}

fn comparison(stretch: Tally) -> Text {
  "{stretch.failures.with_noun("failure")}, where hours and crops would explain {expected_text(stretch.expected)}."
}

fn not_counted(study: Study) -> Text? {
  (waiting, repeats, withdrawn) = (study.waiting(), study.repeats(), study.withdrawn())
  var kinds = List<Text>()
  if waiting > 0 {
    kinds.push("{waiting.with_noun("claim")} waiting for a reading")
  }

  if repeats > 0 { kinds.push(repeats.with_noun("repeat")) }
  if withdrawn > 0 { kinds.push(withdrawn.with_noun("withdrawn claim")) }
  last = try kinds.pop()
  if kinds.is_empty() {
    "Not counted: {last}."
  } else {
    "Not counted: {kinds.join(", ")}, and {last}."
  }
}

view Checks(finding: Finding) {
  inside = finding.inside

  <ul class="checks" aria-label="What it takes to name a run">
    <Check
      is_met={inside.failures >= min_failures}
      title="Enough failures"
      detail="{inside.failures}, needs {min_failures}"
    />
    if finding.failures() > 0 {
      (excess, needed) = told_apart(in_failures(inside.excess()), excess_needed(finding.failures()))
      <Check
        is_met={has_enough_excess(inside, finding.outside)}
        title="Enough excess"
        detail="excess of {excess}, needs over {needed}"
      />
    }
  </ul>
}

view Check(is_met: Bool, title: Str, detail: Str) {
  <li class.is-met={is_met}>
    <Icon name={if is_met { icons.check } else { icons.x }}/>
    <span class="sr-only">
      if is_met { "Met: " } else { "Not met: " }
    </span>
    <b>{title}</b>
    " {detail}"
  </li>
}

// Until a run is named, every claim is outside it.
view Ledger(finding: Finding) {
  whole = finding.inside.plus(finding.outside)

  <dl class="ledger" class.is-long={whole.failures >= 1000}>
    if finding.run() is none {
      <div class="inside is-empty">
        <dt>"In the run"</dt>
        <dd class="claims">"0"</dd>
        <dd>"No run is named"</dd>
      </div>
      <Entry class="outside" title="Outside it" tally={whole}/>
    } else {
      <Entry class="inside" title="In the run" tally={finding.inside}/>
      <Entry class="outside" title="Outside it" tally={finding.outside}/>
    }
    <Entry class="total" title="All claims" tally={whole}/>
  </dl>
}

view Entry(title: Str, tally: Tally, ...div) {
  <div ...>
    <dt>{title}</dt>
    <dd class="claims">"{tally.failures}"</dd>
    <dd>{tally.machines.with_noun("machine")}</dd>
    <dd>{hours_text(tally.hours)}</dd>
    if tally.hours > 0 {
      <dd class="rate">{rate_text(tally.failures, tally.hours)}</dd>
    }
  </div>
}

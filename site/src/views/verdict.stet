// The page's conclusion about the selected part, and the figures that it rests on.
import icons { Icon }
import ../rules/baseline { in_failures }
import ../rules/finding { Finding, excess_needed, has_enough_excess, min_failures }
import ../rules/fleet { Fleet }
import ../rules/history { DroppedLot }
import ../rules/months { Month }
import ../rules/study { Batch, Study }
import ../rules/tally { Tally }
import ./words { expected_text, hours_text, part_noun, rate_text, run_text, told_apart }

pub view VerdictPanel(fleet: Fleet, study: Study, today: Month, dropped: DroppedLot?) {
  <section class="verdict" class.is-named={study.batch is not none}>
    <div class="conclusion">
      <p class="eyebrow">
        "{fleet.catalog.parts[study.part]}, at the end of {fleet.calendar.name(today)}"
      </p>
      <h2>{headline(study)}</h2>
      <p class="reason">{reason(fleet, study)}</p>
      if not_counted(study) is some(text) { <p class="not-counted">{text}</p> }
      if dropped is some(DroppedLot { lot, last_named }) {
        <p class="dropped">
          "Lot {lot.code} was last named at the end of {fleet.calendar.name(last_named)}. The evidence no longer singles it out."
        </p>
      }
      <Checks finding={study.finding}/>
    </div>
    <Ledger finding={study.finding}/>
  </section>
}

fn headline(study: Study) -> Text {
  if study.batch is some(batch) {
    return match batch.blame {
      :lot(lot) => "{lot.supplier}’s lot {lot.code} is the bad batch"
      :too_few => "A bad run, but no lot can be named"
      :none_stands_out => "A bad run, but no lot stands out"
    }
  }

  if study.finding.failures() == 0 {
    return if study.waiting() > 0 { "No failures counted yet" } else { "No failures so far" }
  }

  if study.finding.verdict == :too_few {
    "Too few failures to name a batch"
  } else {
    "Too little excess to name a batch"
  }
}

fn reason(fleet: Fleet, study: Study) -> Text {
  inside = study.finding.inside
  failures = inside.failures.with_noun("failure", "failures")
  comparison = "{failures}, where hours and crops would explain {expected_text(inside.expected)}."
  if study.batch is some(batch) {
    "Machines {run_text(fleet, batch.run)} have had {comparison} {lot_reason(batch)}"
  } else if study.finding.failures() == 0 {
    news = if study.waiting() > 0 { "claim has been counted yet" } else { "has failed" }
    "No {part_noun(fleet, study.part)} {news}. Only the hours that have been worked count in its favor."
  } else if study.finding.verdict == :too_few {
    "The worst stretch of serial numbers has {comparison} No batch is named on fewer than {min_failures}."
  } else {
    all_failures = study.finding.failures().with_noun("failure")
    "The worst stretch of serial numbers has {comparison} That doesn’t clear the part: a small batch, or a lot spread through the fleet, can hide among its {all_failures}."
  }
}

fn not_counted(study: Study) -> Text? {
  (waiting, repeats, withdrawn) = (study.waiting(), study.repeats(), study.withdrawn())
  var kinds = List<Text>()
  if waiting > 0 {
    kinds.push("{waiting.with_noun("claim")} waiting for a reading")
  }

  if repeats > 0 { kinds.push(repeats.with_noun("repeat")) }
  if withdrawn > 0 { kinds.push(withdrawn.with_noun("withdrawn claim")) }
  last = try kinds.pop()
  if kinds.is_empty() {
    "Not counted: {last}."
  } else {
    "Not counted: {kinds.join(", ")}, and {last}."
  }
}

fn lot_reason(batch: Batch) -> Text {
  match batch.blame {
    :lot(lot) => {
      record =
        batch.lots.first_where(it => it.lot == lot) else panic("only the run's lots are blamed")
      "Lot {lot.code} accounts for {record.inside.failures} of them."
    }
    :too_few => "No one lot has {min_failures} of them."
    :none_stands_out => "The evidence doesn’t single out one lot, so look at the assembly line too."
  }
}

view Checks(finding: Finding) {
  inside = finding.inside

  <ul class="checks" aria-label="What it takes to name a run">
    <Check
      is_met={inside.failures >= min_failures}
      title="Enough failures"
      detail="{inside.failures}, needs {min_failures}"
    />
    if finding.failures() > 0 {
      (excess, needed) = told_apart(in_failures(inside.excess()), excess_needed(finding.failures()))
      <Check
        is_met={has_enough_excess(inside, finding.outside)}
        title="Enough excess"
        detail="excess of {excess}, needs over {needed}"
      />
    }
  </ul>
}

view Check(is_met: Bool, title: Str, detail: Str) {
  <li class.is-met={is_met}>
    <Icon name={if is_met { icons.check } else { icons.x }}/>
    <span class="sr-only">
      if is_met { "Met: " } else { "Not met: " }
    </span>
    <b>{title}</b>
    " {detail}"
  </li>
}

// Until a run is named, every claim is outside it.
view Ledger(finding: Finding) {
  whole = finding.inside.plus(finding.outside)

  <dl class="ledger" class.is-long={whole.failures >= 1000}>
    if finding.run() is none {
      <div class="inside is-empty">
        <dt>"In the run"</dt>
        <dd class="claims">"0"</dd>
        <dd>"No run is named"</dd>
      </div>
      <Entry class="outside" title="Outside it" tally={whole}/>
    } else {
      <Entry class="inside" title="In the run" tally={finding.inside}/>
      <Entry class="outside" title="Outside it" tally={finding.outside}/>
    }
    <Entry class="total" title="All claims" tally={whole}/>
  </dl>
}

view Entry(title: Str, tally: Tally, ...div) {
  <div ...>
    <dt>{title}</dt>
    <dd class="claims">"{tally.failures}"</dd>
    <dd>{tally.machines.with_noun("machine")}</dd>
    <dd>{hours_text(tally.hours)}</dd>
    if tally.hours > 0 {
      <dd class="rate">{rate_text(tally.failures, tally.hours)}</dd>
    }
  </div>
}

import icons { Icon }
import widgets/tooltips { Tooltips }
import ./made_up/factory { make_up }
import ./made_up/maker { MadeUpPart }
import ./made_up/seasons { last_month, three_years }
import ./rules/history { history_of }
import ./rules/months { Month }
import ./rules/study { study_of }
import ./views/about { About }
import ./views/bars { Measure }
import ./views/choices { Choices }
import ./views/explorer { Explorer }
import ./views/field { Field }
import ./views/lot_comparison { LotComparison }
import ./views/machine_record { MachineRecord }
import ./views/parts { PartPicker }
import ./views/replay { Replay }
import ./views/verdict { VerdictPanel }
import ./views/watch_list { WatchList }

// The fleet's number, the part and the month are in the address, so that a link shows the same
// finding.
view Dashboard(
  edit fleet: Int = 1,
  edit part: MadeUpPart = :chain,
  edit month: Month = last_month,
) at "/" {
  var choices = Choices(three_years)
  var measure = Measure.rate
  var opened: Int? = none
  var is_playing = false

  live made_up = make_up(@fleet)
  live today: Month = min(@month, last_month)
  live studies = MadeUpPart.all.map(it => study_of(@made_up.fleet, it.in_catalog(), @today))
  live study = @studies[Int(@part)]

  // This doesn't read the month, so the slider and a replay never have to work it out again.
  live history = history_of(@made_up.fleet, @part.in_catalog())

  // A replay would carry the page away from the month that was asked for.
  fn pick_month(month: Month) {
    @is_playing = false
    @month = month
  }

  <title>"Finding the Bad Batch"</title>
  <div class="dashboard">
    <aside class="dark">
      <header>
        <h1><Icon name={icons.wheat}/>"Finding the Bad Batch"</h1>
        <p>"Harvester warranty claims, set against the hours really worked."</p>
      </header>
      <PartPicker
        fleet={@made_up.fleet}
        studies={@studies}
        filter={@choices.filter()}
        measure={@measure}
        selected={@part.in_catalog()}
        on.pick={@part = MadeUpPart.all[value]}
      />
      <Replay
        calendar={three_years}
        today={@today}
        is_playing={edit @is_playing}
        on.move={@month = value}
      />
      <About
        records={@made_up.fleet}
        flaws={@made_up.flaws}
        studies={@studies}
        today={@today}
        fleet={edit @fleet}
      />
    </aside>
    <main>
      <VerdictPanel
        fleet={@made_up.fleet}
        study={@study}
        today={@today}
        dropped={@history.dropped_lot(@today)}
      />
      <Field
        fleet={@made_up.fleet}
        study={@study}
        filter={@choices.filter()}
        on.open={@opened = value}
      />
      <Explorer
        fleet={@made_up.fleet}
        study={@study}
        today={@today}
        choices={edit @choices}
        measure={edit @measure}
        on.pick_month={pick_month(value)}
      />
      if @study.batch is some(batch) {
        <LotComparison fleet={@made_up.fleet} study={@study} batch={batch}/>
        <WatchList
          key={(@fleet, @part)}
          fleet={@made_up.fleet}
          file_stem="fleet-{@fleet}-{@part.name}"
          study={@study}
          today={@today}
          run={batch.run}
          on.open={@opened = value}
        />
      } else {
        <p class="panel muted">
          "No run is named for this part, so there are no lots to compare and no machines to inspect."
        </p>
      }
    </main>
    if @opened is some(serial)
        and @made_up.fleet.find(serial) is some(machine)
        and machine.built_month <= @today {
      <MachineRecord
        fleet={@made_up.fleet}
        machine={machine}
        studies={@studies}
        today={@today}
        on.close={@opened = none}
      />
    }
    <Tooltips delay={80ms}/>
  </div>
}

view NotFound() at else {
  <title>"Finding the Bad Batch"</title>
  <main class="flow narrow">
    <h1>"That link doesn’t lead to a fleet"</h1>
    <p><a href="/">"Open the dashboard"</a></p>
  </main>
}

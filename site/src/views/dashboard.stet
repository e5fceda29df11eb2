// One fleet's verdict and charts, whether it's made up or opened from files.
import icons { Icon }
import widgets/tooltips { Tooltips }
import ../rules/catalog { Part }
import ../rules/fleet { Fleet }
import ../rules/history { history_of }
import ../rules/months { Month }
import ../rules/study { Study, study_of }
import ./bars { Measure }
import ./choices { Choices }
import ./explorer { Explorer }
import ./field { Field }
import ./lot_comparison { LotComparison }
import ./machine_record { MachineRecord }
import ./parts { PartPicker }
import ./replay { Replay }
import ./verdict { VerdictPanel }
import ./watch_list { WatchList }

// `file_stem` says which fleet and part this is, in the name of a download.
pub view Dashboard(
  fleet: Fleet,
  part: Part,
  today: Month,
  file_stem: Str,
  about: view([Study]),
  on.pick_part: Part,
  on.move: Month,
) {
  var choices = Choices(fleet.calendar)
  var measure = Measure.rate
  var opened: Int? = none
  var is_playing = false

  live studies = List.filled_by(fleet.catalog.parts.size, it => study_of(fleet, it, today))
  live study = @studies[part]

  // This doesn't read the month, so the slider and a replay never have to work it out again.
  live history = history_of(fleet, part)

  // A replay would carry the page away from the month that was asked for.
  fn pick_month(month: Month) {
    @is_playing = false
    on.move(month)
  }

  <div class="dashboard">
    <aside class="dark">
      <header>
        <h1><Icon name={icons.wheat}/>"Finding the Bad Batch"</h1>
        <p>"Harvester warranty claims, set against the hours really worked."</p>
      </header>
      <PartPicker
        fleet={fleet}
        studies={@studies}
        filter={@choices.filter()}
        measure={@measure}
        selected={part}
        on.pick={on.pick_part(value)}
      />
      <Replay
        calendar={fleet.calendar}
        today={today}
        is_playing={edit @is_playing}
        on.move={on.move(value)}
      />
      about(@studies)
    </aside>
    <main>
      <VerdictPanel
        fleet={fleet}
        study={@study}
        today={today}
        dropped={@history.dropped_lot(today)}
      />
      <Field
        fleet={fleet}
        study={@study}
        today={today}
        filter={@choices.filter()}
        on.open={@opened = value}
      />
      <Explorer
        fleet={fleet}
        study={@study}
        today={today}
        choices={edit @choices}
        measure={edit @measure}
        on.pick_month={pick_month(value)}
      />
      if @study.batch is some(batch) {
        <LotComparison fleet={fleet} study={@study} batch={batch}/>
        <WatchList
          key={(file_stem, part)}
          fleet={fleet}
          file_stem={file_stem}
          study={@study}
          today={today}
          run={batch.run}
          on.open={@opened = value}
        />
      } else {
        <p class="panel muted">
          "No run is named for this part, so there are no lots to compare and no machines to inspect."
        </p>
      }
    </main>
    if @opened is some(serial)
        and fleet.find(serial) is some(machine)
        and machine.built_month <= today {
      <MachineRecord
        fleet={fleet}
        machine={machine}
        studies={@studies}
        today={today}
        on.close={@opened = none}
      />
    }
    <Tooltips delay={80ms}/>
  </div>
}

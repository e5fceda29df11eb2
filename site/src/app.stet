import ./made_up/factory { make_up }
import ./made_up/maker { MadeUpPart }
import ./made_up/seasons { last_month }
import ./rules/catalog { Part }
import ./rules/fleet { Fleet }
import ./rules/months { Month }
import ./views/about { AboutMadeUp, AboutOwn }
import ./views/dashboard { Dashboard }
import ./views/open_records { AskForRecords, OpenRecords }
import ./views/words { in_file_name }

pub type Source = made_up(Int) | own

Source is Shown {
  fn text(self) -> Text {
    match self {
      :made_up(number) => "{number}"
      :own => "own"
    }
  }
}

Source is FromText {
  fn read(text: Str) -> Source? {
    if text == "own" { Source.own } else { Source.made_up(try text.to_int()) }
  }
}

const usual_part = MadeUpPart.chain
const fleet_numbers = 9999

// A made-up fleet's number, part and month are in the address, so that a link shows the same
// finding. Nothing from opened records ever is.
view Page(
  edit fleet: Source = :made_up(1),
  edit part: MadeUpPart = usual_part,
  edit month: Month = last_month,
) at "/" {
  var own: Fleet? = none
  var times_opened = 0
  var is_asking = false

  fn show_own(take records: Fleet) {
    @own = records
    @times_opened += 1
    @is_asking = false
    (@fleet, @part, @month) = (:own, usual_part, last_month)
    Window.focus("open-records")
  }

  fn draw_another() {
    // Stepping round by at least one means that the fleet always changes.
    last = if @fleet is :made_up(number) { number.floor_mod(fleet_numbers) } else { 0 }
    @fleet = :made_up((last + Random.below(fleet_numbers - 1)) % fleet_numbers + 1)
    @own = none
    Window.focus("another-fleet")
  }

  <title>"Finding the Bad Batch"</title>
  if @fleet is :made_up(number) {
    <MadeUpFleet
      number={number}
      part={edit @part}
      month={edit @month}
      on.another={draw_another()}
      on.ask={@is_asking = true}
    />
  } else if @own is some(records) {
    <OwnFleet
      key={@times_opened}
      fleet={records}
      on.another={draw_another()}
      on.ask={@is_asking = true}
    />
  } else {
    <AskForRecords on.open={show_own(value)}/>
  }
  if @is_asking {
    <OpenRecords on.open={show_own(value)} on.close={@is_asking = false}/>
  }
}

view MadeUpFleet(number: Int, edit part: MadeUpPart, edit month: Month, on.another, on.ask) {
  live made_up = make_up(number)

  // A link with a month that the fleet doesn't have shows its last.
  live today: Month = min(@month, last_month)

  <Dashboard
    fleet={@made_up.fleet}
    part={@part.in_catalog()}
    today={@today}
    file_stem="fleet-{number}-{@part.name}"
    on.pick_part={@part = MadeUpPart.all[value]}
    on.move={@month = value}
  >
    view about(studies) {
      <AboutMadeUp
        number={number}
        made_up={@made_up}
        studies={studies}
        today={@today}
        on.another={on.another()}
        on.ask={on.ask()}
      />
    }
  </Dashboard>
}

view OwnFleet(fleet: Fleet, on.another, on.ask) {
  var part: Part = 0
  var month = fleet.calendar.last_month

  <Dashboard
    fleet={fleet}
    part={@part}
    today={@month}
    file_stem="own-{in_file_name(fleet.catalog.parts[@part])}"
    on.pick_part={@part = value}
    on.move={@month = value}
  >
    view about(_) {
      <AboutOwn fleet={fleet} today={@month} on.another={on.another()} on.ask={on.ask()}/>
    }
  </Dashboard>
}

view NotFound() at else {
  <title>"Finding the Bad Batch"</title>
  <main class="flow narrow">
    <h1>"That link doesn’t lead to a fleet"</h1>
    <p><a href="/">"Open the dashboard"</a></p>
  </main>
}

// The linked charts. Picking in any one of them narrows all the others.
import widgets/range_slider
import ../rules/explore {
  Filter, Months, by_build_month, by_calendar_month, by_chart_band, by_crop, count,
}
import ../rules/exposure { chart_band_count, chart_band_width, last_chart_band, one_chart_band }
import ../rules/fleet { Fleet }
import ../rules/months { Calendar, Month }
import ../rules/study { Study }
import ./bars { Bar, BarButton, Columns, Measure, scale_for, thin_hours }
import ./choices { Choices, bands_text, every_chart_band, filter_text, months_text, toggled }
import ./plot { Tick }
import ./words { hours_text, part_noun, rate_unit }

pub view Explorer(
  fleet: Fleet,
  study: Study,
  today: Month,
  edit choices: Choices,
  edit measure: Measure,
  on.pick_month: Month,
) {
  <section class="panel explorer">
    <header>
      <hgroup>
        <h3>"Where the claims come from"</h3>
        <p>
          "Click a bar or drag a slider to filter the charts. The search always uses the whole fleet."
        </p>
      </hgroup>
      <div class="segmented" role="group" aria-label="What the bars measure">
        <button aria-pressed={@measure == :rate} on.click={@measure = :rate}>
          "Claims {rate_unit}"
        </button>
        <button aria-pressed={@measure == :claims} on.click={@measure = :claims}>
          "Plain counts"
        </button>
      </div>
    </header>
    <InView
      fleet={fleet}
      study={study}
      filter={@choices.filter()}
      on.clear={@choices = Choices(fleet.calendar)}
    />
    <div class="charts">
      <BuildChart
        calendar={fleet.calendar}
        study={study}
        measure={@measure}
        choices={edit @choices}
      />
      <HoursChart study={study} measure={@measure} choices={edit @choices}/>
      <CalendarChart
        fleet={fleet}
        study={study}
        filter={@choices.filter()}
        today={today}
        on.pick={on.pick_month(value)}
      />
      <CropChart
        crops={fleet.catalog.crops}
        study={study}
        measure={@measure}
        choices={edit @choices}
      />
    </div>
    if @measure == :rate {
      <p class="footnote">
        "A hatched bar rests on under {hours_text(thin_hours)}, and may be cut off at the end of its scale."
      </p>
    }
  </section>
}

view InView(fleet: Fleet, study: Study, filter: Filter, on.clear) {
  shown = count(study.units, study.run(), filter)
  is_filtered = filter != Filter {}

  <div class="in-view">
    <p role="status">
      <b>
        "{shown.claims()} {part_noun(fleet, study.part)} {if shown.claims() == 1 { "claim" } else { "claims" }}"
      </b>
      " in {hours_text(shown.hours)}"
      if is_filtered { " ({filter_text(fleet, filter)})" }
      if study.batch is not none {
        ": " <span class="swatch in-run">"{shown.in_run} in the run"</span>
        " and " <span class="swatch">"{shown.outside} outside it"</span>
      }
    </p>
    <button class="small" disabled={not is_filtered} on.click={on.clear()}>"Clear filters"</button>
  </div>
}

// There's room for six labels.
fn month_ticks(calendar: Calendar) -> List<Tick> {
  step = [1, 2, 3, 6].first_where(months => calendar.month_count() <= 6 * months) else 12
  List.filled_by(calendar.month_count().ceil_div(step), i => Tick {
    at: F64(i * step) + 0.5,
    label: calendar.short_name(i * step),
  })
}

const band_ticks: List<Tick> = List.filled_by(chart_band_count / 2, i => Tick {
  at: F64(i * 2),
  label: (i * 2 * chart_band_width).with_commas(),
})

view BuildChart(calendar: Calendar, study: Study, measure: Measure, edit choices: Choices) {
  live counts = by_build_month(study.units, study.run(), @choices.filter())
  live bars = List.filled_by(calendar.month_count(), month => Bar {
    label: "Built in {calendar.name(month)}",
    count: @counts[month],
    is_picked: @choices.built.low <= month <= @choices.built.high,
  })

  <figure class="by-build">
    <figcaption>
      "By build date " <span>{months_text(calendar, @choices.months())}</span>
    </figcaption>
    <Columns
      bars={@bars}
      slots={calendar.month_count()}
      measure={measure}
      ticks={month_ticks(calendar)}
      on.pick={@choices.built = toggled(@choices.built, value, @choices.every_month)}
    />
    <range_slider.Slider
      class="brush"
      aria-label="Build months"
      low_label="First build month"
      high_label="Last build month"
      style.--half-bar="{47.0 / F64(calendar.month_count())}%"
      max={calendar.last_month}
      value={edit @choices.built}
    />
  </figure>
}

view HoursChart(study: Study, measure: Measure, edit choices: Choices) {
  live counts = by_chart_band(study.units, study.run(), @choices.filter())
  live bars = List.filled_by(chart_band_count, band => Bar {
    label: "In {bands_text(one_chart_band(band))}",
    count: @counts[band],
    is_picked: @choices.bands.low <= band <= @choices.bands.high,
  })

  <figure class="by-hours">
    <figcaption>"By hours worked " <span>{bands_text(@choices.filter().bands)}</span></figcaption>
    <Columns
      bars={@bars}
      slots={chart_band_count}
      measure={measure}
      ticks={band_ticks}
      on.pick={@choices.bands = toggled(@choices.bands, value, every_chart_band)}
    />
    <range_slider.Slider
      class="brush"
      aria-label="Hours worked"
      low_label="First band of hours"
      high_label="Last band of hours"
      max={last_chart_band}
      value={edit @choices.bands}
    />
  </figure>
}

// This one always shows plain counts, since its point is how they follow the harvest.
view CalendarChart(fleet: Fleet, study: Study, filter: Filter, today: Month, on.pick: Month) {
  live counts = by_calendar_month(fleet, study.part, today, study.run(), filter)
  live bars = List.filled_by(@counts.size, month => Bar {
    label: fleet.calendar.name(month),
    count: @counts[month],
  })

  <figure class="by-calendar">
    <figcaption>
      "By month of claim "
      <span>"Plain counts surge at every harvest. Click a month to go back to it."</span>
    </figcaption>
    <Columns
      bars={@bars}
      slots={fleet.calendar.month_count()}
      measure={:claims}
      ticks={month_ticks(fleet.calendar)}
      on.pick={on.pick(value)}
    />
  </figure>
}

view CropChart(crops: [Text], study: Study, measure: Measure, edit choices: Choices) {
  live counts = by_crop(study.units, study.run(), @choices.filter())
  live bars = List.filled_by(crops.size, crop => Bar {
    label: crops[crop],
    count: @counts[crop],
    is_picked: @choices.crop is none or @choices.crop == some(crop),
  })

  <figure class="by-crop">
    <figcaption>"By crop"</figcaption>
    for crop in 0..crops.size {
      is_pressed = @choices.crop == some(crop)
      <BarButton
        bar={@bars[crop]}
        measure={measure}
        scale={scale_for(@bars, measure)}
        aria-label={crops[crop]}
        aria-pressed={is_pressed}
        on.click={@choices.crop = if is_pressed { none } else { crop }}
      />
    }
  </figure>
}

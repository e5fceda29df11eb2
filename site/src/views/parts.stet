// The chart of parts, from which one is selected. It follows the other charts' filters.
import ../rules/catalog { Part }
import ../rules/explore { Filter, count }
import ../rules/fleet { Fleet }
import ../rules/study { Study }
import ./bars { Bar, BarButton, Measure, scale_for }
import ./choices { filter_text }
import ./words { rate_unit }

pub view PartPicker(
  fleet: Fleet,
  studies: [Study],
  filter: Filter,
  measure: Measure,
  selected: Part,
  on.pick: Part,
) {
  live bars = studies.map(study => Bar {
    label: fleet.catalog.parts[study.part],
    count: count(study.units, study.run(), filter),
  })

  <section class="parts" class.is-long={studies.size > 6} aria-label="Parts">
    <h2>
      if measure == :rate { "Claims {rate_unit}, by part" } else { "Claims, by part" }
    </h2>
    for i, study in studies {
      <BarButton
        class="part"
        bar={@bars[i]}
        measure={measure}
        scale={scale_for(@bars, measure)}
        aria-label={fleet.catalog.parts[study.part]}
        aria-description={flag(study)}
        aria-pressed={study.part == selected}
        on.click={on.pick(study.part)}
      >
        if flag(study) is some(text) { <span class="flag">{text}</span> }
      </BarButton>
    }
    if filter != (Filter {}) {
      <p class="filtered">"Filtered: {filter_text(fleet, filter)}"</p>
    }
  </section>
}

fn flag(study: Study) -> Text? {
  if study.batch is none { return none }
  if study.blamed_lot() is none { "Bad run" } else { "Bad lot" }
}

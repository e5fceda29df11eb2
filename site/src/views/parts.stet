// The list of parts, from which one is selected.
import ../rules/catalog { Part }
import ../rules/study { Study }

pub view PartPicker(studies: [Study], edit selected: Part) {
  <section class="parts" aria-label="Parts">
    <h2>"Part"</h2>
    for study in studies {
      <button
        class="plain part"
        aria-label={study.part.label}
        aria-pressed={study.part == @selected}
        on.click={@selected = study.part}
      >
        <span class="name">{study.part.label}</span>
        if study.blamed_lot() is not none {
          <span class="flag">"Bad lot"</span>
        } else if study.batch is not none {
          <span class="flag">"Bad run"</span>
        }
      </button>
    }
  </section>
}

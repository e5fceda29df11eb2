// Asks for the three files of an engineer's own records, and says what's wrong with them.
import browser
import uploads
import ../records/problems { Problem, Refusal }
import ../records/reader { Texts, read_fleet }
import ../records/sheets { Sheet }
import ../rules/fleet { Fleet }
import ./note { Note }
import ./words { reading_at_claim_text }

const problems_shown = 20

pub view OpenRecords(on.open: Fleet, on.close) {
  <Note title="Open your own records" on.close={on.close()}>
    <Picker on.open={on.open(value)}/>
  </Note>
}

pub view AskForRecords(on.open: Fleet) {
  <main class="flow narrow">
    <h1>"Open your own records"</h1>
    <p>"This link is for records that were opened from files, so it needs those files again."</p>
    <Picker on.open={on.open(value)}/>
    <p><a href="/">"Explore the made-up fleets"</a></p>
  </main>
}

// Unless it's asked for UTF-8, a spreadsheet saves in UTF-16 or in the computer's own encoding.
fn read_text(file: File) -> Text? {
  if await Files.read_text(file) is some(text) { return text }
  bytes = try await Files.read_bytes(file)
  is_utf16 = bytes.starts_with([0xff, 0xfe])
  TextDecoder(if is_utf16 { "utf-16le" } else { "windows-1252" }).decode(bytes)
}

data Chosen { file: File, name: Text }

view Picker(on.open: Fleet) {
  var files = Map<Sheet, Chosen>()
  var problems = List<Problem>()

  action open() {
    skip if running

    @problems = []
    var texts = List<Text>()
    for sheet in Sheet.all {
      file = @files.get(sheet)?.file else return
      if await read_text(file) is some(text) {
        texts.push(text)
      } else {
        reason = "The file couldn’t be read. If it has changed since you chose it, choose it again."
        @problems.push(Problem { sheet, line: 1, reason })
      }
    }

    [builds, readings, claims] = texts else return
    fleet = read_fleet(Texts { builds, readings, claims }) catch refusal {
      @problems = refusal.problems
      return
    }

    on.open(fleet)
  }

  fn choose(sheet: Sheet, chosen: [File]) {
    if chosen.first() is some(file) { @files[sheet] = Chosen { file, name: Files.name(file) } }
  }

  <div class="picker">
    <p class="muted">
      "Choose or drop three CSV files. They’re read in this tab, and are never sent or stored. Dates look like 2025-10-31, and hours are whole numbers."
    </p>
    <p class="muted">{reading_at_claim_text}</p>
    for sheet in Sheet.all {
      <uploads.DropZone class="sheet sheet-{sheet.name}" on.files={choose(sheet, value)}>
        <uploads.FileButton accept=".csv,text/csv" multiple={false} on.files={choose(sheet, value)}>
          {sheet.label}
        </uploads.FileButton>
        <div>
          <span class="chosen">{@files.get(sheet)?.name else "No file chosen"}</span>
          <code>{sheet.header()}</code>
          for column in sheet.columns if column.is_optional {
            <small class="optional muted">
              "It may also have " <code>{column.name}</code> ", which is empty or holds a date."
            </small>
          }
        </div>
      </uploads.DropZone>
    }
    <button
      class="primary"
      disabled={@files.size < Sheet.all.size}
      aria-busy={open.running}
      on.click={open()}
    >
      if open.running { "Opening…" } else { "Open" }
    </button>
    if not @problems.is_empty() { <Problems problems={@problems}/> }
  </div>
}

view Problems(problems: [Problem]) {
  <div class="problems">
    <p role="alert">
      <b>"{problems.size.with_noun("problem")} found, so nothing was opened."</b>
      if problems.size > problems_shown { " These are the first {problems_shown}." }
    </p>
    <ol>
      for i, problem in problems[..min(problems.size, problems_shown)] key i {
        <li>{problem.text()}</li>
      }
    </ol>
  </div>
}

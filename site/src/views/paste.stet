// The dialog that takes tracker records.
import uploads
import widgets/dialog
import ../input/records { write_records }
import ../input/sheet { Sheet }
import ../invented/scripts { Invented }
import ../saved
import ../state

var is_open = false

// This outlasts the dialog, so that closing it by accident loses nothing.
var draft = saved.pasted
var problem = ""

pub view PasteButton() {
  <button class="primary" on.click={@is_open = true}>"Paste your race"</button>
  if @is_open {
    <dialog.Dialog class="paste" aria-label="Your tracker records" on.close={@is_open = false}>
      <PasteForm/>
    </dialog.Dialog>
  }
}

view PasteForm() {
  <form on.submit={submit()} on.input={@problem = ""}>
    <h2>"Your tracker records"</h2>
    <p class="muted">
      "Paste one position on each line: the bird, the time, the latitude and the longitude. They stay in this browser."
    </p>
    <uploads.DropZone on.files={add_files(value)}>
      <textarea
        aria-label="Positions"
        autofocus
        wrap="off"
        spellcheck="false"
        placeholder="Vosje, 08:15:00, 49.58170, 2.99960\nVosje, 08:15:30, 49.58610, 3.00420"
        value={edit @draft.records}
      ></textarea>
      <div class="row">
        <uploads.FileButton accept=".csv,.tsv,.txt" on.files={add_files(value)}>
          "Add CSV files"
        </uploads.FileButton>
        if @draft.records.is_blank() {
          <button
            type="button"
            class="ghost"
            on.click={fill_in(write_records(Invented.quievrain.script().fly()))}
          >
            "Fill in an example"
          </button>
        }
        if not @draft.records.is_blank() or @draft.sheet != Sheet {} {
          <button type="button" class="ghost" on.click={clear()}>"Clear"</button>
        }
      </div>
    </uploads.DropZone>
    <FormatHelp/>
    <label>
      "Loft"
      <input id="loft" placeholder="51.1172, 4.6583" value={edit @draft.loft}/>
      <small>"Leave this empty to use the place where most of the records end."</small>
    </label>
    <SheetFields/>
    if not @problem.is_empty() { <p class="alert danger" role="alert">{@problem}</p> }
    <footer>
      <button type="button" on.click={@is_open = false}>"Cancel"</button>
      <button class="primary" disabled={add_files.running}>"Draw the chart"</button>
    </footer>
  </form>
}

view SheetFields() {
  <div class="sheet">
    <label>
      "Release time"
      <input
        aria-label="Release time"
        aria-describedby="release-hint"
        placeholder="2026-06-14 08:15"
        value={edit @draft.sheet.release}
      />
      <small id="release-hint">
        "Optional. On the trackers' clock, with its date if they have dates."
      </small>
    </label>
    <label>
      "Distance"
      <input
        aria-label="Distance"
        aria-describedby="distance-hint"
        inputmode="numeric"
        placeholder="207415"
        value={edit @draft.sheet.distance}
      />
      <small id="distance-hint">
        "Optional. Your official one in whole meters, for the result's speeds."
      </small>
    </label>
    <label>
      "Clockings"
      <textarea
        aria-label="Clockings"
        aria-describedby="clockings-hint"
        wrap="off"
        spellcheck="false"
        placeholder="Vosje, 11:04:52\nWitpen, 11:06:10"
        value={edit @draft.sheet.clockings}
      ></textarea>
      <small id="clockings-hint">
        "Optional. One bird on each line, with the date if it's after the day of the release."
      </small>
    </label>
  </div>
}

view FormatHelp() {
  <details>
    <summary>"What can be read"</summary>
    <ul>
      <li>
        "Columns may be divided by commas, semicolons or tabs. With the last two, decimal commas are fine."
      </li>
      <li>
        "With a header row, they can be in any order: bird (duif, pigeon or ring), date, time (tijd or heure), lat and lon. Other columns are ignored."
      </li>
      <li>
        "If a header has no bird, put a line such as “# Vosje” above it. A file that you add gets its own name there."
      </li>
      <li>
        "Birds that share a name are told apart by a ring column, or by being in different files."
      </li>
      <li>
        "A time is 08:15:30, 2026-06-14 08:15:30 or 14/06/2026 08:15:30. A race that goes past midnight needs the dates."
      </li>
      <li>
        "The birds must have been released together. If the records have the ride in them, fill in the release time."
      </li>
    </ul>
  </details>
}

fn fill_in(take records: Text) {
  @draft.records = records
  @problem = ""
}

fn clear() {
  fill_in("")
  @draft.sheet = Sheet {}
}

fn submit() {
  state.open_pasted(@draft) catch refusal {
    @problem = refusal.message()
    return
  }

  saved.keep(@draft)
  @problem = ""
  @is_open = false
}

action add_files(files: List<File>) {
  queue if running

  @problem = ""
  for file in files {
    name = Files.name(file)
    if await Files.read_text(file) is some(text) {
      @draft.records = "{@draft.records}\n# {name.cut_last('.').0}\n{text}".trim()
    } else {
      @problem = "{name} couldn't be read. Save it as CSV in UTF-8, or paste its rows here."
    }
  }
}

// Taking the records out of the browser, and putting others in their place.
import browser
import json
import uploads
import widgets/dialog
import widgets/toasts
import ../house { House }
import ../planner
import ../sample { sample_house }
import ../unreadable { UnreadableRecords }

pub view Records() {
  <section>
    <header><h2>"Records"</h2></header>
    <div class="leaf stack">
      <p>
        "The records are kept in this browser alone. Download a copy to keep them safe, or to carry them to another desk."
      </p>
      <div class="row">
        <button on.click={download()}>"Download a copy"</button>
        <uploads.FileButton
          accept=".json,application/json"
          multiple={false}
          on.files={for file in value { open_file(file) }}
        >
          "Open a copy"
        </uploads.FileButton>
      </div>
      <div class="row">
        <button on.click={start_over(House([], scribes: ["The scribe"]), "an empty house")}>
          "Start an empty house"
        </button>
        <button on.click={start_over(sample_house(), "the sample house")}>
          "Restore the sample"
        </button>
      </div>
      <UnreadableRecords/>
    </div>
  </section>
}

fn download() {
  Files.download(File([json.encode(planner.records)], "feasts.json"))
}

action open_file(file: File) {
  queue if running

  if await Files.read_text(file) is some(text) and house.from_json(text) is some(opened) {
    await replace_records(opened, "that copy")
  } else {
    toasts.show("That file isn’t a copy of a house’s records. Nothing was changed.", kind: :error)
  }
}

action start_over(fresh: House, description: Text) {
  skip if running

  await replace_records(fresh, description)
}

fn replace_records(replacement: House, description: Str) {
  is_sure = await dialog.confirm(
    "Replace the records with {description}?",
    detail: "That replaces the seasons, rules, dates, scribes and shelf. You can undo it until you leave the page, or change the records in another tab.",
    accept: "Replace",
    is_destructive: true,
  )
  if is_sure { planner.change(records => records = copy replacement) }
}

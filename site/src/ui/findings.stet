// The inspection of the last flood: a dialog with a line for each pier, and the button that opens
// it.
import fields
import icons { Icon }
import extra/data_table { column }
import widgets/dialog
import ./commands
import ./game
import ./lookout
import ../inspection { Inspection, Line }
import ../model/crossing { Crossing }

pub view Aftermath() {
  found = game.latest.inspection else return

  <div class="aftermath">
    if game.latest.is_waiting { <p role="status">"The river waits until you unpause."</p> }
    <button class="small" on.click={commands.show(:inspection)}>
      <Icon name={icons.clipboard_list}/>
      "Inspect flood {found.flood}"
    </button>
    if game.latest.can_try_again {
      <button class="small" on.click={game.ask_to_try_again()}>
        <Icon name={icons.rotate_ccw}/>
        "Try this flood again"
      </button>
    }
  </div>
}

data FindingRow { site: Crossing, place: Text, result: Text, before: Text }
FindingRow is fields.Fields

fn finding_row(line: Line) -> FindingRow {
  FindingRow {
    site: line.place.site,
    place: "{line.place.meters()} m",
    result: line.outcome.text(),
    before: line.before?.text() else "",
  }
}

pub view Findings(found: Inspection, on.close) {
  live columns = [
    column("site", "Bridge", sortable: false, width: 108),
    column("place", "Pier", sortable: false, width: 52, numeric: true),
    column("result", "To spare", sortable: false, width: 70, numeric: true),
    column("before", "Try before", sortable: false, width: 80, numeric: true),
  ][..if found.tries > 1 { 4 } else { 3 }]
  live rows = found.lines.map(finding_row)
  live table =
    data_table.table(@rows, row => "{row.site.name} {row.place}", @columns, is_paged: false)

  <dialog.Dialog class="reading findings" aria-label="Inspection" on.close={on.close()}>
    <h2>
      "Flood {found.flood}" if found.tries > 1 { ", try {found.tries}" }
    </h2>
    <p class="advice">
      "The least that each pier had to spare, by its meters from the north abutment. "
      "Choose a line to go to its bridge."
    </p>
    <data_table.Table
      table={@table}
      label="Piers"
      class="piers"
      cards={false}
      empty="No pier stood as this flood began."
    >
      view cell(row, field) {
        if field == "site" {
          <button
            class="link row-link"
            aria-label="{row.site.title} {row.place}"
            on.click={
              lookout.visit(row.site)
              on.close()
            }
          >
            {row.site.title}
          </button>
        } else {
          text = @table.cell_text(row, field)
          <span class.fell={text == inspection.Outcome.fell.text()}>{text}</span>
        }
      }
    </data_table.Table>
    <footer><button autofocus on.click={on.close()}>"Close"</button></footer>
  </dialog.Dialog>
}

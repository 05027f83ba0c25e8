// A dialog with the count of every grain, and the record of the floods.
import fields
import extra/data_table { column }
import widgets/dialog
import ./game
import ./herald
import ../logbook { Entry }
import ../survey { Account }

data GrainRow { grain: Text, at_first: Text, came_in: Text, went_out: Text, in_river: Text }
GrainRow is fields.Fields

data FloodRow { flood: Int, crest: Text, bridges_open: Int, piers_lost: Int, tries: Int }
FloodRow is fields.Fields

fn grain_row(account: Account) -> GrainRow {
  GrainRow {
    grain: match account.grain {
      :sand => "Buckets of sand"
      :gravel => "Stones"
      :rock => "Boulders"
    },
    at_first: account.at_first.with_commas(),
    came_in: account.came_in.with_commas(),
    went_out: account.went_out.with_commas(),
    in_river: account.in_river.with_commas(),
  }
}

fn flood_row(entry: Entry) -> FloodRow {
  FloodRow {
    flood: entry.flood,
    crest: "{entry.crest.to_fixed(1)} m",
    bridges_open: entry.bridges_open,
    piers_lost: entry.piers_lost,
    tries: entry.tries,
  }
}

fn figure(field: Str, label: Str) -> data_table.Column {
  column(field, label, sortable: false, numeric: true)
}

pub view Ledger(on.close) {
  <dialog.Dialog class="reading" aria-label="Ledger" on.close={on.close()}>
    <h2>"Every grain, counted"</h2>
    <Grains/>
    <p class="advice">"The last column is added up afresh from every cell of the bed."</p>
    <h2>"The floods so far"</h2>
    <Floods/>
    if not herald.entries.is_empty() { <p>{logbook.score(herald.entries)}</p> }
    <footer>
      <button on.click={game.ask_to_start_over()}>"Start over"</button>
      <button autofocus on.click={on.close()}>"Close"</button>
    </footer>
  </dialog.Dialog>
}

view Grains() {
  live columns = [
    column("grain", "Grain", sortable: false),
    figure("at_first", "At first"),
    figure("came_in", "+ Came in"),
    figure("went_out", "− Went out"),
    figure("in_river", "= In the river"),
  ]
  live rows = game.latest.accounts.map(grain_row)
  live table = data_table.table(@rows, row => row.grain, @columns, is_paged: false)

  <data_table.Table table={@table} label="Grains" class="grains"/>
}

view Floods() {
  live columns = [
    figure("flood", "Flood"),
    figure("crest", "Crest"),
    column("bridges_open", "Bridges that stood", sortable: false, width: 140, numeric: true),
    figure("piers_lost", "Piers lost"),
    figure("tries", "Tries"),
  ]
  live rows = herald.entries.map(flood_row)
  live table = data_table.table(@rows, row => "{row.flood}", @columns, is_paged: false)

  <data_table.Table table={@table} label="Floods" class="floods" empty="No flood has passed yet."/>
}

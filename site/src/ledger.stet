// The seasons so far, with the latest first.
import fields
import extra/data_table
import ./modal { Modal }
import ./rules/game { Entry }

pub data Row { season: Int, made: Int, rent: Int, eaten: Int, seeds: Int }
pub Row is fields.Fields

fn rows_of(entries: [Entry]) -> List<Row> {
  List.filled_by(entries.size, index => {
    Entry { made, rent, eaten, seeds } = entries[index]
    Row { season: index + 1, made, rent, eaten, seeds }
  })
}

pub view Ledger(entries: List<Entry>, on.close) {
  live columns = [
    data_table.column("season", "Season", width: 104, numeric: true),
    data_table.column("made", "Sugar", width: 104, numeric: true),
    data_table.column("rent", "Rent", width: 104, numeric: true),
    data_table.column("eaten", "Eaten", width: 104, numeric: true),
    data_table.column("seeds", "Seeds", width: 104, numeric: true),
  ]
  live table = data_table.table(
    rows_of(entries),
    row => "{row.season}",
    @columns,
    default_sort: "-season",
    is_paged: false,
  )

  <Modal class="ledger" aria-label="Ledger" on.close={on.close()}>
    <h2>"Ledger"</h2>
    <p class="muted">
      "The sugar that you made, the nectar that you refilled, the leaves that giraffes ate and the seeds that you set."
    </p>
    <data_table.Table
      table={@table}
      label="Seasons"
      empty="No season has passed yet."
      style.max-height="55dvh"
    />
    <footer><button on.click={on.close()}>"Close"</button></footer>
  </Modal>
}

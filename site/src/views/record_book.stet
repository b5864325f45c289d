import extra/data_table
import ../game
import ../rules/record
import ./titled_dialog { TitledDialog }

pub view RecordBook(on.close) {
  live tallies = record.tallies(game.village)
  live best_year = record.find_best(@tallies).map(place => @tallies[place].year)

  // Together these fit the narrowest phone.
  live columns = [
    data_table.column("year", "Summer", sortable: false, width: 64),
    data_table.column("points", "Your six", sortable: false, width: 64),
    data_table.column("wishes", "Wishes", sortable: false, width: 62),
    data_table.column("total", "Total", width: 84),
  ]
  live table = data_table.table(@tallies, tally => "{tally.year}", @columns, is_paged: false)

  <TitledDialog class="record" title="The record" aria-label="The record" on.close={on.close()}>
    <p class="muted">
      "A summer's total is the points for your six, and {record.points_a_wish} for each wish granted."
    </p>
    <data_table.Table
      table={@table}
      label="Finished summers"
      empty="No summer has ended yet."
      cards={false}
      style.max-height="55vh"
    >
      view cell(tally, field) {
        if field == "total" and tally.year == @best_year {
          <span class="badge primary">"Best"</span> " "
        }
        "{@table.cell_text(tally, field)}"
      }
    </data_table.Table>
  </TitledDialog>
}

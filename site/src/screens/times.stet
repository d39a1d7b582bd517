// The best time on every street that the player has got home on.
import fields
import extra/data_table
import widgets/dialog
import ../play/address
import ../play/rivals
import ../play/timing
import ../streets/plan { Number }

data Row { number: Number, name: Text, ticks: Int }
Row is fields.Fields

// Each run is played through again, so that the table and the menu go by the same test.
fn row_for(key: Int) -> Row? {
  number = try Number.of(key)
  track = try rivals.saved.value.track_on(number, plan.street_for(number))
  Row { number, name: plan.name_of(number), ticks: track.ticks() }
}

pub view Times(on.close) {
  live rows = rivals.saved.value.routes.keys().filter_map(key => row_for(key))
  live columns = [
    data_table.column("name", "Street"),
    data_table.column("number", "Number", numeric: true),
    data_table.column("ticks", "Best time", numeric: true),
  ]
  live table = data_table.table(
    @rows,
    row => "{row.number}",
    @columns,
    default_sort: "number",
    is_paged: false,
  )

  <dialog.Dialog aria-label="Best times" on.close={on.close()}>
    <h2>"Best times"</h2>
    <data_table.Table
      table={@table}
      label="Best times"
      class="times"
      cards={false}
      empty="Get home on a street, and its time will be here."
    >
      view cell(row, field) {
        match field {
          "name" => <button
            class="link"
            on.click={
              address.go_to(row.number)
              on.close()
            }
          >
            {row.name}
          </button>
          "number" => "{row.number}"
          else => "{timing.seconds(row.ticks)} s"
        }
      }
    </data_table.Table>
    <footer><button class="primary" autofocus on.click={on.close()}>"Close"</button></footer>
  </dialog.Dialog>
}

// The best time on every street that the player has got home on.
import fields
import extra/data_table
import widgets/dialog
import ../play/address
import ../play/rivals
import ../play/timing
import ../streets/plan { Number }

data Row { number: Number, name: Text, ticks: Int }
Row is fields.Fields

// Each run is played through again, so that the table and the menu go by the same test.
fn row_for(key: Int) -> Row? {
  number = try Number.of(key)
  track = try rivals.saved.value.track_on(number, plan.street_for(number))
  Row { number, name: plan.name_of(number), ticks: track.ticks() }
}

pub view Times(on.close) {
  var rows = List<Row>()
  var is_complete = false

  // A year of streets takes seconds to replay, so the page gets a turn after each one.
  task fill {
    restart on rivals.saved.value

    @rows = []
    @is_complete = false
    for key in rivals.saved.value.routes.keys().sorted() {
      await sleep(1ms)
      if row_for(key) is some(row) { @rows.push(row) }
    }

    @is_complete = true
  }

  live columns = [
    data_table.column("name", "Street"),
    data_table.column("number", "Number", numeric: true),
    data_table.column("ticks", "Best time", numeric: true),
  ]
  live table = data_table.table(
    if @is_complete or not @rows.is_empty() { @rows } else { none },
    row => "{row.number}",
    @columns,
    default_sort: "number",
    is_paged: false,
  )

  <dialog.Dialog aria-label="Best times" on.close={on.close()}>
    <h2>"Best times"</h2>
    <data_table.Table
      table={@table}
      label="Best times"
      class="times"
      cards={false}
      empty="Get home on a street, and its time will be here."
    >
      view cell(row, field) {
        match field {
          "name" => <button
            class="link"
            on.click={
              address.go_to(row.number)
              on.close()
            }
          >
            {row.name}
          </button>
          "number" => "{row.number}"
          else => "{timing.seconds(row.ticks)} s"
        }
      }
    </data_table.Table>
    <footer>
      <span role="status">
        if not @is_complete { "More are on the way…" }
      </span>
      <button class="primary" autofocus on.click={on.close()}>"Close"</button>
    </footer>
  </dialog.Dialog>
}

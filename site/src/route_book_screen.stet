// Every place in the book, as a table.
import fields
import icons { Icon }
import extra/data_table { DataTable }
import ../../share/places { Book, Details, Place }
import ../../src/account
import ../../src/route_book
import ./layout { Shell }
import ./place_forms { NewPlaceDialog }

data Row {
  id: Text,
  name: Text,
  crag: Text,
  kind: Text,
  grade: Text,
  reach: Text,
  status: Text,
  is_closed: Bool,
}

Row is fields.Fields

view RouteBookScreen() at "/places" in Shell {
  live me = await Server.account.me()
  live book = await Server.route_book.contents()
  live columns = [
    data_table.column("name", "Place"),
    data_table.column("crag", "Crag", filter: true),
    data_table.column("kind", "Kind", filter: true),
    data_table.column("grade", "Grade"),
    data_table.column("reach", "Ice from it reaches", sortable: false),
    data_table.column("status", "Status", filter: true),
  ]
  live table =
    data_table.table(@book.places.map(place => row_for(@book, place)), row => row.id, @columns)
  var is_adding = false

  <title>"Route book"</title>
  <main class="flow">
    <header>
      <hgroup><h1>"Route book"</h1><p>"The school's routes, waiting areas and paths."</p></hgroup>
      if @me.is_head_guide {
        <button class="primary" on.click={@is_adding = true}>
          <Icon name={icons.plus}/>"Add a place"
        </button>
      }
    </header>
    <DataTable table={@table} label="Places" empty="No places have been listed yet.">
      view cell(row, field) {
        match field {
          "name" => <a class="row-link" href="/places/{row.id}">{row.name}</a>
          "reach" => <span class="reach muted">{row.reach}</span>
          "status" => <span
            class="status"
            class.danger={row.is_closed}
            class.success={not row.is_closed}
          >
            {row.status}
          </span>
          else => "{@table.cell_text(row, field)}"
        }
      }
    </DataTable>
  </main>
  if @is_adding {
    <NewPlaceDialog book={@book} on.close={@is_adding = false}/>
  }
}

fn row_for(book: Book, place: Place) -> Row {
  Details { name, crag, kind, grade, .. } = place.details
  (below, is_closed) = (book.names_below(place.id), place.closure is not none)
  reach: Text = if below.is_empty() { "Nothing listed" } else { below.join(", ") }
  status = if is_closed { "Closed" } else { "Open" }
  Row { id: place.id, name, crag, kind: kind.label(), grade, reach, status, is_closed }
}

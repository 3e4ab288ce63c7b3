// Every place in the book, as a table.
import fields
import icons { Icon }
import extra/data_table { DataTable }
import ../../share/places { Details, Place }
import ../../src/account
import ../../src/route_book
import ./layout { Shell }
import ./place_forms { NewPlaceDialog }

data Row { id: Text, name: Text, crag: Text, kind: Text, grade: Text }
Row is fields.Fields

view RouteBookScreen() at "/" in Shell {
  live me = await Server.account.me()
  live book = await Server.route_book.contents()
  live columns = [
    data_table.column("name", "Place"),
    data_table.column("crag", "Crag", filter: true),
    data_table.column("kind", "Kind", filter: true),
    data_table.column("grade", "Grade"),
  ]
  live table = data_table.table(@book.places.map(row_for), row => row.id, @columns)
  var is_adding = false

  <title>"Route book"</title>
  <main class="flow">
    <header>
      <hgroup><h1>"Route book"</h1><p>"The school's routes, waiting areas and paths."</p></hgroup>
      if @me.is_head_guide {
        <button class="primary" on.click={@is_adding = true}>
          <Icon name={icons.plus}/>"Add a place"
        </button>
      }
    </header>
    <DataTable table={@table} label="Places" empty="The head guide hasn't listed any places yet."/>
  </main>
  if @is_adding {
    <NewPlaceDialog book={@book} on.close={@is_adding = false}/>
  }
}

fn row_for(place: Place) -> Row {
  Details { name, crag, kind, grade, .. } = place.details
  Row { id: place.id, name, crag, kind: kind.label(), grade }
}

// One place's page in the route book.
import calls
import icons { Icon }
import router
import widgets/dialog
import widgets/menus
import ../../share/places { Book, Place }
import ../../src/account
import ../../src/closures
import ../../src/route_book
import ./closure_parts { AffectedPlans, CloseButton, ClosureNotice }
import ./layout { Shell }
import ./link_editor { Neighbors }
import ./place_forms { EditPlaceDialog }
import ./wall { FallZone }

view PlaceScreen(id: Text) at "/places/{id}" in Shell {
  live me = await Server.account.me()
  live book = await Server.route_book.contents()
  live place = await Server.route_book.one(id)
  live affected = await Server.closures.affected(id)
  live untold = await Server.closures.untold(id)

  <title>{@place.details.name}</title>
  <main class="flow">
    <header>
      <hgroup><h1>{@place.details.name}</h1><p>{@place.details.summary()}</p></hgroup>
      if @place.closure is none { <a class="button primary" href="/?place={id}">"Book it"</a> }
      if @me.is_head_guide {
        if @place.closure is none {
          <CloseButton place={@place} affected={@affected} untold={@untold}/>
        }
        <PlaceMenu book={@book} place={@place}/>
      }
    </header>
    if @place.closure is some(closure) {
      <ClosureNotice
        place={@place}
        closure={closure}
        affected={@affected}
        may_reopen={@me.is_head_guide}
      />
      // Once a place is closed, these matter more than the wall does.
      <AffectedPlans place={@place} affected={@affected} untold={@untold}/>
    }
    if not @place.details.notes.is_blank() { <p class="notes">{@place.details.notes}</p> }
    <div class="with-panel">
      <FallZone book={@book} top={@place}/>
      <div class="stack">
        <Neighbors book={@book} place={@place} side={:above} may_edit={@me.is_head_guide}/>
        <Neighbors book={@book} place={@place} side={:below} may_edit={@me.is_head_guide}/>
      </div>
    </div>
    if @place.closure is none { <AffectedPlans place={@place} affected={@affected}/> }
  </main>
}

view PlaceMenu(book: Book, place: Place) {
  live decision = calls.deciding_on(place)
  var is_editing = false

  action remove() {
    skip if running

    question = "Remove {place.details.name} from the book?"
    if not await dialog.confirm(question, accept: "Remove", is_destructive: true) { return }
    await Server.route_book.remove(@decision.seen)
    router.replace("/places")
  }

  <menus.Menu class="icon" aria-label="More">
    view label() { <Icon name={icons.ellipsis}/> }
    <menus.MenuItem on.click={@is_editing = true}>"Edit details"</menus.MenuItem>
    <menus.MenuItem on.click={remove()}>"Remove from the book"</menus.MenuItem>
  </menus.Menu>
  if @is_editing {
    <EditPlaceDialog book={book} place={place} on.close={@is_editing = false}/>
  }
}

// The head guide's forms for a place's details.
import editing { Draft }
import router
import widgets/dialog
import ../../share/places { Book, Details, Kind, Place }
import ../../src/route_book
import ./layout { Field }

pub view NewPlaceDialog(book: Book, on.close) {
  var draft = Draft<Details>.blank()

  <dialog.Dialog aria-label="New place" on.close={on.close()}>
    <form
      edits={edit @draft}
      key={1}
      on.submit={
        id = await Server.route_book.add(form)
        router.push("/places/{id}")
      }
    >
      <h2>"New place"</h2>
      <PlaceFields book={book} details={edit @draft}/>
      <footer>
        <button type="button" on.click={on.close()}>"Cancel"</button>
        <button class="primary">"Add to the book"</button>
      </footer>
    </form>
  </dialog.Dialog>
}

pub view EditPlaceDialog(book: Book, place: Place, on.close) {
  var draft = Draft.of(place.details)

  <dialog.Dialog aria-label="Edit place" on.close={on.close()}>
    <form
      edits={edit @draft}
      key={place.id}
      on.submit={
        await Server.route_book.update(place.id, form)
        on.close()
      }
    >
      <h2>"Edit {place.details.name}"</h2>
      <PlaceFields book={book} details={edit @draft}/>
      <footer>
        <button type="button" on.click={on.close()}>"Cancel"</button>
        <button class="primary">"Save"</button>
      </footer>
    </form>
  </dialog.Dialog>
}

view PlaceFields(book: Book, edit details: Draft<Details>) {
  <Field label="Name" value={edit @details.name} required autofocus autocomplete="off"/>
  <Field label="At crag" value={edit @details.crag} list="crags" required autocomplete="off"/>
  <datalist id="crags">
    for crag in book.crags() {
      <option value={crag}></option>
    }
  </datalist>
  <div class="field-row">
    <label>
      "Kind of place"
      <select value={edit @details.kind}>
        for kind in Kind.all { <option value={kind.name}>{kind.label()}</option> }
      </select>
    </label>
    <Field label="Grade, if any" value={edit @details.grade} placeholder="WI3, 30 m"/>
  </div>
  <div><label>"Notes" <textarea value={edit @details.notes}></textarea></label></div>
}

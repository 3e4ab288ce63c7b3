// What an outing's screen offers to do with it.
import editing { Draft }
import widgets/dialog
import ../../share/itineraries { Outing }
import ../../share/places { Book }
import ../../src/outings
import ./layout { Field }
import ./outing_form { StopFields }

pub view ChangeOutingDialog(book: Book, outing: Outing, on.close) {
  var draft = Draft.of(outing.itinerary)
  live has_begun = outing.phase is not :upcoming

  <dialog.Dialog aria-label="Change this outing" on.close={on.close()}>
    <form
      edits={edit @draft}
      key={outing.id}
      on.submit={
        await Server.outings.update(outing.id, form)
        on.close()
      }
    >
      <h2>"Change this outing"</h2>
      <div class="group-fields">
        <Field label="Group name" value={edit @draft.group} disabled={@has_begun} required/>
        <Field label="How many" type="number" min="1" value={edit @draft.size} disabled={@has_begun} required/>
      </div>
      <div class="field-row">
        <Field label="Day" type="date" value={edit @draft.day} disabled={@has_begun} required/>
        <Field label="Start" type="time" value={edit @draft.from} disabled={@has_begun} required/>
      </div>
      if outing.stops.any(it => it.closure_reason is not none) {
        <p class="muted">
          "A stop on a closed place can be left as it is, dropped, moved elsewhere or given an earlier end. It can only be extended if it had begun when the place was closed."
        </p>
      }
      <StopFields
        book={book}
        draft={edit @draft}
        group={@draft.group.value() else outing.itinerary.group}
        size={@draft.size.value() else outing.itinerary.size}
        saved={outing}
      />
      <footer>
        <button type="button" on.click={on.close()}>"Leave it"</button>
        <button class="primary">"Save"</button>
      </footer>
    </form>
  </dialog.Dialog>
}

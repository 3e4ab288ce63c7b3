// What lies directly above and below a place, which the head guide can change.
import icons { Icon }
import text_search
import widgets/combobox { Option, SearchableSelect }
import widgets/dialog
import ../../share/fall_lines { Link, directly_above, directly_below }
import ../../share/places { Book, Place }
import ../../src/links
import ./booking_parts { BookingList }

pub type Side = above | below

// The link that puts `other` on this side of `own`.
fn Side.link(self, own: Str, other: Str) -> Link {
  if self is :above { Link { upper: other, lower: own } } else { Link { upper: own, lower: other } }
}

pub view Neighbors(book: Book, place: Place, side: Side, may_edit: Bool) {
  live ids = if side is :above {
    directly_above(book.links, place.id)
  } else {
    directly_below(book.links, place.id)
  }

  live others = book.places.filter(other => other.id != place.id and not @ids.has(other.id))

  <div class="card stack neighbors-{side.name}">
    <h2>"Directly {side.name}"</h2>
    if @ids.is_empty() {
      <p class="muted">"Nothing is listed."</p>
    } else {
      <ul class="list">
        for other in @ids.filter_map(id => book.place(id)) {
          <li>
            <div><a href="/places/{other.id}">{other.details.name}</a></div>
            if may_edit {
              <UnlinkButton place={place} other={other} side={side}/>
            }
          </li>
        }
      </ul>
    }
    if may_edit {
      <LinkForm place={place} side={side} choices={@others}/>
    }
  </div>
}

view UnlinkButton(place: Place, other: Place, side: Side) {
  <button
    class="ghost icon small"
    aria-label="Unlink {other.details.name}"
    on.click={
      link = side.link(place.id, other.id)
      question = "Is {other.details.name} no longer {side.name} {place.details.name}?"
      detail = "Without this link, groups on either side of it may be booked at the same time."
      if await dialog.confirm(
        question,
        detail: detail,
        accept: "Remove the link",
        is_destructive: true,
      ) {
        await Server.links.remove(link.upper, link.lower)
      }
    }
  >
    <Icon name={icons.x}/>
  </button>
}

view LinkForm(place: Place, side: Side, choices: List<Place>) {
  var search = ""
  var refused: Link? = none
  live options = choices
    .filter(choice => text_search.contains(choice.details.name, @search))
    .map(choice => Option { value: choice.id, label: choice.details.name })

  fn add(other_id: Text) {
    link = side.link(place.id, other_id)
    @refused = none
    await Server.links.add(link.upper, link.lower) catch refusal {
      @refused = link
      fail refusal
    }
  }

  <form
    on.submit={
      // allow(unchecked-edit): This only adds a link, and its field starts blank.
      await add(form)
      form.reset()
      @search = ""
    }
  >
    <div class="picker">
      <div>
        <SearchableSelect
          name="other_id"
          aria-label="Add a place {side.name}"
          placeholder="Add a place {side.name}…"
          options={@options}
          on.search={@search = value}
          required
        />
      </div>
      <button aria-label="Link {side.name}">"Link"</button>
    </div>
  </form>
  if @refused is some(link) { <Clashes link={link}/> }
}

view Clashes(link: Link) {
  live clashing = Server.links.clashing(link.upper, link.lower)

  if @clashing is some(bookings) and not bookings.is_empty() {
    <h3>"In the way of this link"</h3>
    <div class="alert warning">
      <div>
        <strong>"This link isn't saved."</strong>
        <p>
          "Groups can still book as if it weren't there. Add it again once these bookings have been dealt with."
        </p>
      </div>
    </div>
    <BookingList bookings={bookings}/>
  }
}

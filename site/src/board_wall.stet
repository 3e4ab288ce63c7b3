// The wall as it stands during a slot: who is on it, and what their ice can reach.
import ../../share/fall_lines { fall_zone }
import ../../share/obstacles { Obstacle }
import ../../share/places { Book, Place }
import ../../share/plans { Day }
import ../../share/slots { Slot }
import ./wall { TileText, Wall }

pub view BoardWall(book: Book, crag: Str, day: Day, slot: Slot, chosen_id: Text, on.choose: Text) {
  live out = day.bookings.filter(booking => booking.plan.slot.overlaps(slot))
  live exposed =
    Set.of(@out.flat_map(booking => fall_zone(book.links, booking.plan.place_id).keys()))
  live shaded = fall_zone(book.links, chosen_id)
  live blockers = obstacles.in_line_with(book.links, @out, chosen_id)

  <Wall book={book} crag={crag} shaded={@shaded} exposed={@exposed}>
    view tile(place) {
      nearest = obstacles.in_line_with(book.links, @out, place.id).min_by(it => Int(it.relation))
      <button
        class="tile"
        class.occupied={nearest?.relation == :same_place}
        class.exposed={nearest?.relation == :overhead}
        class.over-group={nearest?.relation == :beneath}
        class.blocking={@blockers.any(it => it.booking.plan.place_id == place.id)}
        class.chosen={place.id == chosen_id}
        class.shaded={place.id != chosen_id and @shaded.has(place.id)}
        class.closed={place.closure is not none}
        aria-pressed={place.id == chosen_id}
        on.click={on.choose(place.id)}
      >
        <TileText place={place} note={standing_note(place, nearest, day.covers(slot))}/>
      </button>
    }
  </Wall>
  <ul class="legend" aria-label="Key">
    <li><i class="tile occupied"></i>"Booked"</li>
    <li><i class="tile exposed"></i>"Under a group"</li>
    <li><i class="tile over-group"></i>"Above a group"</li>
    <li><i class="tile shaded"></i>"Under your choice"</li>
    <li><i class="tile closed"></i>"Closed"</li>
  </ul>
}

fn standing_note(place: Place, nearest: Obstacle?, is_loaded: Bool) -> Text {
  is_open = place.closure is none
  if is_open and not is_loaded { return "Loading…" }
  obstacle = nearest else return if is_open { "Free" } else { "Closed" }
  if is_open { obstacle.label() } else { "Closed · {obstacle.label()}" }
}

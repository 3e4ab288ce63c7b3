// A crag drawn as a wall, with each place above those that its ice falls on.
import icons { Icon }
import ../../share/fall_lines { fall_zone }
import ../../share/obstacles
import ../../share/places { Book, Kind, Place }
import ./wall_layout { Line, place_width }

// These are in the drawing's own units, of which 16 make a rem.
const row_height = 102
const tile_height = 70

// `shaded` is the fall zone of the place that's chosen, and `exposed` is that of the groups that
// are booked. `tile` draws one place.
pub view Wall(
  book: Book,
  crag: Str,
  shaded: Set<Text>,
  exposed: Set<Text> = Set(),
  tile: view(Place),
) {
  live wall = wall_layout.arrange(wall_layout.drawn_with(book, crag), book.links)
  live height = (@wall.row_count - 1) * row_height + tile_height
  live unit = 100.0 / F64(max(@wall.width, 1))
  live places_across = F64(@wall.width) / F64(place_width)

  <div>
    <div class="wall" role="group" aria-label="{crag}, from top to bottom">
      <div
        class="face"
        style.height="{F64(@height) / 16.0}rem"
        style.min-width="{@places_across * 6.75}rem"
        style.max-width="{@places_across * 13.0}rem"
      >
        <svg viewBox="0 0 {@wall.width} {@height}" preserveAspectRatio="none" aria-hidden="true">
          for line in @wall.lines key (line.link.upper, line.link.lower) {
            <path
              d={path_of(line)}
              class.shaded={shaded.has(line.link.upper)}
              class.exposed={exposed.has(line.link.upper)}
            />
          }
        </svg>
        for (id, spot) in @wall.from_the_top() key id {
          place = book.place(id) else continue
          <div
            class="spot"
            style.left="{F64(spot.x - place_width / 2) * @unit}%"
            style.width="{F64(place_width) * @unit}%"
            style.top="{F64(spot.row * row_height) / 16.0}rem"
            style.height="{F64(tile_height) / 16.0}rem"
          >
            tile(place)
          </div>
        }
      </div>
    </div>
    if not @wall.apart.is_empty() {
      <div class="apart" role="group" aria-label="No links recorded">
        <p><strong>"No links recorded"</strong>" The book lists nothing above or below these."</p>
        <div class="places">
          for id in @wall.apart {
            place = book.place(id) else continue
            <div style.height="{F64(tile_height) / 16.0}rem">tile(place)</div>
          }
        </div>
      </div>
    }
  </div>
}

// The line curves between rows, and runs straight down through each one that it crosses.
fn path_of(line: Line) -> Text {
  var path = ""
  for i in 1..line.spots.size {
    (from, to) = (line.spots[i - 1], line.spots[i])
    (top, bottom) = (from.row * row_height + tile_height, to.row * row_height)
    middle = (top + bottom) / 2
    path.add(if i == 1 { "M" } else { "L" })
    path.add("{from.x} {top}C{from.x} {middle} {to.x} {middle} {to.x} {bottom}")
  }

  path
}

// What goes inside an element that has the class `tile`.
pub view TileText(place: Place, note: Str) {
  <strong><KindIcon kind={place.details.kind}/>{place.details.name}</strong>
  <small>
    if place.closure is not none { <Icon name={icons.ban}/> }
    {note}
  </small>
}

pub view KindIcon(kind: Kind) {
  match kind {
    :route => <Icon name={icons.pickaxe}/>
    :waiting_area => <Icon name={icons.backpack}/>
    :path => <Icon name={icons.footprints}/>
  }
}

// The wall around one place, with everything below it shaded.
pub view FallZone(book: Book, top: Place) {
  live zone = fall_zone(book.links, top.id)

  <Wall book={book} crag={top.details.crag} shaded={@zone}>
    view tile(place) {
      <a
        class="tile"
        class.chosen={place.id == top.id}
        class.shaded={place.id != top.id and @zone.has(place.id)}
        class.closed={place.closure is not none}
        href="/places/{place.id}"
      >
        <TileText place={place} note={position_note(book, top, place)}/>
      </a>
    }
  </Wall>
}

fn position_note(book: Book, top: Place, place: Place) -> Text {
  position: Text = match obstacles.relation_of(book.links, place.id, top.id) {
    some(:beneath) => "Exposed"
    some(:overhead) => "Overhead"
    some(:same_place) | none => place.details.kind.label()
  }

  if place.closure is none { position } else { "Closed · {position}" }
}

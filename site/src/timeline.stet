// A crag's whole day, with a track for each place.
import ../../share/obstacles { Obstacle }
import ../../share/places { Book }
import ../../share/plans { Booking }
import ../../share/slots { Slot, minute_of }
import ./wall { KindIcon }
import ./wall_layout

// The whole hours that a track spans.
data Scale { first_hour: Int, end_hour: Int }

// The working day, stretched to include all of these slots.
fn Scale.new(shown: [Slot]) -> Scale {
  var scale = Scale { first_hour: 7, end_hour: 17 }
  for slot in shown {
    scale.first_hour = min(scale.first_hour, slot.from.hour)
    scale.end_hour = max(scale.end_hour, minute_of(slot.until).ceil_div(60))
  }

  scale
}

fn Scale.percent(self, minutes: Int) -> F64 {
  F64(minutes * 100) / F64((@end_hour - @first_hour) * 60)
}

fn Scale.left(self, slot: Slot) -> F64 { @percent(minute_of(slot.from) - @first_hour * 60) }
fn Scale.width(self, slot: Slot) -> F64 { @percent(max(slot.minutes(), 0)) }

pub view Timeline(
  book: Book,
  crag: Str,
  bookings: [Booking],
  slot: Slot,
  chosen_id: Text,
  on.choose: Text,
) {
  live scale = Scale(bookings.map(booking => booking.plan.slot) + [slot])
  live wall = wall_layout.arrange(wall_layout.drawn_with(book, crag), book.links)

  <div class="timeline">
    <div class="lane" aria-hidden="true">
      <span class="name"></span>
      <div class="hours">
        for hour in @scale.first_hour..@scale.end_hour { <span>"{hour.zero_pad(2)}"</span> }
      </div>
    </div>
    for id in @wall.from_the_top().map(((id, _)) => id) + @wall.apart key id {
      place = book.place(id) else continue
      <div class="lane" class.chosen={id == chosen_id}>
        <button class="plain name" on.click={on.choose(id)}>
          <KindIcon kind={place.details.kind}/><span>{place.details.name}</span>
          if place.closure is not none { <span class="badge danger">"Closed"</span> }
        </button>
        <div
          class="track"
          class.closed={place.closure is not none}
          style.background-size="{@scale.percent(60)}% 100%"
        >
          for obstacle in obstacles.in_line_with(book.links, bookings, id) key obstacle.booking.id {
            <Bar obstacle={obstacle} scale={@scale}/>
          }
          <div
            class="wanted"
            style.left="{@scale.left(slot)}%"
            style.width="{@scale.width(slot)}%"
          ></div>
        </div>
      </div>
    }
  </div>
}

view Bar(obstacle: Obstacle, scale: Scale) {
  live booking = obstacle.booking

  <a
    class="tile bar"
    class.occupied={obstacle.relation is :same_place}
    class.exposed={obstacle.relation is :overhead}
    class.over-group={obstacle.relation is :beneath}
    style.left="{scale.left(@booking.plan.slot)}%"
    style.width="{scale.width(@booking.plan.slot)}%"
    href={@booking.page()}
    data-tip={@booking.summary()}
  >
    <span>{obstacle.label()}</span>
  </a>
}

// The board shows one crag on one day. What's chosen is kept in the address, so it can be shared.
import icons { Icon }
import locale
import time { Date, TimeOfDay }
import widgets/tabs
import ../../share/plans { Day }
import ../../share/slots { Slot, at_minute, day_label, last_minute, minute_of }
import ../../src/notice_wording { Notice }
import ../../src/notices
import ../../src/route_book
import ../../src/schedule
import ./board_wall { BoardWall }
import ./booking_parts { BookingList, headcount }
import ./layout { Shell }
import ./request_panel { RequestPanel }
import ./timeline { Timeline }
import ./week_strip { WeekStrip }

view BoardScreen(
  edit date: Date? = none,
  edit from: TimeOfDay? = none,
  edit until: TimeOfDay? = none,
  edit crag: Text = "",
  edit place: Text = "",
) at "/" in Shell {
  live book = await Server.route_book.contents()
  live day = await Server.schedule.day(@date)
  live upsets = await Server.notices.mine()

  // Until a new day has loaded, `day` is still the old one. The request is always for the new one.
  live usual = usual_slot(@date else @day.date, @day)
  live slot = Slot { ..@usual, from: @from else @usual.from, until: @until else @usual.until }
  live chosen = @book.place(@place)
  live wanted_crag = @chosen?.details.crag else @crag
  live shown_crag =
    @book.crags().first_where(it => it == @wanted_crag) else @book.crags().first() else ""

  // The usual slot moves with the clock, so this fixes it before anyone fills in a request.
  fn choose(place_id: Str, wanted: Slot) {
    (@crag, @place) = (@shown_crag, place_id)
    (@date, @from, @until) = (wanted.day, wanted.from, wanted.until)
    if not place_id.is_empty() { Window.scroll_into_view("request") }
  }

  <title>"Board for {day_label(@day.date)}"</title>
  <main class="flow">
    for notice in @upsets { <Upset notice={notice}/> }
    <div class="heading">
      <hgroup>
        <h1>{locale.date(@day.date, :full)}</h1>
        <p>
          if @day.bookings.is_empty() { "Nobody is booked." } else { "{headcount(@day.bookings)}." }
        </p>
      </hgroup>
      if not @book.places.is_empty() {
        <a class="button" href="/outings/new?date={@slot.day}">
          <Icon name={icons.route}/>"Book an outing"
        </a>
      }
      <WeekStrip day={@day} on.pick={@date = value}/>
    </div>
    if @book.places.is_empty() {
      <div class="empty">
        <h2>"The route book is empty"</h2>
        <p>
          "Once the head guide has listed the routes, and what lies below each, they're drawn here."
        </p>
        <a class="button" href="/places">"Open the route book"</a>
      </div>
    } else {
      <div class="toolbar">
        <tabs.Tabs
          id="crags"
          aria-label="Crags"
          items={@book.crags()}
          selected={@shown_crag}
          on.select={(@crag, @place) = (value, "")}
        >
          view label(name) { {name} }
        </tabs.Tabs>
        <div class="when">
          <label>"Day" <input type="date" value={@slot.day} on.change={@date = value}/></label>
          <label>"From" <input type="time" value={@slot.from} on.change={@from = value}/></label>
          <label>"Until" <input type="time" value={@slot.until} on.change={@until = value}/></label>
        </div>
      </div>
      <tabs.Panel id="crags">
        <div class="with-panel">
          <div>
            if @slot.minutes() <= 0 {
              <p class="alert warning">"The end has to be later than the start."</p>
            } else {
              <BoardWall
                book={@book}
                crag={@shown_crag}
                day={@day}
                slot={@slot}
                chosen_id={@place}
                on.choose={choose(value, @slot)}
              />
            }
          </div>
          if @chosen is some(chosen) {
            <RequestPanel
              book={@book}
              day={@day}
              place={chosen}
              slot={@slot}
              on.pick={choose(chosen.id, value)}
              on.close={choose("", @slot)}
            />
          } else {
            <div class="card stack">
              <hgroup>
                <h2>"Pick a place on the wall"</h2>
                <p>"You'll see what its ice can reach, and who is in the way."</p>
              </hgroup>
              <BookingList
                bookings={@day.bookings}
                empty="{day_label(@day.date)} is free all day."
              />
            </div>
          }
        </div>
      </tabs.Panel>
      <section>
        <h2>"{@shown_crag} on {day_label(@day.date)}, hour by hour"</h2>
        <Timeline
          book={@book}
          crag={@shown_crag}
          bookings={@day.bookings}
          slot={@slot}
          chosen_id={@place}
          on.choose={choose(value, @slot)}
        />
      </section>
    }
  </main>
}

view Upset(notice: Notice) {
  <div class="alert warning banner upset">
    <Icon name={icons.triangle_alert}/>
    <div><strong>{notice.headline}</strong><p>{notice.detail}</p></div>
    <a class="button small" href={plans.page_of(notice.booking_id, notice.outing_id)}>
      if notice.outing_id is none { "View booking" } else { "View outing" }
    </a>
  </div>
}

// Three hours from 09:00, or later in the day from the current quarter of an hour.
fn usual_slot(date: Date, loaded: Day) -> Slot {
  earliest = if date == loaded.today { minute_of(loaded.time_now) / 15 * 15 } else { 0 }
  start = max(9 * 60, earliest)
  Slot { day: date, from: at_minute(start), until: at_minute(min(start + 3 * 60, last_minute)) }
}

// The school's bookings, as a table.
import fields
import icons { Icon }
import extra/data_table { DataTable, Query }
import widgets/menus
import widgets/tabs
import ../../share/itineraries { Outing }
import ../../share/plans { Booking }
import ../../share/slots { Slot }
import ../../src/account
import ../../src/schedule
import ./booking_parts { StatusBadge, status_of }
import ./layout { Shell }

table Showing | label: Str     | empty: Str {
  mine        | "Mine"         | "You have nothing booked. Pick a route on the board."
  everyone    | "Everyone's"   | "Nobody has anything booked."
  past        | "Last 90 days" | "No booking has ended in the last 90 days."
}

// A single booking or a whole outing. `starts` is for sorting by, and `places` for filtering.
data Row {
  starts: Text,
  when: Text,
  place: Text,
  places: List<Text>,
  group: Text,
  size: Int,
  instructor: Text,
  status: Text,
  slot: Slot,
  telling: Booking,  // the single booking, or the stop whose status is its outing's
}

Row is fields.Fields

view BookingsScreen(edit show: Showing = :mine) at "/bookings" in Shell {
  live me = await Server.account.me()
  live singles = await Server.schedule.upcoming()
  live outings = await Server.schedule.upcoming_outings()
  live upcoming = rows_for(@singles, @outings)

  <title>"Bookings"</title>
  <main class="flow">
    <header>
      <h1>"Bookings"</h1>
      <a class="button" href="/outings/new"><Icon name={icons.route}/>"Book an outing"</a>
    </header>
    <tabs.Tabs
      id="bookings"
      aria-label="Which bookings"
      items={Showing.all}
      selected={@show}
      on.select={@show = value}
    >
      view label(tab) { {tab.label} }
    </tabs.Tabs>
    <tabs.Panel id="bookings">
      match @show {
        :mine => <BookingTable
          rows={@upcoming.filter(it => it.telling.instructor_id == @me.id)}
          empty={@show.empty}
        />
        :everyone => <BookingTable rows={@upcoming} empty={@show.empty}/>
        :past => <PastBookings/>
      }
    </tabs.Panel>
  </main>
}

view PastBookings() {
  live singles = Server.schedule.recent()
  live outings = Server.schedule.recent_outings()
  live recent = if @singles is some(singles) and @outings is some(outings) {
    rows_for(singles.reversed(), outings).reversed()
  } else {
    none
  }

  <BookingTable rows={@recent} empty={Showing.past.empty}/>
}

view BookingTable(rows: List<Row>?, empty: Str) {
  var query = Query {}
  live columns = [
    data_table.column("group", "Group"),
    data_table.column("starts", "When", also_shows: ["when"]),
    data_table.column("place", "Place", cell_class: "wrap"),
    data_table.column("instructor", "Instructor", filter: true),
    data_table.column("size", "People", numeric: true),
    data_table.column("status", "Status", filter: true),
  ]

  // The table's own filter would miss an outing, which is at several places.
  live wanted = @query.filter_values("place")
  live table = data_table.table(
    rows.map(all => all.filter(row => @wanted.is_empty() or row.places.any(it => @wanted.has(it)))),
    row => row.telling.id,
    @columns,
    @query,
    own_filters: ["place"],
    on.query: @query = value,
  )

  <DataTable table={@table} label="Bookings" empty={empty}>
    view filters() {
      <PlaceFilter rows={rows else []} query={@query} on.change={@table.show(value)}/>
    }
    view cell(row, field) {
      match field {
        "group" => <a class="row-link" href={row.telling.page()}>{row.group}</a>
        "starts" => <time>{row.when}</time>
        "status" => <StatusBadge booking={row.telling}/>
        else => "{@table.cell_text(row, field)}"
      }
    }
  </DataTable>
}

view PlaceFilter(rows: List<Row>, query: Query, on.change: Query) {
  live wanted = query.filter_values("place")
  live names = Set.of(rows.flat_map(row => row.places) + @wanted).keys().sorted()

  <menus.Popover popup_label="Places" aria-label="Filter by Place">
    view label() {
      <Icon name={icons.list_filter}/>"Place"
      if not @wanted.is_empty() { <span class="badge">"{@wanted.size}"</span> }
    }
    <div class="stack">
      for name in @names {
        <label>
          <input
            type="checkbox"
            checked={@wanted.has(name)}
            on.change={on.change(query.with_filter("place", name, checked))}
          />
          {name}
        </label>
      }
    </div>
  </menus.Popover>
}

// In the order that they start.
fn rows_for(singles: [Booking], outings: [Outing]) -> List<Row> {
  rows = singles.map(single_row) + outings.map(outing_row)
  rows.sorted_by(row => (row.slot.day, row.slot.from))
}

fn single_row(booking: Booking) -> Row { row_for(booking, booking.plan.slot, [booking.place_name]) }

// Every stop has the outing's group, instructor and page, so the one that has its status can tell
// those too. The hours and the places are the whole outing's, up to where it was ended.
fn outing_row(outing: Outing) -> Row {
  places = outing.stops[..outing.itinerary.stops.size].map(it => it.place_name)
  row_for(outing.telling_stop(), outing.itinerary.slot(), places)
}

fn row_for(telling: Booking, slot: Slot, take places: List<Text>) -> Row {
  Row {
    starts: "{slot.day} {slot.from}",
    when: slot.label(),
    place: places.join(" → "),
    places,
    group: telling.plan.group,
    size: telling.plan.size,
    instructor: telling.instructor,
    status: status_of(telling),
    slot,
    telling,
  }
}

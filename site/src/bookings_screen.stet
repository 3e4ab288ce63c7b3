// The school's bookings, as a table.
import fields
import extra/data_table { DataTable }
import widgets/tabs
import ../../share/plans { Booking }
import ../../src/account
import ../../src/schedule
import ./booking_parts { StatusBadge, status_of }
import ./layout { Shell }

table Showing | label: Str     | empty: Str {
  mine        | "Mine"         | "You have nothing booked. Pick a route on the board."
  everyone    | "Everyone's"   | "Nobody has anything booked."
  past        | "Last 90 days" | "No booking has ended in the last 90 days."
}

// `starts` is only for sorting by.
data Row {
  starts: Text,
  place: Text,
  group: Text,
  size: Int,
  instructor: Text,
  status: Text,
  booking: Booking,
}

Row is fields.Fields

view BookingsScreen(edit show: Showing = :mine) at "/bookings" in Shell {
  live me = await Server.account.me()
  live upcoming = await Server.schedule.upcoming()

  <title>"Bookings"</title>
  <main class="flow">
    <h1>"Bookings"</h1>
    <tabs.Tabs
      id="bookings"
      aria-label="Which bookings"
      items={Showing.all}
      selected={@show}
      on.select={@show = value}
    >
      view label(tab) { {tab.label} }
    </tabs.Tabs>
    <tabs.Panel id="bookings">
      match @show {
        :mine => <BookingTable
          bookings={@upcoming.filter(it => it.instructor_id == @me.id)}
          empty={@show.empty}
        />
        :everyone => <BookingTable bookings={@upcoming} empty={@show.empty}/>
        :past => <PastBookings/>
      }
    </tabs.Panel>
  </main>
}

view PastBookings() {
  live recent = Server.schedule.recent()

  <BookingTable bookings={@recent} empty={Showing.past.empty}/>
}

view BookingTable(bookings: List<Booking>?, empty: Str) {
  live columns = [
    data_table.column("group", "Group"),
    data_table.column("starts", "When"),
    data_table.column("place", "Place", filter: true),
    data_table.column("instructor", "Instructor", filter: true),
    data_table.column("size", "People", numeric: true),
    data_table.column("status", "Status", filter: true),
  ]
  live table =
    data_table.table(bookings.map(all => all.map(row_for)), row => row.booking.id, @columns)

  <DataTable table={@table} label="Bookings" empty={empty}>
    view cell(row, field) {
      match field {
        "group" => <a class="row-link" href="/bookings/{row.booking.id}">{row.group}</a>
        "starts" => <time>{row.booking.plan.slot.label()}</time>
        "status" => <StatusBadge booking={row.booking}/>
        else => "{@table.cell_text(row, field)}"
      }
    }
  </DataTable>
}

fn row_for(booking: Booking) -> Row {
  Row {
    starts: "{booking.plan.slot.day} {booking.plan.slot.from}",
    place: booking.place_name,
    group: booking.plan.group,
    size: booking.plan.size,
    instructor: booking.instructor,
    status: status_of(booking),
    booking,
  }
}

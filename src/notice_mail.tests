// The scenes about emails are in notices.tests, with those about the board's notices.

test "the queues and their jobs are as earlier releases saved them" {
  expect (BookingMails.name, OutingMails.name) == ("booking-notices", "outing-notices")
  expect json.decode<OutingMail>(`{"outing_id":"day","closed_place_id":null}`).topic()
    == :outing_called_off("day")
  expect json.decode<OutingMail>(`{"outing_id":"day","closed_place_id":"cave"}`).topic()
    == :outing_on_closed_place("day", "cave")
}

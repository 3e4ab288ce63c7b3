// What the route book says about a place. A form shows the message that follows each `where`.
import time
import ./fall_lines { Link, fall_zone }

pub type Kind = route | waiting_area | path

pub table Kind.label(self) -> Str {
  :route        => "Route"
  :waiting_area => "Waiting area"
  :path         => "Path"
}

pub type Name = Text
  where not it.is_blank() and it.char_count() <= 60, "Enter a name of up to 60 characters."

pub type Grade = Text where it.char_count() <= 20, "Keep the grade to 20 characters."
pub type Notes = Text where it.char_count() <= 1_000, "Keep the notes to 1,000 characters."

// The crag only decides which places are drawn together. It has no say in who is below whom.
pub data Details {
  name: Name,
  kind: Kind = :route,
  crag: Name,
  grade: Grade = "",
  notes: Notes = "",
}

pub fn Details.summary(self) -> Text {
  parts: List<Text> = [@kind.label(), @grade, @crag]
  parts.filter(part => not part.is_blank()).join(" · ")
}

pub data Closure { reason: Text, by_name: Text, at: Moment, day: time.Date }
pub data Place { key id: Text, details: Details, closure: Closure? = none }

// The places are in the order that they were added.
pub data Book { places: List<Place>, links: List<Link> }

pub fn Book.place(self, id: Str) -> Place? { @places.first_where(place => place.id == id) }

pub fn Book.names(self, ids: [Text]) -> List<Text> {
  ids.filter_map(id => @place(id)).map(place => Text(place.details.name))
}

// The names of all the places below this one, nearest first.
pub fn Book.names_below(self, id: Text) -> List<Text> {
  @names(fall_zone(@links, id).keys().filter(other => other != id))
}

pub fn Book.crags(self) -> List<Text> {
  Set.of(@places.map(place => Text(place.details.crag))).keys()
}

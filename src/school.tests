// The school that most scenes start from. Ice falls down these lines:
//
//   Pillar
//     |
//   Curtain   Gully      Slab (at another crag)
//       \     /
//        Base
import server/scenarios { TestClient }
import ../share/places { Details, Kind, Name, Place }
import ./account { head_guide, joined }
import ./links
import ./route_book

pub data School {
  guide: TestClient,
  ann: TestClient,
  bo: TestClient,
  pillar: Text,
  curtain: Text,
  gully: Text,
  base: Text,
  slab: Text,
}

pub fn open_school() -> School {
  guide = head_guide()
  school = School {
    ann: joined("Ann"),
    bo: joined("Bo"),
    pillar: add_place(guide, "Pillar"),
    curtain: add_place(guide, "Curtain"),
    gully: add_place(guide, "Gully"),
    base: add_place(guide, "Base", kind: :waiting_area),
    slab: add_place(guide, "Slab", crag: "Goat Canyon"),
    guide,
  }

  school.link(school.pillar, school.curtain)
  school.link(school.curtain, school.base)
  school.link(school.gully, school.base)
  school
}

fn add_place(
  guide: TestClient,
  name: Name,
  kind: Kind = :route,
  crag: Name = "Raven Creek",
) -> Text {
  guide.send(Server.route_book.add(Details { name, kind, crag }))
}

pub fn School.link(self, upper: Str, lower: Str) { @guide.send(Server.links.add(upper, lower)) }

pub fn School.place(self, id: Str) -> Place {
  @ann.send(Server.route_book.contents()).place(id) else panic("not in the book")
}

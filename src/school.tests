// The school that most scenes start from. Ice falls down these lines:
//
//   Pillar
//     |
//   Curtain   Gully      Slab (at another crag)
//       \     /
//        Base
import server/scenarios { TestClient }
import ../share/places { Place }
import ./route_book
import ./steps { add_place, link_places }
import ./users { head_guide, joined }

pub data School {
  guide: TestClient,
  ann: TestClient,
  bo: TestClient,
  pillar: Text,
  curtain: Text,
  gully: Text,
  base: Text,
  slab: Text,
}

pub fn open_school() -> School {
  guide = head_guide()
  school = School {
    ann: joined("Ann"),
    bo: joined("Bo"),
    pillar: add_place(guide, "Pillar"),
    curtain: add_place(guide, "Curtain"),
    gully: add_place(guide, "Gully"),
    base: add_place(guide, "Base", kind: :waiting_area),
    slab: add_place(guide, "Slab", crag: "Goat Canyon"),
    guide,
  }

  link_places(school.guide, school.pillar, school.curtain)
  link_places(school.guide, school.curtain, school.base)
  link_places(school.guide, school.gully, school.base)
  school
}

pub fn School.place(self, id: Str) -> Place {
  @ann.send(Server.route_book.contents()).place(id) else panic("not in the book")
}

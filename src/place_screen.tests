// The route book and a place's own screen, through the page.
import test_tabs { css }
import server/scenarios { wait }
import ./main { play }
import ./school { open_school }
import ./steps { book, call_off }

test "a place's screen shades everything below it, and marks what's overhead"
    with scenarios, test_tabs {
  play(() => {
    school = open_school()
    tab = school.ann.open_tab("/places/{school.pillar}")
    expect tab.texts(css(".tile.shaded strong")) == ["Curtain", "Base"]
    expect tab.count(css(".face > svg path")) == 3 and tab.count(css("path.shaded")) == 2
    expect not tab.is_visible("More")
      and not tab.is_visible("Link below")
      and not tab.is_visible("Unlink Curtain")

    tab.visit("/places/{school.curtain}")
    expect tab.texts(css(".tile"))
      == ["Pillar Overhead", "Curtain Route", "Gully Route", "Base Exposed"]
  })
}

test "the wall draws each place under those above it, with a line between them"
    with scenarios, test_tabs {
  play(() => {
    school = open_school()
    tab = school.ann.open_tab("/places/{school.gully}")
    expect tab.attribute(css(".spot", text: "Gully Route"), "style")
      == "left: 50%; width: 50%; top: 6.375rem; height: 4.375rem;"
    expect tab.attribute(css(".spot", text: "Base Exposed"), "style")
      == "left: 25%; width: 50%; top: 12.75rem; height: 4.375rem;"
    expect tab.attribute(css("path.shaded"), "d") == "M150 172C150 188 100 188 100 204"
  })
}

test "the head guide edits a place, and then removes it" with scenarios, test_tabs {
  play(() => {
    school = open_school()
    tab = school.guide.open_tab("/places/{school.slab}")
    tab.click("More")
    tab.click("Edit details")
    tab.type("Grade, if any", "WI2")
    tab.click("Save")
    expect tab.is_visible("Route · WI2 · Goat Canyon")

    tab.click("More")
    tab.click("Remove from the book")
    tab.click("Remove")
    expect tab.address() == "/places"
    expect tab.texts(css("tbody a")) == ["Pillar", "Curtain", "Gully", "Base"]
    expect tab.texts(css(".reach")) == ["Curtain, Base", "Base", "Base", "Nothing listed"]
  })
}

test "the head guide links places above and below, and removes a link" with scenarios, test_tabs {
  play(() => {
    school = open_school()
    tab = school.guide.open_tab("/places/{school.slab}")
    tab.type("Add a place below", "Gully")
    tab.click("Link below")
    tab.type("Add a place above", "Pillar")
    tab.click("Link above")
    expect tab.texts(css(".neighbors-above a")) == ["Pillar"]
    expect tab.texts(css(".neighbors-below a")) == ["Gully"]
    expect tab.texts(css(".tile.shaded strong")) == ["Gully", "Base"]

    tab.click("Unlink Gully")
    tab.click("Remove the link")
    expect tab.count(css(".tile.shaded")) == 0
  })
}

test "a refused link lists the bookings in its way, and goes in once one is canceled"
    with scenarios, test_tabs {
  play(() => {
    school = open_school()
    _ = book(school.ann, school.pillar, "09:00-12:00")
    _ = book(school.ann, school.gully, "13:00-14:00", group: "Later")
    bos = book(school.bo, school.gully, "10:00-11:00", group: "Teens")
    tab = school.guide.open_tab("/places/{school.curtain}")
    tab.type("Add a place below", "Gully")
    tab.click("Link below")
    expect tab.has_text(css("body"), "One of them has to be moved or canceled first.")
    expect tab.texts(css(".neighbors-below .bookings a")) == ["Intro (Ann)", "Teens (Bo)"]
    expect tab.texts(css(".neighbors-below .warning")) == [
      "This link isn't saved. Groups can still book as if it weren't there. Add it again once these bookings have been dealt with.",
    ]

    call_off(school.bo, bos)
    wait(3s)
    tab.click("Link below")
    expect tab.texts(css(".neighbors-below a")) == ["Base", "Gully"]
    expect not tab.is_visible("This link isn't saved.")
  })
}

test "a link that's refused as a loop doesn't blame any booking" with scenarios, test_tabs {
  play(() => {
    school = open_school()
    _ = book(school.ann, school.pillar, "09:00-12:00")
    _ = book(school.bo, school.gully, "09:00-12:00", group: "Teens")
    tab = school.guide.open_tab("/places/{school.base}")
    tab.type("Add a place below", "Pillar")
    tab.click("Link below")
    expect tab.is_visible("Pillar is above Base, so it can't lie below it too.")
    expect tab.texts(css(".neighbors-below .bookings a")).is_empty()
  })
}

test "the head guide sees whose plans a closure affects, and only they can reopen"
    with scenarios, test_tabs {
  play(() => {
    school = open_school()
    _ = book(school.ann, school.curtain, "09:00-12:00")
    _ = book(school.bo, school.curtain, "09:00-12:00", day: "2027-03-02", group: "Teens")
    _ = book(school.bo, school.base, "12:00-13:00", group: "Lunch")
    guide = school.guide.open_tab("/places/{school.curtain}")
    ann = school.ann.open_tab("/places/{school.curtain}")
    expect not ann.is_visible("Close to bookings")

    guide.click("Close to bookings")
    expect guide.is_visible("This affects 2 bookings, for 8 people.")
    guide.type("Reason", "Cracked")
    guide.click("Close it")
    expect guide.texts(css("#on-it a")) == ["Intro (Ann)", "Teens (Bo)"]
    expect guide.texts(css("#below-it a")) == ["Lunch (Bo)"]
    wait(3s)
    expect ann.is_visible("Closed: Cracked") and not ann.is_visible("Reopen")
    ann.click("Route book")
    expect ann.texts(css("tbody .status")) == ["Open", "Closed", "Open", "Open", "Open"]

    guide.click("Reopen")
    guide.click("Reopen it")
    expect guide.texts(css("#on-it .badge")) == ["Booked", "Booked"]
  })
}

// The route book and a place's own screen, through the page.
import test_tabs { css }
import server/scenarios
import ./main { play }
import ./school { open_school }

test "a place's screen shades everything below it, and marks what's overhead"
    with scenarios, test_tabs {
  play(() => {
    school = open_school()
    tab = school.ann.open_tab("/places/{school.pillar}")
    expect tab.texts(css(".tile.shaded strong")) == ["Curtain", "Base"]
    expect tab.count(css(".face > svg path")) == 3 and tab.count(css("path.shaded")) == 2
    expect not tab.is_visible("More")

    tab.visit("/places/{school.curtain}")
    expect tab.texts(css(".tile"))
      == ["Pillar Overhead", "Curtain Route", "Gully Route", "Base Exposed"]
  })
}

test "the head guide edits a place, and then removes it" with scenarios, test_tabs {
  play(() => {
    school = open_school()
    tab = school.guide.open_tab("/places/{school.slab}")
    tab.click("More")
    tab.click("Edit details")
    tab.type("Grade, if any", "WI2")
    tab.click("Save")
    expect tab.is_visible("Route · WI2 · Goat Canyon")

    tab.click("More")
    tab.click("Remove from the book")
    tab.click("Remove")
    expect tab.address() == "/places"
    expect tab.texts(css("tbody a")) == ["Pillar", "Curtain", "Gully", "Base"]
    expect tab.texts(css(".reach")) == ["Curtain, Base", "Base", "Base", "Nothing"]
  })
}

// The example under "Try it" in README.md, step by step.
import test_tabs { css }
import server/scenarios
import ./main { play }
import ./steps { skip_to }
import ./users { head_guide }

test "a newcomer links two places, books the upper one, and is refused the lower"
    with scenarios, test_tabs {
  set_time_limit(120s)
  now = each("03:05", "23:55")
  play(() => {
    skip_to(now)
    tab = head_guide().open_tab("/")
    for name in ["Trail", "Pillar"] {
      tab.click(css("nav a", text: "Route book"))
      tab.click("Add a place")
      tab.type("Name", name)
      tab.type("At crag", "Raven Creek")
      tab.click("Add to the book")
    }

    tab.type("Add a place below", "Trail")
    tab.click("Link below")
    expect tab.texts(css(".tile.shaded")) == ["Trail Exposed"]

    tab.click("Board")
    tab.click("Next week")
    tab.click(css("button.tile strong", text: "Pillar"))
    tab.type("Group name", "Intro")
    tab.type("How many", "4")
    tab.click("Reserve Mon Mar 8, 09:00–12:00")
    expect tab.is_visible("Intro on Pillar")

    tab.click("Board")
    tab.click("Next week")
    tab.click(css("button.tile strong", text: "Trail"))
    expect tab.is_disabled("Reserve Mon Mar 8, 09:00–12:00")
    expect tab.texts(css(".verdict")) == [
      "1 booking is in the way. Intro (Head guide), 09:00–12:00 Their ice would reach you: Pillar → Trail",
    ]
  })
}

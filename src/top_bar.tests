// The bar with the app's name, its links and "Sign out", which is longest for a steward.
import test_tabs { BrowserTab, css }
import server/scenarios
import ./account { joined, signed_in }
import ./main { play }
import ./residents

with scenarios, test_tabs

const parts = css(".shell > header a, .shell > header button")

fn expect_to_fit(tab: BrowserTab, width: Int) {
  tab.resize(width, 800)
  expect not tab.overflows_horizontally(css("html")) and not tab.overflows_horizontally(parts)
  boxes = tab.bounding_boxes(parts)
  for index, box in boxes {
    expect box.x >= 0.0 and box.x + box.width <= F64(width)
    expect box.y >= 0.0 and box.y + box.height <= 800.0
    expect not boxes[..index].any(it => it.overlaps(box))
  }

  // The name is on one line, nothing hangs out of the bar, and the bar doesn't cover the heading.
  (name, bar) = (tab.bounding_box(css(".brand")), tab.bounding_box(css(".shell > header")))
  expect name.height < 1.5 * tab.bounding_box("Sign out").height
  expect boxes.all(it => it.y + it.height <= bar.y + bar.height or not it.overlaps(bar))
  expect bar.y + bar.height <= tab.bounding_box(css("h1")).y
}

test "a steward's top bar fits the window, and all of it can be pressed" {
  width = each(390, 700, 794, 900, 1_280)
  play(() => {
    tab = signed_in("admin").open_tab("/")
    expect_to_fit(tab, width)
    for link in ["Letters", "Tower", "Register", "People", "Account"] {
      tab.click(css("nav a", text: link))
      expect tab.address() == "/{link.lower_ascii()}"
    }

    tab.click("Board")
    tab.click("Sign out")
    expect tab.is_visible("Create an account")
  })
}

// The count of newcomers makes a steward's bar longer still.
test "everyone's top bar fits at any width from a phone's up" {
  set_time_limit(5m)
  is_steward = each(true, false)
  play(() => {
    newcomers = List.filled_by(10, index => joined("new{index}"))
    for newcomer in newcomers { newcomer.send(Server.residents.ask("101")) }
    tab = (if is_steward { signed_in("admin") } else { newcomers[0] }).open_tab("/account")
    for width in 320..=1_280 by 16 { expect_to_fit(tab, width) }
  })
}

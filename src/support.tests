import tasks
import test_tabs { BrowserTab, css }
import server/scenarios { TestClient, becomes_true }
import ./account { joined }
import ./everyday {
  complain, give_role, give_support, let_in, move, move_out, no_facts, support_total,
  take_back_support,
}
import ./main { play }
import ./removal
import ./sample { block, quiet_street, walkup }

with scenarios

// The total, and any button under it.
fn card(tab: BrowserTab) -> List<Text> { tab.texts(css(".support strong, .support button")) }

test "a household counts once, for as long as anyone in it supports the complaint" with test_tabs {
  play(() => {
    b = block()
    _ = complain(b.ann, no_facts)
    (di, gus) = (b.di.open_tab("/complaints/1"), let_in(b.steward, "gus", "101").open_tab("/"))
    expect di.texts(css(".tally")) == ["0 households support this"]
    di.click("Add my support")
    expect di.texts(css(".tally")) == ["1 household supports this"]

    // Gus isn't told what Di has done.
    gus.visit("/complaints/1")
    gus.click("Add my support")
    give_support(b.bo, 1)
    expect becomes_true(5s, () => gus.texts(css(".tally")) == ["2 households support this"])
    scenarios.wait(1s)
    di.click("Take back my support")
    expect di.texts(css(".tally")) == ["2 households support this"]
    gus.click("Take back my support")
    expect gus.texts(css(".tally")) == ["1 household supports this"]
  })
}

test "housemates who press at once, and twice, still count once" {
  play(() => {
    b = block()
    _ = complain(b.ann, no_facts)
    home = [copy b.di, let_in(b.steward, "gus", "101")]
    simulate(only: [], () => {
      _ = tasks.map_index(4, i => give_support(home[i % 2], 1))
      expect support_total(b.bo, 1) == 1
      _ = tasks.map_index(4, i => take_back_support(home[i % 2], 1))
      expect support_total(b.bo, 1) == 0
    })
  })
}

// Otherwise a steward could learn who supports what, by moving people and watching the totals.
test "moving someone changes no total, and doesn't let them count twice" {
  play(() => {
    b = block()
    _ = complain(b.ann, no_facts)
    for neighbor in [copy b.di, copy b.bo] { give_support(neighbor, 1) }
    move(b.steward, "di", "104")
    give_support(b.di, 1)
    move_out(b.steward, "bo")
    expect support_total(b.ann, 1) == 2
    take_back_support(b.di, 1)
    expect support_total(b.ann, 1) == 1
  })
}

test "a household that has moved to another apartment still counts once" {
  play(() => {
    b = block()
    gus = let_in(b.steward, "gus", "101")
    _ = complain(b.ann, no_facts)
    give_support(b.di, 1)
    for name in ["di", "gus"] { move(b.steward, name, "104") }
    give_support(gus, 1)
    expect support_total(b.ann, 1) == 1
    take_back_support(b.di, 1)
    expect support_total(b.ann, 1) == 1
    take_back_support(gus, 1)
    expect support_total(b.ann, 1) == 0
  })
}

const steward_reason =
  "A steward can't add support, since watching the total could show them who else has."

fn expect_barred(steward: TestClient, number: Int) {
  earlier = support_total(steward, number)
  expect give_support(steward, number) fails e
    and e.kind is :forbidden
    and e.message == steward_reason

  tab = steward.open_tab("/complaints/{number}")
  expect card(tab) == ["{earlier}"] and tab.is_visible(steward_reason)
  tab.close()
}

// A press that didn't raise the total would tell them that the household had pressed already.
test "a steward can't add support, wherever they live, but their housemate can" with test_tabs {
  play(() => {
    w = walkup()
    move(w.steward, "admin", "302")
    gus = let_in(w.steward, "gus", "302")
    _ = complain(w.at("101"), no_facts)
    for apartment in ["101", "102"] { give_support(w.at(apartment), 1) }
    expect_barred(w.steward, 1)
    expect_barred(w.steward, complain(w.steward, no_facts))

    tab = gus.open_tab("/complaints/1")
    expect not tab.is_visible(steward_reason)
    tab.click("Add my support")
    expect card(tab) == ["3", "Take back my support"]

    move(w.steward, "admin", "102")
    expect_barred(w.steward, 1)
    expect_barred(w.steward, complain(w.steward, no_facts))
    move_out(w.steward, "admin")
    expect_barred(w.steward, 1)
  })
}

test "a steward who takes back their earlier support then sees why they can't add it"
    with test_tabs {
  play(() => {
    b = block()
    _ = complain(b.ann, no_facts)
    give_support(b.bo, 1)
    give_role(b.steward, "bo", :steward)
    tab = b.bo.open_tab("/complaints/1")
    expect card(tab) == ["1", "Take back my support"] and not tab.is_visible(steward_reason)
    tab.click("Take back my support")
    expect card(tab) == ["0"] and tab.is_visible(steward_reason)

    // It would show who had printed the page.
    tab.set_printing(true)
    expect not tab.is_visible(steward_reason)
  })
}

test "a newcomer can support a complaint from before they came" {
  play(() => {
    b = block()
    _ = complain(b.ann, no_facts)
    give_support(let_in(b.steward, "gus", "102"), 1)
    expect support_total(b.bo, 1) == 1
  })
}

test "a complaint that's fixed still takes support, and stays fixed" with test_tabs {
  play(() => {
    w = quiet_street()
    for apartment in ["101", "103", "203"] { give_support(w.at(apartment), 1) }
    w.set_status(1, :fixed)
    tab = w.at("102").open_tab("/complaints/1")
    tab.click("Add my support")
    expect card(tab) == ["4", "Take back my support"] and w.status(1) is :fixed
  })
}

test "support can be taken back from a removed complaint, but not added" with test_tabs {
  is_withdrawn = each(false, true)
  play(() => {
    w = walkup()
    _ = complain(w.at("101"), no_facts)
    for apartment in ["102", "201"] { give_support(w.at(apartment), 1) }
    if is_withdrawn {
      w.at("101").send(Server.removal.withdraw(1, 0))
    } else {
      w.steward.send(Server.removal.take_down(1, 0, "Rude."))
    }

    tab = w.at("102").open_tab("/complaints/1")
    expect card(tab) == ["2", "Take back my support"]
    tab.click("Take back my support")
    expect card(tab) == ["1"] and card(w.at("103").open_tab("/complaints/1")) == ["1"]
    for apartment in ["102", "103"] {
      expect give_support(w.at(apartment), 1) fails e
        and e.message.starts_with("That complaint has been removed")
    }
  })
}

test "a steward can take back support with no household, but not a tenant who left" with test_tabs {
  play(() => {
    b = block()
    _ = complain(b.ann, no_facts)
    for supporter in [copy b.cy, copy b.bo] { give_support(supporter, 1) }
    give_role(b.steward, "cy", :steward)
    for name in ["cy", "bo"] { move_out(b.cy, name) }
    expect take_back_support(b.bo, 1) fails e and e.code == "not_let_in"
    tab = b.cy.open_tab("/complaints/1")
    expect card(tab) == ["2", "Take back my support"]
    tab.click("Take back my support")
    expect card(tab) == ["1"]
  })
}

test "only a neighbor gives support, and only to a complaint that exists" with test_tabs {
  play(() => {
    b = block()
    expect give_support(b.bo, 1) fails e and e.kind is :not_found
    _ = complain(b.ann, no_facts)
    expect give_support(joined("mal"), 1) fails e and e.code == "not_let_in"
  })
}

test "the board shows each complaint's households, and can put the most first" with test_tabs {
  play(() => {
    b = block()
    for title in ["Mice", "No heat", "A leak"] { _ = complain(b.ann, no_facts, title) }
    for neighbor in [copy b.di, let_in(b.steward, "gus", "101")] { give_support(neighbor, 2) }

    for neighbor in [copy b.bo, copy b.cy] { give_support(neighbor, 1) }
    tab = b.ed.open_tab("/")
    expect tab.texts(css("li .tally"))
      == ["0 households in support", "1 household in support", "2 households in support"]
    tab.type("Order", "support")
    expect tab.texts(css("li h2")) == ["Mice", "No heat", "A leak"]
  })
}

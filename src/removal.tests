import calls { Edit, Seen }
import test_tabs { BrowserTab, css }
import server/scenarios { TestClient, wait }
import ../share/complaints { Status }
import ../share/places { Place }
import ./board { Filter }
import ./everyday {
  agree_on, answer, block_account, complain, floor_only, give_support, let_in, move, move_out,
  no_facts, reply, signatures, stairwell_only,
}
import ./main { play }
import ./register
import ./sample { Walkup, block, walkup_of }
import ./stewarding
import ./threads

with scenarios

test "a writer's posts are only marked when they ask, and they can withdraw one" with test_tabs {
  play(() => {
    b = block()
    _ = complain(b.ann, no_facts)
    reply(b.cy, 1, floor_only)
    reply(b.bo, 1, no_facts)
    tab = b.cy.open_tab("/complaints/1")
    expect tab.screen() == b.flo.open_tab("/complaints/1").screen()

    tab.click("Mark my posts")
    expect tab.texts(css(".post:has(.yours) strong")) == ["Brisk Slate Heron"]
    expect not tab.is_visible("Withdraw post 1") and not tab.is_visible("Take down post 2")
    expect tab.is_visible("You have 1 post here.")
    tab.click("Withdraw post 2")
    tab.click(css("dialog button", text: "Withdraw"))
    expect tab.texts(css(".message")) == ["It's cold.", "Withdrawn by its writer.", "Here too."]

    // Readers have seen "floor 2", so the stairwell still can't be added to it.
    reply(b.cy, 1, stairwell_only)
    expect signatures(b.ann, 1)[3] == "Brisk Slate Heron in the building: 3"
  })
}

test "a complaint that's taken down loses its title, and shows why" with test_tabs {
  play(() => {
    b = block()
    _ = complain(b.ann, no_facts, "Flo is noisy")
    office = b.steward.open_tab("/complaints/1")
    office.click("Take down post 1")
    office.type("Reason", "It named a neighbor.")
    office.click("Take it down")
    expect not office.is_visible("Post an update")

    tab = b.bo.open_tab("/?shelf=closed")
    expect tab.texts(css("[role=tab]")) == ["Unresolved 0", "Overdue 0", "Closed 1"]
    tab.click("A complaint that was removed")
    expect tab.texts(css(".message")) == ["Taken down by the steward: It named a neighbor."]
    expect not tab.is_visible("Write a reply") and not tab.is_visible("Add my support")
    for search in ["noisy", "cold"] {
      expect b.bo.send(Server.board.list(Filter { shelf: :closed, search })).closed_count == 0
    }
  })
}

test "a complaint that has been withdrawn takes nothing more" {
  play(() => {
    b = block()
    _ = complain(b.ann, no_facts)
    reply(b.bo, 1, no_facts)
    late_reply = answer(b.cy, 1, no_facts)
    b.ann.send(Server.removal.withdraw(1, 0))
    closed = "That complaint has been removed, so nothing can be added to it."
    expect b.cy.send(late_reply) fails e and e.message == closed
    expect give_support(b.cy, 1) fails e and e.message == closed
    expect b.steward.send(
      Server.stewarding.update(1, Seen.of(Status.open), :fixed, "Done.")
    ) fails e and e.message == closed
    expect b.steward.send(Server.removal.take_down(1, 0, "Rude.")) fails e
      and e.message == "That post has already been removed."
    b.bo.send(Server.removal.withdraw(1, 1))
  })
}

test "nobody withdraws another's post, even a housemate or a steward" {
  play(() => {
    b = block()
    _ = complain(b.ann, no_facts)
    reply(b.bo, 1, no_facts)
    for other in [copy b.bo, let_in(b.steward, "gus", "201"), copy b.steward] {
      expect other.send(Server.removal.withdraw(1, 0)) fails e
        and e.message == "You can only withdraw your own posts."
    }

    expect b.bo.send(Server.removal.take_down(1, 0, "Rude.")) fails e and e.kind is :forbidden
    expect b.bo.send(Server.removal.withdraw(1, 9)) fails e and e.kind is :not_found
  })
}

test "a post under a retired alias can still be withdrawn" {
  play(() => {
    b = block()
    _ = complain(b.di, no_facts)
    reply(b.ann, 1, floor_only)
    agree_on(b.steward, 4)
    reply(b.ann, 1, no_facts)
    expect b.ann.send(Server.removal.mine(1)) == [1, 2]
    expect b.ann.send(Server.removal.withdraw(1, 1)) fails e and e.code == "needs_warning"
    b.ann.send(Server.removal.withdraw(1, 1, was_warned: true))
  })
}

// Presses Withdraw, and leaves the dialog open.
fn about_to_withdraw(writer: TestClient, number: Int, position: Int) -> BrowserTab {
  tab = writer.open_tab("/complaints/{number}")
  tab.click("Mark my posts")
  tab.click("Withdraw post {position + 1}")
  expect tab.is_visible("Withdraw this post?")
  tab
}

fn shows_warning(tab: BrowserTab) -> Bool {
  tab.texts(css("dialog")).any(it => it.contains("withdrawing it could point to you"))
}

fn confirm(tab: BrowserTab) { tab.click(css("dialog button", text: "Withdraw")) }

// Returns whether they're warned when they press Withdraw. They don't go through with it.
pub fn is_warned(writer: TestClient, number: Int, position: Int) -> Bool {
  tab = about_to_withdraw(writer, number, position)
  has_warning = shows_warning(tab)
  tab.close()
  has_warning
}

// Bo and Cy can't withdraw anything, so "Withdrawn by its writer" would name Ann.
test "the last of a byline's crowd is warned before withdrawing" with test_tabs {
  play(() => {
    b = block()
    _ = complain(b.ann, floor_only)
    for name in ["bo", "cy"] { move_out(b.steward, name) }

    tab = about_to_withdraw(b.ann, 1, 0)
    expect shows_warning(tab)
    confirm(tab)
    expect tab.texts(css(".message")) == ["Withdrawn by its writer."]
  })
}

// 401 has posted as "on floor 4", which just three households fit.
fn posted_from_floor_4() -> Walkup {
  w = walkup_of(6, ["101", "102", "103", "201", "202", "203", "401", "402", "403"])
  _ = complain(w.at("401"), floor_only)
  w
}

fn is_withdrawn(w: Walkup) -> Bool {
  w.steward.send(Server.threads.read(1)).posts[0].words is :withdrawn
}

test "a writer whose crowd shrinks while the dialog is open is warned, and asked again"
    with test_tabs {
  goes_on = each(true, false)
  play(() => {
    w = posted_from_floor_4()
    tab = about_to_withdraw(w.at("401"), 1, 0)
    expect not shows_warning(tab)
    move_out(w.steward, "402")
    confirm(tab)
    expect not is_withdrawn(w) and shows_warning(tab)

    wait(1s)
    if goes_on { confirm(tab) } else { tab.click(css("dialog button", text: "Cancel")) }
    expect is_withdrawn(w) == goes_on and not tab.is_visible("Withdraw this post?")
  })
}

test "the second click of a double click doesn't confirm the warning" with test_tabs {
  play(() => {
    w = posted_from_floor_4()
    tab = about_to_withdraw(w.at("401"), 1, 0)
    move_out(w.steward, "402")
    tab.double_click(css("dialog button", text: "Withdraw"))
    wait(1s)
    expect not is_withdrawn(w) and shows_warning(tab)
  })
}

table Change       | thins_the_crowd: Bool {
  move_out         | true
  move_away        | true
  move_next_door   | true
  block            | true
  correct          | true
  raise_the_number | true
  move_out_other   | false
  let_in           | false
}

fn make_change(steward: TestClient, change: Change) {
  match change {
    :move_out => move_out(steward, "402")
    :move_away => move(steward, "402", "501")
    :move_next_door => move(steward, "402", "403")
    :block => block_account(steward, "402")
    :correct => {
      (was, is_now) = (Place { floor: 4, stairwell: "A" }, Place { floor: 5, stairwell: "A" })
      _ = steward.send(Server.register.correct("402", Edit.of(was, is_now)))
    }
    :raise_the_number => agree_on(steward, 4)
    :move_out_other => move_out(steward, "101")
    :let_in => _ = let_in(steward, "gus", "402")
  }
}

test "any change that leaves too few stops a withdrawal, even one on its way, and no other does"
    with test_tabs {
  (change, is_on_its_way) = (each(Change.all), each(false, true))
  play(() => {
    w = posted_from_floor_4()
    tab = about_to_withdraw(w.at("401"), 1, 0)
    if is_on_its_way {
      tab.set_network(:late_request(5s))
      confirm(tab)
    }

    make_change(w.steward, change)
    if not is_on_its_way { confirm(tab) }
    wait(30s)
    expect shows_warning(tab) == change.thins_the_crowd
    expect is_withdrawn(w) == not change.thins_the_crowd
  })
}

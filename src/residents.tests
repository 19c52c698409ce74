import tasks
import test_tabs { BrowserTab, css, open_tab }
import server/scenarios { TestClient, becomes_true, kill, start, wait }
import ./account { join_by_form, joined, signed_in }
import ./board
import ./everyday
import ./everyday {
  block_account, complain, give_role, give_support, let_in, move, no_facts, seen_lodging,
  support_total,
}
import ./letters
import ./main { play }
import ./register
import ./removal
import ./sample { walkup }
import ./support
import ./tower
import ./people

// Signs the steward in, with two apartments in the register.
fn steward_of_two() -> TestClient {
  steward = signed_in("admin")
  steward.send(Server.register.add("7A", 7, "A"))
  steward.send(Server.register.add("7B", 7, "B"))
  steward
}

test "a newcomer waits at the door until a steward lets them in" with scenarios, test_tabs {
  play(() => {
    (steward, tab) = (steward_of_two(), open_tab("/tower"))
    join_by_form(tab, "ann")
    tab.type("Your apartment", "7b")
    tab.click("Ask to be let in")
    expect tab.is_visible("A steward will check that you live in apartment 7b, and let you in.")
    expect tab.count(css(".window")) == 0

    office = steward.open_tab("/people")
    expect office.texts(css(".waiting li > div")) == ["ann says they live in 7b ann@example.com"]
    expect office.texts(css("nav .badge")) == ["1"]
    office.click("Let ann@example.com in")
    expect office.value("Apartment") == "7B (floor 7, stairwell B)"
    office.click("Confirm")
    expect office.count(css(".waiting")) == 0 and office.count(css("td", text: "7B")) == 1
    expect becomes_true(15s, () => tab.texts(css(".window.lit")) == ["7B"])
  })
}

test "a steward moves a neighbor, and then moves them out" with scenarios, test_tabs {
  play(() => {
    steward = steward_of_two()
    (ann, office) = (let_in(steward, "ann", "7B"), steward.open_tab("/people"))
    office.click("Change ann@example.com")
    office.click("Choose their apartment")
    office.type("Apartment", "7A (floor 7, stairwell A)")
    office.click("Confirm")
    expect ann.send(Server.tower.homes()).map(home => home.is_on_board) == [true, false]

    office.click("Change ann@example.com")
    office.click("They've moved out")
    office.click("Move out")
    expect ann.send(Server.tower.homes()) fails e and e.code == "not_let_in"
  })
}

// Opens the dialog that asks whether someone has moved out.
fn asked_about(steward: TestClient, name: Str) -> BrowserTab {
  office = steward.open_tab("/people")
  office.click("Change {name}@example.com")
  office.click("They've moved out")
  office
}

fn is_steward(client: TestClient) -> Bool { client.send(Server.account.me()).is_steward }

fn expect_shut_out(leaver: TestClient) {
  expect leaver.send(Server.board.list(board.Filter {})) fails e and e.code == "not_let_in"
  expect leaver.send(Server.letters.list()) fails e and e.code == "not_let_in"
  expect leaver.send(Server.people.list()) fails e and e.kind is :forbidden
  expect leaver.send(Server.removal.take_down(1, 0, "Rude.")) fails e and e.kind is :forbidden
}

test "a steward whom another moves out loses the board, and comes back as a tenant"
    with scenarios, test_tabs {
  play(() => {
    w = walkup()
    leaver = w.at("201")
    _ = complain(w.at("101"), no_facts)
    give_support(leaver, 1)
    give_role(w.steward, "201", :steward)
    move(w.steward, "201", "302")
    expect is_steward(leaver)
    left_open = leaver.open_tab("/complaints/1")

    office = asked_about(w.steward, "201")
    said = office.texts(css("dialog")).join("")
    office.click("Move out")
    expect_shut_out(leaver)
    expect said.contains("They'll stop being a steward")
    expect becomes_true(15s, () => left_open.is_visible("Which apartment is yours?"))
    kill()
    start([])
    expect_shut_out(leaver)
    expect support_total(w.steward, 1) == 1

    move(w.steward, "201", "201")
    expect leaver.send(Server.support.is_mine(1)) and not is_steward(leaver)
  })
}

test "a steward who moves themselves out is told that they'll stay one, and does"
    with scenarios, test_tabs {
  play(() => {
    steward = steward_of_two()
    move(steward, "admin", "7A")
    office = asked_about(steward, "admin")
    expect office.has_text(css("dialog"), "You'll stay a steward")
    office.click("Move out")
    expect is_steward(steward) and not steward.send(Server.account.me()).is_neighbor
  })
}

test "a restart doesn't make the first steward one again, once another has moved them out"
    with scenarios {
  play(() => {
    w = walkup()
    _ = complain(w.at("101"), no_facts)
    move(w.steward, "admin", "302")
    give_role(w.steward, "201", :steward)
    everyday.move_out(w.at("201"), "admin")
    kill()
    start([])
    expect_shut_out(signed_in("admin"))
  })
}

test "a steward with no household stays one, even if they're turned away" with scenarios {
  play(() => {
    (steward, ann) = (steward_of_two(), joined("ann"))
    give_role(steward, "ann", :steward)
    ann.send(Server.residents.ask("7A"))
    everyday.move_out(steward, "ann")
    expect is_steward(ann) and ann.send(Server.account.me()).asked_for is none
  })
}

test "someone who is appointed while the dialog is open isn't moved out unawares"
    with scenarios, test_tabs {
  play(() => {
    steward = steward_of_two()
    ann = let_in(steward, "ann", "7A")
    office = asked_about(steward, "ann")
    expect not office.has_text(css("dialog"), "steward")
    give_role(steward, "ann", :steward)
    office.click("Move out")
    expect is_steward(ann) and ann.send(Server.account.me()).is_neighbor
  })
}

test "two stewards who move each other out at once leave one standing" with scenarios {
  play(() => {
    first = steward_of_two()
    move(first, "admin", "7A")
    stewards = [copy first, let_in(first, "ann", "7B")]
    give_role(first, "ann", :steward)
    calls = ["ann", "admin"].map(name => Server.residents.remove(seen_lodging(first, name)))
    simulate(only: [], () => {
      _ = tasks.map_index(2, i => stewards[i].post_call(calls[i]))
      expect stewards.count(it => is_steward(it)) == 1
    })
  })
}

test "a newcomer who is turned away can ask again" with scenarios, test_tabs {
  play(() => {
    (steward, ann) = (steward_of_two(), joined("ann"))
    ann.send(Server.residents.ask("9Z"))
    steward.open_tab("/people").click("Turn ann@example.com away")
    expect ann.open_tab("/tower").is_visible("Which apartment is yours?")
  })
}

test "nobody lets themselves in, or changes their own apartment" with scenarios {
  play(() => {
    steward = steward_of_two()
    (ann, mal) = (let_in(steward, "ann", "7A"), joined("mal"))
    expect mal.send(Server.residents.place(seen_lodging(steward, "mal"), "7b")) fails e
      and e.kind is :forbidden
    expect mal.send(Server.residents.remove(seen_lodging(steward, "ann"))) fails e
      and e.kind is :forbidden
    expect ann.send(Server.residents.ask("7B")) fails e
      and e.message == "You've already been let in."
  })
}

test "a steward whose screen is out of date, or who picks no real apartment, is told"
    with scenarios {
  play(() => {
    (steward, ann) = (steward_of_two(), joined("ann"))
    ann.send(Server.residents.ask("7A"))
    as_it_was = seen_lodging(steward, "ann")
    expect steward.send(Server.residents.place(as_it_was, "9z")) fails e
      and e.message == "That apartment isn't in the register."
    move(steward, "ann", "7A")
    expect steward.send(Server.residents.remove(as_it_was)) fails e
      and e.code == "changed_elsewhere"
    expect steward.send(Server.residents.place(as_it_was, "7b")) fails e
      and e.code == "changed_elsewhere"
  })
}

test "someone who is blocked no longer puts their household on the board" with scenarios {
  play(() => {
    steward = steward_of_two()
    _ = let_in(steward, "ann", "7A")
    block_account(steward, "ann")
    expect not steward.send(Server.tower.homes()).any(home => home.is_on_board)
    expect move(steward, "ann", "7A") fails e and e.message.contains("blocked")
  })
}

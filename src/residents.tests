import test_tabs { css, open_tab }
import server/scenarios { TestClient, becomes_true, wait }
import ./account { join_by_form, joined, signed_in }
import ./main { play }
import ./people { id_of }
import ./register
import ./tower

pub fn seen_lodging(steward: TestClient, name: Str) -> Seen<Lodging> {
  id = id_of(steward, name)
  Seen.of((steward.send(Server.people.list()).first_where(it => it.id == id) else never).lodging)
}

pub fn move(steward: TestClient, name: Str, apartment: Str) {
  steward.send(Server.residents.place(seen_lodging(steward, name), apartment.lower_ascii()))
}

// Has someone join, and lets them into an apartment that's in the register.
pub fn let_in(steward: TestClient, name: Str, apartment: Str) -> TestClient {
  newcomer = joined(name)
  move(steward, name, apartment)
  newcomer
}

// Signs the steward in, with two apartments in the register.
fn steward_of_two() -> TestClient {
  steward = signed_in("admin")
  steward.send(Server.register.add("7A", 7, "A"))
  steward.send(Server.register.add("7B", 7, "B"))
  steward
}

test "a newcomer waits at the door until a steward lets them in" with scenarios, test_tabs {
  play(() => {
    (steward, tab) = (steward_of_two(), open_tab("/tower"))
    join_by_form(tab, "ann")
    tab.type("Your apartment", "7b")
    tab.click("Ask to be let in")
    expect tab.is_visible("A steward will check that you live in apartment 7b, and let you in.")
    expect tab.count(css(".window")) == 0

    office = steward.open_tab("/people")
    expect office.texts(css(".waiting li > div")) == ["ann says they live in 7b ann@example.com"]
    expect office.texts(css("nav .badge")) == ["1"]
    office.click("Let ann@example.com in")
    expect office.value("Apartment") == "7B (floor 7, stairwell B)"
    office.click("Confirm")
    expect office.count(css(".waiting")) == 0 and office.count(css("td", text: "7B")) == 1
    expect becomes_true(15s, () => tab.texts(css(".window.lit")) == ["7B"])
  })
}

test "a steward moves a neighbor, and then moves them out" with scenarios, test_tabs {
  play(() => {
    steward = steward_of_two()
    (ann, office) = (let_in(steward, "ann", "7B"), steward.open_tab("/people"))
    office.click("Change ann@example.com")
    office.click("Choose their apartment")
    office.type("Apartment", "7A (floor 7, stairwell A)")
    office.click("Confirm")
    expect ann.send(Server.tower.homes()).map(home => home.is_on_board) == [true, false]

    office.click("Change ann@example.com")
    office.click("They've moved out")
    office.click("Move out")
    expect ann.send(Server.tower.homes()) fails e and e.code == "not_let_in"
  })
}

test "a newcomer who is turned away can ask again" with scenarios, test_tabs {
  play(() => {
    (steward, ann) = (steward_of_two(), joined("ann"))
    ann.send(Server.residents.ask("9Z"))
    steward.open_tab("/people").click("Turn ann@example.com away")
    expect ann.open_tab("/tower").is_visible("Which apartment is yours?")
  })
}

test "nobody lets themselves in, or changes their own apartment" with scenarios {
  play(() => {
    steward = steward_of_two()
    (ann, mal) = (let_in(steward, "ann", "7A"), joined("mal"))
    expect mal.send(Server.residents.place(seen_lodging(steward, "mal"), "7b")) fails e
      and e.kind is :forbidden
    expect mal.send(Server.residents.remove(seen_lodging(steward, "ann"))) fails e
      and e.kind is :forbidden
    expect ann.send(Server.residents.ask("7B")) fails e
      and e.message == "You've already been let in."
  })
}

test "a steward whose screen is out of date, or who picks no real apartment, is told"
    with scenarios {
  play(() => {
    (steward, ann) = (steward_of_two(), joined("ann"))
    ann.send(Server.residents.ask("7A"))
    as_it_was = seen_lodging(steward, "ann")
    expect steward.send(Server.residents.place(as_it_was, "9z")) fails e
      and e.message == "That apartment isn't in the register."
    move(steward, "ann", "7A")
    expect steward.send(Server.residents.remove(as_it_was)) fails e
      and e.code == "changed_elsewhere"
    expect steward.send(Server.residents.place(as_it_was, "7b")) fails e
      and e.code == "changed_elsewhere"
  })
}

test "someone who is blocked no longer puts their household on the board" with scenarios {
  play(() => {
    steward = steward_of_two()
    _ = let_in(steward, "ann", "7A")
    steward.send(Server.people.set_blocked(id_of(steward, "ann"), true))
    expect not steward.send(Server.tower.homes()).any(home => home.is_on_board)
    expect move(steward, "ann", "7A") fails e and e.message.contains("blocked")
  })
}

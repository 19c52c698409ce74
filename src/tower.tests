import calls { Edit, Seen }
import test_tabs { css }
import server/scenarios { TestClient }
import ./account { joined, signed_in }
import ./everyday { agree_on, block_account, let_in, move, move_out }
import ./main { play }
import ./register

test "a household with two accounts is on the board once" with scenarios, test_tabs {
  play(() => {
    steward = signed_in("admin")
    expect steward.open_tab("/tower").texts(css(".stats dd")) == ["0", "0", "5", "3"]
    steward.send(Server.register.add_floors(1, 2, "A, B", 2))
    _ = (let_in(steward, "bo", "101"), let_in(steward, "cy", "101"))
    tab = let_in(steward, "ann", "204").open_tab("/tower")
    expect tab.texts(css(".stats dd")) == ["8", "2", "5", "3"]
    expect tab.texts(css(".window.lit")) == ["204", "101"]
    expect not tab.is_visible("Change what's agreed")
  })
}

test "a steward records the agreed number, but not one that's too low" with scenarios, test_tabs {
  play(() => {
    tab = signed_in("admin").open_tab("/tower")
    tab.click("Change what's agreed")
    tab.type("Households that a byline must fit", "2")
    tab.click("Save")
    expect tab.is_visible("Enter a number from 3 to 50.")
    tab.type("Households that a byline must fit", "7")
    tab.type("Floors in a band", "4")
    tab.click("Save")
    expect tab.texts(css(".stats dd")) == ["0", "0", "7", "4"]
  })
}

test "neighbors see every change to the register, with no names" with scenarios, test_tabs {
  play(() => {
    steward = signed_in("admin")
    steward.send(Server.register.add_floors(1, 2, "A", 2))
    steward.send(Server.register.add("Attic", 3, "A"))
    attic = copy steward.send(Server.tower.homes())[4]
    steward.send(Server.register.remove(Seen.of(attic)))
    moving = Edit.of(Place { floor: 1, stairwell: "A" }, Place { floor: 2, stairwell: "B" })
    _ = steward.send(Server.register.correct("102", moving))
    (ann, _, _) =
      (let_in(steward, "ann", "101"), let_in(steward, "bo", "201"), let_in(steward, "cy", "201"))
    move(steward, "bo", "202")
    move_out(steward, "bo")
    block_account(steward, "cy")
    agree_on(steward, 4)

    tab = ann.open_tab("/tower")
    expect tab.texts(css(".history li > div")) == [
      "A byline must now fit 4 households, and a band is 3 floors. It was 5 and 3.",
      "Someone in 201 left the board.",
      "Someone in 202 left the board.",
      "Someone was let into 202.",
      "Someone in 201 left the board.",
      "Someone was let into 201.",
      "Someone was let into 201.",
      "Someone was let into 101.",
      "102 was corrected from floor 1, stairwell A to floor 2, stairwell B.",
      "Attic was removed.",
    ]
    tab.click("Next page")
    expect tab.texts(css(".history li > div"))
      == ["Attic was added on floor 3, stairwell A.", "4 households were added on floors 1–2."]
  })
}

test "someone who hasn't been let in sees nothing of the tower" with scenarios {
  play(() => {
    mal = joined("mal")
    expect mal.send(Server.tower.homes()) fails e and e.code == "not_let_in"
    expect mal.send(Server.tower.history(1)) fails e and e.code == "not_let_in"
    expect mal.send(Server.tower.agreement()) fails e and e.code == "not_let_in"
  })
}

test "a neighbor sees who else is in their household, and nobody else" with scenarios, test_tabs {
  play(() => {
    steward = signed_in("admin")
    steward.send(Server.register.add_floors(1, 1, "A", 2))
    _ = (let_in(steward, "bo", "101"), let_in(steward, "cy", "102"))
    tab = let_in(steward, "ann", "101").open_tab("/account")
    expect tab.is_visible("You live in apartment 101: floor 1, stairwell A.")
    expect tab.is_visible("Also in your household: bo.")
  })
}

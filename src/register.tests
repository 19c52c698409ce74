import test_tabs { css }
import server/scenarios { TestClient }
import ./account { joined, signed_in }
import ./everyday { let_in }
import ./main { play }

test "the tower is drawn from the top floor down, by stairwell" with scenarios, test_tabs {
  play(() => {
    steward = signed_in("admin")
    steward.send(Server.register.add("2B", 2, "B"))
    steward.send(Server.register.add("10A", 10, "A"))
    steward.send(Server.register.add("2A-10", 2, "A"))
    steward.send(Server.register.add("2A-9", 2, "A"))
    steward.send(Server.register.add("Lodge", 0, "B"))
    tab = steward.open_tab("/tower")
    expect tab.texts(css(".floor-number")) == ["10", "2", "G"]
    expect tab.texts(css(".landing")) == ["10A", "", "2A-9 2A-10", "2B", "", "Lodge"]
    expect tab.texts(css(".door")) == ["A", "B"]
  })
}

test "an apartment or a stairwell is the same however it's typed" with scenarios {
  play(() => {
    steward = signed_in("admin")
    steward.send(Server.register.add(" 7B ", 7, " East "))
    expect steward.send(Server.register.add("7b", 8, "West")) fails e
      and e.message == "Apartment 7b is already in the register."
    steward.send(Server.register.add("7C", 7, "east"))
    homes = steward.send(Server.tower.homes())
    expect homes.map(home => "{home.apartment} {home.place.stairwell}") == ["7B East", "7C East"]
  })
}

fn addresses(steward: TestClient) -> List<Text> {
  steward.send(Server.register.homes()).map(home => "{home.apartment}: {home.place.label()}")
}

test "a steward adds floors and a household, corrects one and removes one"
    with scenarios, test_tabs {
  play(() => {
    steward = signed_in("admin")
    tab = steward.open_tab("/register")
    tab.click("Add whole floors")
    tab.type("Lowest floor", "0")
    tab.type("Highest floor", "1")
    tab.type("Homes on each landing", "2")
    tab.click("Add")
    tab.click("Add a household")
    tab.type(css("[name=apartment]"), "Attic")
    tab.type(css("[name=floor]"), "2")
    tab.type(css("[name=stairwell]"), "b")
    tab.click("Add")
    tab.click("Change 102")
    tab.click("Correct its floor or stairwell")
    tab.type(css("dialog .pair > :last-child input"), "B")
    tab.click("Save")
    tab.click("Change G02")
    tab.click("Remove from the register")
    tab.click("Remove")
    expect tab.texts(css("tbody tr")) == [
      "G01 0 A Not yet", "G03 0 B Not yet", "G04 0 B Not yet", "101 1 A Not yet", "102 1 B Not yet",
      "103 1 B Not yet", "104 1 B Not yet", "Attic 2 B Not yet",
    ]
  })
}

test "floors that can't all be added are refused whole, with the reason" with scenarios {
  play(() => {
    steward = signed_in("admin")
    steward.send(Server.register.add("301", 3, "A"))
    (adding, reason) = each(
      (Server.register.add_floors(1, 3, "A", 1), "Apartment 301 is already in the register."),
      (Server.register.add_floors(5, 4, "A", 1), "That's below the lowest floor."),
      (Server.register.add_floors(4, 5, "A, a", 1), "Name up to 8 stairwells, once each."),
      (Server.register.add_floors(4, 5, "A,", 1), "Give each a name of up to 12 characters"),
      (Server.register.add_floors(4, 103, "A, B", 5), "The register holds up to 1,000 households."),
    )
    expect steward.send(adding) fails e and e.message.starts_with(reason)
    expect addresses(steward) == ["301: floor 3, stairwell A"]
  })
}

test "a household that's on the board stays in the register" with scenarios {
  play(() => {
    steward = signed_in("admin")
    steward.send(Server.register.add("7B", 7, "B"))
    empty = copy steward.send(Server.register.homes())[0]
    _ = let_in(steward, "ann", "7B")
    expect steward.send(Server.register.remove(Seen.of(empty))) fails e
      and e.code == "changed_elsewhere"
    lived_in = copy steward.send(Server.register.homes())[0]
    expect steward.send(Server.register.remove(Seen.of(lived_in))) fails e
      and e.message == "Someone in 7B is on the board. Move them out first."
  })
}

test "only a steward adds a household" with scenarios {
  play(() => {
    expect joined("ann").send(Server.register.add("7B", 7, "B")) fails e and e.kind is :forbidden
  })
}

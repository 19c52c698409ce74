import test_tabs { css }
import server/scenarios
import ./account { joined, signed_in }
import ./main { play }
import ./tower

test "the tower is drawn from the top floor down, by stairwell" with scenarios, test_tabs {
  play(() => {
    steward = signed_in("admin")
    steward.send(Server.register.add("2B", 2, "B"))
    steward.send(Server.register.add("10A", 10, "A"))
    steward.send(Server.register.add("2A-10", 2, "A"))
    steward.send(Server.register.add("2A-9", 2, "A"))
    steward.send(Server.register.add("Lodge", 0, "B"))
    tab = steward.open_tab("/tower")
    expect tab.texts(css(".floor-number")) == ["10", "2", "G"]
    expect tab.texts(css(".landing")) == ["10A", "", "2A-9 2A-10", "2B", "", "Lodge"]
    expect tab.texts(css(".door")) == ["A", "B"]
  })
}

test "an apartment or a stairwell is the same however it's typed" with scenarios {
  play(() => {
    steward = signed_in("admin")
    steward.send(Server.register.add(" 7B ", 7, " East "))
    expect steward.send(Server.register.add("7b", 8, "West")) fails e
      and e.message == "Apartment 7b is already in the register."
    steward.send(Server.register.add("7C", 7, "east"))
    homes = steward.send(Server.tower.homes())
    expect homes.map(home => "{home.apartment} {home.place.stairwell}") == ["7B East", "7C East"]
  })
}

test "only a steward adds a household" with scenarios {
  play(() => {
    expect joined("ann").send(Server.register.add("7B", 7, "B")) fails e and e.kind is :forbidden
  })
}

import calls { Seen }
import test_tabs { css }
import server/scenarios { becomes_true, wait }
import ./account { signed_in }
import ./everyday {
  agree_on, complain, everything, floor_only, give_support, no_facts, reply, seen_terms,
  take_back_support,
}
import ./main { play }
import ./sample { block, quiet_street }
import ./writing

with scenarios, test_tabs

test "the board lists each complaint, with the last one written on first" {
  play(() => {
    b = block()
    tab = b.flo.open_tab("/")
    expect tab.is_visible("There are no complaints here.")
    leak = complain(b.di, everything, "A leak")
    _ = complain(b.ann, floor_only, "No heat")
    _ = complain(b.ed, no_facts, "Mice")
    expect becomes_true(5s, () => tab.texts(css("li h2")) == ["Mice", "No heat", "A leak"])

    tab.close()
    wait(24h)
    reply(b.bo, leak, no_facts)
    later = b.flo.open_tab("/")
    expect later.texts(css("li .excerpt")) == [
      "A neighbor on floors 1–2, stairwell A writes: It's cold.",
      "A neighbor in the building writes: It's cold.",
      "A neighbor on floor 2 writes: It's cold.",
    ]
    expect later.texts(css("li .facts")) == [
      "Open No. 1 Heating 1 reply Mar 2, 2027",
      "Open No. 3 Heating 0 replies Mar 1, 2027",
      "Open No. 2 Heating 0 replies Mar 1, 2027",
    ]
  })
}

test "a reply moves a complaint up in either order but isn't searched, and support moves none" {
  play(() => {
    w = quiet_street()
    for number in 1..=3 { give_support(w.at("101"), number) }
    tab = w.at("102").open_tab("/")
    tab.type("Order", "support")
    expect tab.texts(css("li h2")) == ["Stuck again", "Mice", "No heat"]

    tab.close()
    wait(24h)
    writer = w.at("202")
    writer.send(Server.writing.reply(1, seen_terms(writer, 1), no_facts, "Cockroaches"))
    give_support(writer, 2)
    take_back_support(writer, 2)
    later = w.at("102").open_tab("/")
    for order in ["support", "latest"] {
      later.type("Order", order)
      expect later.texts(css("li h2")) == ["No heat", "Stuck again", "Mice"]
    }

    later.type("Search", "cockroaches")
    expect becomes_true(2s, () => later.is_visible("No complaint matches that."))
  })
}

test "a reader searches, picks a topic, and turns the page" {
  play(() => {
    b = block()
    for i in 1..=8 { _ = complain(b.ann, no_facts, "Radiator {i}") }
    for i in 9..=16 { _ = complain(b.di, no_facts, "Radiator {i}") }
    seen = seen_terms(b.bo, none)
    _ = b.bo.send(Server.writing.complain(seen, no_facts, :pests, "Mice", "By the café's bins."))

    tab = b.cy.open_tab("/")
    expect tab.count(css("li h2")) == 15
    tab.click("Next page")
    expect tab.texts(css("li h2")) == ["Radiator 2", "Radiator 1"]
    tab.type("Search", "CAFE mice")
    expect becomes_true(2s, () => tab.texts(css("li h2")) == ["Mice"])
    tab.type("Topic", "heating")
    expect tab.is_visible("No complaint matches that.")
    tab.type("Search", "")
    tab.type("Topic", "pests")
    expect tab.texts(css("li h2")) == ["Mice"]
  })
}

test "the board says how many households have joined, and how many more are needed" {
  play(() => {
    expect signed_in("admin").open_tab("/").is_visible("Fill in the register")
    b = block()
    tab = b.ann.open_tab("/")
    expect tab.texts(css(".guide h2")) == ["6 of 16 households on the board"]
    expect tab.texts(css(".guide .lit")) == ["403", "303", "201", "202", "203", "101"]
    expect tab.has_text(css(".guide"), "until at least 3 of them fit")
    agree_on(b.steward, 8)
    expect becomes_true(5s, () => tab.has_text(css(".guide"), "opens once 2 more have joined"))
  })
}

import test_tabs { css }
import server/scenarios { becomes_true, wait }
import ./everyday { complain, move, no_facts, seen_terms, signatures }
import ./main { play }
import ./sample { block }
import ./threads
import ./writing

with scenarios

test "a steward says that a complaint is fixed, and a neighbor reopens it" with test_tabs {
  play(() => {
    b = block()
    for title in ["No heat", "Mice"] { _ = complain(b.ann, no_facts, title) }
    office = b.steward.open_tab("/complaints/1")
    office.click("Post an update")
    office.type("How it stands", "fixed")
    office.type("What has happened?", "The pump was replaced.")
    office.click("Post the update")
    expect office.texts(css(".post h2"))[1] == "The steward writes"

    tab = b.bo.open_tab("/")
    expect tab.texts(css("[role=tab]")) == ["Unresolved 1", "Overdue 0", "Closed 1"]
    expect tab.texts(css("li h2")) == ["Mice"]
    tab.click("Closed 1")
    tab.click("No heat")
    expect tab.texts(css("hgroup .badge")) == ["Fixed"] and not tab.is_visible("Post an update")

    tab.click("Write a reply")
    tab.type("Your reply", "Cold again.")
    tab.click("It isn't fixed, so reopen it")
    tab.click("Post the reply")
    expect tab.texts(css("hgroup .badge")) == ["Open"]
    expect tab.texts(css(".post .badge")) == ["Fixed", "Open"]
  })
}

test "a reply changes how a complaint stands only to reopen one that's fixed" {
  (status, reopens) = each((Status.fixed, false), (Status.raised, true))
  play(() => {
    b = block()
    _ = complain(b.ann, no_facts)
    b.steward.send(Server.stewarding.update(1, Seen.of(Status.open), status, "News."))
    b.bo.send(Server.writing.reply(1, seen_terms(b.bo, 1), no_facts, "Thanks.", reopens))
    expect b.bo.send(Server.threads.read(1)).status == status
  })
}

test "an update is refused from a neighbor, and from a screen that's out of date" {
  play(() => {
    b = block()
    _ = complain(b.ann, no_facts)
    fixing = Server.stewarding.update(1, Seen.of(Status.open), :fixed, "Done.")
    expect b.ann.send(fixing) fails e and e.kind is :forbidden
    b.steward.send(Server.stewarding.update(1, Seen.of(Status.open), :raised, "I've written."))
    expect b.steward.send(fixing) fails e and e.code == "changed_elsewhere"
  })
}

test "a steward who lives in the tower has an alias that their updates don't use" {
  play(() => {
    b = block()
    move(b.steward, "admin", "404")
    _ = complain(b.steward, no_facts)
    b.steward.send(Server.stewarding.update(1, Seen.of(Status.open), :raised, "I've written."))
    expect signatures(b.ann, 1) == ["Quiet Amber Wren in the building: 7", "the steward"]
  })
}

import test_tabs { css }
import server/scenarios
import ./everyday { complain, everything, floor_only, give_support, no_facts, reply }
import ./main { play }
import ./sample { block, quiet_street }

with scenarios, test_tabs

test "a thread shows each post's byline, alias and crowd, and lights that part of the tower" {
  play(() => {
    b = block()
    number = complain(b.ann, floor_only)
    reply(b.ed, number, everything)
    reply(b.ann, number, no_facts)
    tab = b.steward.open_tab("/")
    tab.click("No heat")
    expect tab.texts(css(".post h2")) == [
      "A neighbor on floor 2 writes",
      "A neighbor in stairwell B writes",
      "A neighbor in the building writes",
    ]
    expect tab.texts(css(".post .facts")) == [
      "Quiet Amber Wren One of 3 households Mar 1, 2027",
      "Brisk Slate Heron One of 3 households Mar 1, 2027",
      "Quiet Amber Wren, who began this One of 3 households on floor 2 Mar 1, 2027",
    ]
    expect tab.texts(css(".post .message")) == ["It's cold.", "Here too.", "Here too."]
    glows = [
      css(".thread > .post .glow"),
      css(".stack > .post:nth-child(1) .glow"),
      css(".stack > .post:nth-child(2) .glow"),
    ]
    expect glows.map(glow => tab.attribute(glow, "style") else "") == [
      "--bottom: 1; --height: 1; --left: 0; --width: 2;",
      "--bottom: 0; --height: 4; --left: 1; --width: 1;",
      "--bottom: 0; --height: 4; --left: 0; --width: 2;",
    ]
  })
}

test "a long thread comes a page at a time, and a writer is taken to their reply" {
  play(() => {
    b = block()
    _ = complain(b.ann, no_facts)
    reply(b.ann, 1, floor_only)
    for _ in 2..=100 { reply(b.bo, 1, no_facts) }
    tab = b.ann.open_tab("/complaints/1")
    expect tab.count(css(".post")) == 101 and not tab.is_visible("Next page")

    tab.click("Write a reply")
    tab.click("No floor")
    tab.type("Your reply", "Still cold.")
    tab.click("Post the reply")
    expect tab.texts(css(".post .message")) == ["It's cold.", "Still cold."]

    // A byline on an earlier page still counts.
    expect tab.texts(css(".post .facts")) == [
      "Quiet Amber Wren One of 6 households Mar 1, 2027",
      "Quiet Amber Wren, who began this One of 3 households on floor 2 Mar 1, 2027",
    ]
    tab.click("Mark my posts")
    expect tab.is_visible("You have 3 posts here.") and tab.is_visible("Withdraw post 102")
    tab.click("Previous page")
    expect tab.count(css(".post")) == 101 and tab.is_visible("Withdraw post 2")
  })
}

test "asking for a page that a thread doesn't have gives the nearest one" {
  play(() => {
    w = quiet_street()
    for index in 0..101 {
      reply(w.at(if index % 2 == 0 { "101" } else { "102" }), 1, no_facts)
    }

    positions = [99, 0].map(page => {
      w.at("202").send(Server.threads.read(1, page: page)).posts.map(it => it.position)
    })

    expect positions[0] == [0, 101] and positions[1] == List.filled_by(101, it => it)
  })
}

test "a link to a complaint that doesn't exist says so" {
  play(() => {
    expect block().ann
      .open_tab("/complaints/7")
      .is_visible("There's no complaint with that number.")
  })
}

test "a printed thread has no trace of who printed it" {
  play(() => {
    b = block()
    _ = complain(b.ann, floor_only)
    give_support(b.ann, 1)
    (writer, reader) = (b.ann.open_tab("/complaints/1"), b.flo.open_tab("/complaints/1"))
    writer.click("Mark my posts")
    writer.click("Write a reply")
    for tab in [copy writer, copy reader] { tab.set_printing(true) }
    expect writer.screen() == reader.screen() and writer.is_visible("It's cold.")
  })
}

test "a post's day is the one in the server's time zone" {
  play(() => {
    b = block()
    scenarios.kill()
    scenarios.start(["TZ=HST10"])
    _ = complain(b.ann, no_facts)
    expect b.bo.open_tab("/complaints/1").has_text(css(".post .facts"), "Feb 28, 2027")
  })
}

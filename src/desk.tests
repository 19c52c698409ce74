// Writing through the page. sample.tests has a plan of the block.
import calls { Edit }
import random
import test_tabs { BrowserTab, css }
import server/scenarios { TestClient, becomes_true, wait }
import ./account { joined, signed_in }
import ./board
import ./everyday { agree_on, band_only, complain, floor_only, let_in, move, no_facts, signatures }
import ./main { play }
import ./register
import ./sample { block, tall_walkup, walkup }
import ./tower

with scenarios, test_tabs

fn verdict(tab: BrowserTab) -> List<Text> {
  tab.texts(css(".verdict .byline, .crowd, .passed-over li"))
}

fn lit_windows(tab: BrowserTab) -> List<Text> { tab.texts(css(".picker .window.lit")) }

fn fill_in(tab: BrowserTab, message: Str) {
  tab.type("What's wrong?", "Mice")
  tab.type("Topic", "pests")
  tab.type("Tell your neighbors more", message)
}

// How much of their floor the form offers, and whether it offers their stairwell.
fn choice(tab: BrowserTab) -> (Text, Bool) {
  (tab.texts(css(".picker [aria-pressed=true]")).join(", "), tab.is_checked("My stairwell"))
}

test "everyone's complaint starts on a band, so an untouched form singles nobody out" {
  play(() => {
    for apartment, neighbor in walkup().neighbors {
      tab = neighbor.open_tab("/write")
      expect choice(tab) == ("A band", false) and tab.count(css(".verdict .alert")) == 0
      expect verdict(tab)
        == ["A neighbor on floors 1–3", "That fits 7 households. The agreed number is 3."]
      if apartment == "301" {
        tab.click("My floor")
        expect verdict(tab)[0] == "A neighbor on floors 1–3"
        expect tab.has_text(css(".verdict"), "a sharp reader might rule them out")
      }

      tab.close()
    }
  })
}

// The byline that the form shows, whether it warns, and whether it says that less is safer.
fn advice(tab: BrowserTab) -> (Text, Bool, Bool) {
  says = tab.texts(css(".verdict .alert")).join("")
  (verdict(tab)[0], says.contains("might rule them out"), says.contains("Showing less is safer"))
}

test "the only household in its band is warned whatever it offers, and isn't told to show less" {
  play(() => {
    w = tall_walkup()
    alone = w.at("401").open_tab("/write")
    for detail in ["A band", "My floor", "No floor"] {
      alone.click(detail)
      expect advice(alone) == ("A neighbor in the building", true, false)
    }

    other = w.at("101").open_tab("/write")
    other.click("No floor")
    expect advice(other) == ("A neighbor in the building", false, false)
  })
}

test "a writer is told that showing less is safer when it is" {
  play(() => {
    tab = walkup().at("301").open_tab("/write")
    expect advice(tab) == ("A neighbor on floors 1–3", false, false)
    tab.click("My floor")
    expect advice(tab) == ("A neighbor on floors 1–3", true, true)
  })
}

// What the form for a complaint says of each choice.
fn all_advice(writer: TestClient) -> Map<Facts, (Text, Bool, Bool)> {
  tab = writer.open_tab("/write")
  var said = Map<Facts, (Text, Bool, Bool)>()
  for shows_stairwell in [false, true] {
    if shows_stairwell { tab.click("My stairwell") }
    for index, label in ["My floor", "A band", "No floor"] {
      tab.click(label)
      said[Facts { floor: bylines.FloorDetail.all[index], shows_stairwell }] = advice(tab)
    }
  }

  tab.close()
  said
}

test "in any tower, a writer is warned of a rare byline, and only sent to one that's safe" {
  set_time_limit(5m)
  seed = each(0..24)
  play(() => {
    steward = signed_in("admin")
    steward.send(Server.register.add_floors(1, 6, "A, B", 2))
    agree_on(steward, 3)
    var rng = random.new(seed), homes = steward.send(Server.tower.homes())
    rng.shuffle(edit homes)
    neighbors = homes[..rng.between(4, 9)].map(home => let_in(steward, home.id, home.id))
    forms = neighbors.map(it => all_advice(it))
    for form in forms {
      (usual_byline, is_usual_warned, _) = form.get(band_only) else never
      for facts, (byline, is_warned, says_less_is_safer) in form {
        is_rare = forms.count(other => other.get(facts)?.0 == byline) < 3
        expect is_warned == (is_rare or (is_usual_warned and byline == usual_byline))
        expect says_less_is_safer
          == (is_warned and form.any((less, said) => {
            Int(less.floor) >= Int(facts.floor)
              and less.shows_stairwell <= facts.shows_stairwell
              and said.0 != byline
              and not said.1
          }))
      }
    }
  })
}

test "a first reply starts on a band too, and a later one on what its writer has shown" {
  play(() => {
    w = walkup()
    opener = w.at("101").open_tab("/write")
    opener.click("My floor")
    fill_in(opener, "In the bin room.")
    opener.click("Post the complaint")
    expect signatures(w.steward, 1) == ["Quiet Amber Wren on floor 1: 3"]
    opener.click("Write a reply")
    expect choice(opener) == ("My floor", false)

    other = w.at("201").open_tab("/complaints/1")
    other.click("Write a reply")
    expect choice(other) == ("A band", false) and verdict(other)[0] == "A neighbor on floors 1–3"
  })
}

test "a writer sees their byline broaden, and is posted under the one that they saw" {
  play(() => {
    b = block()
    tab = b.di.open_tab("/")
    tab.click("Write a complaint")
    tab.click("My floor")
    tab.click("My stairwell")
    expect verdict(tab) == [
      "A neighbor on floors 1–2, stairwell A",
      "That fits 3 households. The agreed number is 3.",
      "on floor 1, stairwell A only 1",
      "on floor 1 only 1",
    ]
    expect lit_windows(tab) == ["201", "202", "101"]
    expect tab.has_text(css(".verdict"), "a sharp reader might rule them out")

    tab.click("A band")
    tab.click("My stairwell")
    expect verdict(tab)
      == ["A neighbor on floors 1–2", "That fits 4 households. The agreed number is 3."]
    expect lit_windows(tab) == ["201", "202", "203", "101"]
    expect tab.count(css(".verdict .alert")) == 0

    fill_in(tab, "In the bin room.")
    tab.click("Post the complaint")
    expect tab.address() == "/complaints/1" and tab.is_visible("In the bin room.")
    expect signatures(b.bo, 1) == ["Quiet Amber Wren on floors 1–2: 4"]
  })
}

// Six floors from `lowest` up. Returns the three neighbors on each of the lowest two.
fn lowest_neighbors(lowest: Int, band_floors: Int) -> List<TestClient> {
  steward = signed_in("admin")
  steward.send(Server.register.add_floors(lowest, lowest + 5, "A", 3))
  agree_on(steward, 3, band_floors: band_floors)
  steward.send(Server.tower.homes())[..6].map(home => let_in(steward, home.id, home.id))
}

test "a band from the ground floor begins with G, and that floor alone is spelled out" {
  play(() => {
    neighbors = lowest_neighbors(0, 3)
    expect verdict(neighbors[3].open_tab("/write"))[0] == "A neighbor on floors G–2"
    tab = neighbors[0].open_tab("/write")
    tab.click("My floor")
    expect verdict(tab)[0] == "A neighbor on the ground floor"
  })
}

test "a band's ends are named as the drawing labels them" {
  (lowest, band_floors) = (each(0, 1), each(2, 3, 6))
  play(() => {
    tab = lowest_neighbors(lowest, band_floors)[0].open_tab("/write")
    labels = tab.texts(css(".floor-number")).reversed()
    expect verdict(tab)[0] == "A neighbor on floors {labels[0]}–{labels[band_floors - 1]}"
  })
}

test "a reply starts from what its alias has shown, and is counted along with that" {
  play(() => {
    b = block()
    number = complain(b.cy, band_only)
    _ = let_in(b.steward, "gus", "103")
    tab = b.cy.open_tab("/complaints/{number}")
    tab.click("Write a reply")
    expect tab.is_visible("In this thread you're Quiet Amber Wren.")
    expect verdict(tab)[0] == "A neighbor on floors 1–2"

    tab.click("No floor")
    tab.click("My stairwell")
    expect verdict(tab) == [
      "A neighbor in the building",
      "Your earlier bylines here put you on floors 1–2, which fits 4 households. The agreed number is 3.",
      "on floors 1–2, stairwell B only 1",
    ]
    expect lit_windows(tab) == ["201", "202", "203", "101"]
    tab.type("Your reply", "Still cold.")
    tab.click("Post the reply")
    expect tab.is_visible("Still cold.") and tab.is_visible("Write a reply")
    expect signatures(b.bo, number)[1] == "Quiet Amber Wren in the building: 4"
  })
}

test "a reply that's left as it starts shows nothing new, even once the bands have changed" {
  play(() => {
    b = block()
    agree_on(b.steward, 3, band_floors: 4)
    number = complain(b.ann, band_only)
    agree_on(b.steward, 3, band_floors: 2)
    tab = b.ann.open_tab("/complaints/{number}")
    tab.click("Write a reply")
    tab.type("Your reply", "Still cold.")
    tab.click("Post the reply")
    expect signatures(b.bo, number)
      == ["Quiet Amber Wren on floors 1–4: 6", "Quiet Amber Wren in the building: 6"]
  })
}

test "if the byline changes while someone is writing, their first press posts nothing" {
  play(() => {
    b = block()
    number = complain(b.ann, floor_only)
    tab = b.ann.open_tab("/complaints/{number}")
    tab.click("Write a reply")
    tab.type("Your reply", "Still cold.")
    agree_on(b.steward, 4)
    expect becomes_true(
      5s,
      () => tab.has_text(css(".alias-note"), "Quiet Amber Wren can no longer hide you"),
    )
    wait(1s)
    tab.click("Post the reply")
    expect signatures(b.bo, number).size == 1 and tab.value("Your reply") == "Still cold."
    wait(1s)
    tab.click("Post the reply")
    expect signatures(b.bo, number)[1] == "Brisk Slate Heron on floors 1–2: 4"
  })
}

test "a complaint is posted once, whatever the network does" {
  play(() => {
    b = block()
    tab = b.ann.open_tab("/write")
    fill_in(tab, "In the bin room.")
    tab.set_network(each(:lost_request(1), :lost_reply(1), :repeat(5s)))
    tab.click("Post the complaint")
    wait(45s)
    expect tab.address() == "/complaints/1"
    expect b.bo.send(Server.board.list(board.Filter {})).complaints.size == 1
  })
}

test "a writer is warned about their own name or apartment, and a draft isn't kept on the device" {
  play(() => {
    tab = block().ann.open_tab("/write")
    fill_in(tab, "Ask in 202.")
    expect tab.count(css(".giveaways")) == 0
    fill_in(tab, "Knock at 201. Thanks, Ann")
    expect tab.is_visible("You've written “ann” and “201”, which could give you away.")
    tab.reload()
    expect tab.value("Tell your neighbors more") == "" and not tab.screen().contains("Knock")
  })
}

test "a writer is warned about a name in a script that has no spaces" {
  play(() => {
    (b, writer) = (block(), joined("fang", full_name: "王芳"))
    move(b.steward, "fang", "102")
    tab = writer.open_tab("/write")
    fill_in(tab, "我是王芳。")
    expect tab.is_visible("You've written “王芳”, which could give you away.")
  })
}

// A draft isn't stored, so leaving is the end of it.
test "a writer is asked before they leave what they haven't posted, and only then" {
  (path, field, button) = each(
    ("/write", "Tell your neighbors more", "Post the complaint"),
    ("/complaints/1", "Your reply", "Post the reply"),
  )
  play(() => {
    b = block()
    _ = complain(b.di, no_facts)
    tab = b.ann.open_tab(path)
    if path == "/write" { fill_in(tab, "") } else { tab.click("Write a reply") }
    tab.type(field, "A long story.")
    tab.click("Tower")
    expect tab.address() == path and tab.value(field) == "A long story."

    tab.click(button)
    tab.click("Tower")
    expect tab.address() == "/tower"
  })
}

test "a writer is asked before a reload loses what they've typed" {
  play(() => {
    tab = block().ann.open_tab("/write")
    fill_in(tab, "A long story.")
    tab.reload()
    expect tab.browser_messages().any(it => it.contains("Leave site?"))
  })
}

test "a blank message is explained, and the rest of what was typed stays" {
  play(() => {
    tab = block().ann.open_tab("/write")
    fill_in(tab, "  ")
    tab.click("Post the complaint")
    expect tab.is_visible("Write up to 4,000 characters.") and tab.value("What's wrong?") == "Mice"
  })
}

test "someone who can't write yet is told why" {
  play(() => {
    b = block()
    expect not b.steward.open_tab("/").is_visible("Write a complaint")
    expect b.steward.open_tab("/write")
      .is_visible("Only someone who lives in the tower can write as a neighbor.")
    agree_on(b.steward, 8)
    expect b.ann.open_tab("/write").has_text(css(".empty"), "Only 6 households have joined")
  })
}

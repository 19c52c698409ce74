// Scenes of the steward's dialog for marking a duplicate, and of how one is shown.
import test_tabs { BrowserTab, css }
import server/scenarios { wait }
import ./main { play }
import ./removal
import ./sample { Walkup, cold_street, quiet_street }

with scenarios, test_tabs

const number_field = "The main complaint's number"

// Opens the dialog in No. 2, and gives it a number.
fn asking(w: Walkup, main: Str) -> BrowserTab {
  tab = w.steward.open_tab("/complaints/2")
  tab.click("Mark as a duplicate")
  tab.type(number_field, main)
  tab.click("Find it")
  tab
}

test "a steward gives the number, sees the title and confirms, though the answer is lost" {
  play(() => {
    w = cold_street()
    expect not w.at("102").open_tab("/complaints/2").is_visible("Mark as a duplicate")
    tab = asking(w, "1")
    expect tab.is_visible("No heat since Tuesday") and w.updates(1).is_empty()
    expect tab.is_focused(css("h2", text: "Is this the same as No. 1?"))
    tab.set_network(:lost_reply(1))
    tab.click("Mark it as the same")
    wait(10s)
    expect tab.texts(css("hgroup .badge")) == ["Same as No. 1"]
      and tab.count(css("dialog[open]")) == 0
    expect tab.count(css(".tally")) == 0 and tab.count(css("aside button")) == 0
    expect tab.texts(css(".official .message"))
      == ["This has been marked as the same as No. 1, and its support counts there."]
    expect tab.attribute("Read the main complaint, No. 1", "href") == "/complaints/1"

    tab.click("Same as No. 1")
    expect tab.texts(css("hgroup .badge, .tally")) == ["Open", "4 households support this"]
    expect tab.texts(css(".official .message"))
      == ["No. 2 has been marked as the same as this, and its support counts here."]
    expect tab.attribute("Read the duplicate, No. 2", "href") == "/complaints/2"
  })
}

test "the board counts a duplicate as closed, and shows neither its status nor a total" {
  play(() => {
    w = cold_street()
    w.mark(2, same_as: 1)
    tab = w.at("102").open_tab("/")
    tab.type("Order", "support")
    expect tab.texts(css("[role=tab]")) == ["Unresolved 3", "Overdue 0", "Closed 1"]
    expect tab.texts(css("li h2")) == ["No heat since Tuesday", "Stuck again", "The boiler is off"]
    expect tab.texts(css("li .tally strong")) == ["4", "3", "1"]
    tab.click("Closed 1")
    expect tab.texts(css("li h2, li .badge, li .tally")) == ["Cold radiators", "Same as No. 1"]
    w.at("201").send(Server.removal.withdraw(2, 0))
    tab.reload()
    expect tab.texts(css("li h2, li .badge, li .tally"))
      == ["A complaint that was removed", "Same as No. 1"]
  })
}

// No. 2 is a duplicate of No. 1, and it and No. 3 have been withdrawn.
fn with_two_withdrawn() -> Walkup {
  w = quiet_street()
  w.mark(2, same_as: 1)
  w.at("201").send(Server.removal.withdraw(2, 0))
  w.at("301").send(Server.removal.withdraw(3, 0))
  w
}

test "a removed complaint only has a badge if it's a duplicate, and that only links from its thread" {
  play(() => {
    tab = with_two_withdrawn().at("102").open_tab("/complaints/2")
    expect tab.texts(css("h1, hgroup .badge")) == ["A complaint that was removed", "Same as No. 1"]
    expect tab.attribute("Same as No. 1", "href") == "/complaints/1"
    tab.visit("/complaints/3")
    expect tab.texts(css("h1, hgroup .badge")) == ["A complaint that was removed"]

    tab.visit("/?shelf=closed")
    expect tab.texts(css("li .facts"))
      == ["No. 3 Elevator 0 replies Mar 1, 2027", "Same as No. 1 No. 2 Pests 1 reply Mar 1, 2027"]
    expect tab.texts(css("li .badge")) == ["Same as No. 1"] and tab.count(css("li .facts a")) == 0
  })
}

test "a steward only gets their buttons, and why they can't add support, where more can be added" {
  play(() => {
    w = with_two_withdrawn()
    for number in 1..=3 {
      tab = w.steward.open_tab("/complaints/{number}")
      for text in ["A steward can't add support", "Post an update", "Mark as a duplicate"] {
        expect tab.screen().contains(text) == (number == 1)
      }
    }
  })
}

test "the steward is told why a number won't do, even once they've seen its title" {
  play(() => {
    w = cold_street()
    tab = asking(w, "9")
    expect tab.screen().contains("There's no complaint with that number.")
    tab.type(number_field, "4")
    tab.click("Find it")
    expect tab.is_visible("Stuck again")
    tab.click("Back")
    tab.type(number_field, "3")
    tab.click("Find it")
    w.set_status(3, :fixed)
    tab.click("Mark it as the same")
    expect tab.screen().contains("No. 3 has been marked fixed") and w.updates(2).is_empty()
  })
}

test "a reply that was begun before the marking is refused, and keeps its text" {
  play(() => {
    w = cold_street()
    tab = w.at("103").open_tab("/complaints/2")
    tab.click("Write a reply")
    tab.type("Your reply", "Mine too.")
    w.mark(2, same_as: 1)
    tab.click("Post the reply")
    expect tab.screen().contains("That complaint is the same as No. 1, so nothing can be added")
    expect tab.value("Your reply") == "Mine too."
    tab.click("Cancel")
    expect not tab.is_visible("Write a reply") and not tab.is_visible("Add my support")
  })
}

test "someone who supported a duplicate can take that back in either thread" {
  number = each(1, 2)
  play(() => {
    w = cold_street()
    w.mark(2, same_as: 1)
    tab = w.at("202").open_tab("/complaints/{number}")
    tab.click("Take back my support")
    expect not tab.is_visible("Take back my support")
    tab.visit("/complaints/1")
    expect tab.texts(css(".tally")) == ["3 households support this"]
  })
}

test "both threads still show the marking once its updates have been taken down" {
  play(() => {
    w = cold_street()
    w.mark(2, same_as: 1)
    for (number, position) in [(1, 1), (2, 2)] {
      w.steward.send(Server.removal.take_down(number, position, "Oops."))
    }

    tab = w.at("102").open_tab("/complaints/1")
    tab.click("Read the duplicate, No. 2")
    expect tab.is_visible("Same as No. 1") and tab.is_visible("Read the main complaint, No. 1")
  })
}

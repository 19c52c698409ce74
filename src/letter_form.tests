// Scenes of the steward's form for a letter to the landlord.
import test_tabs { BrowserTab, css, role }
import server/scenarios { becomes_true, wait }
import ./drafting { Ask, Draft }
import ./everyday { give_support }
import ./letter_writing
import ./letters
import ./main { play }
import ./removal
import ./sample { Walkup, elm_street }
import ./sample_letters { recording, requests, send_letter, skip }

with scenarios, test_tabs

fn pick(tab: BrowserTab, number: Int) {
  tab.type("Pick a complaint", "No. {number}:")
  tab.click(css("[role=option]"))
}

fn request_field(number: Int) -> Text { "What the tenants ask about No. {number}" }

fn filled_in(w: Walkup, complaints: [Int]) -> BrowserTab {
  tab = w.steward.open_tab("/letters/write")
  for number in complaints {
    pick(tab, number)
    tab.type(request_field(number), requests[number - 1])
  }

  tab.type("From", "The tenants of 12 Elm Street")
  tab.type("To", "Tower Estates")
  tab
}

fn letter_count(w: Walkup) -> Int { w.steward.send(Server.letters.list()).letters.size }

test "a steward picks complaints, writes with each in view, previews and records" {
  play(() => {
    w = elm_street()
    expect not w.at("102").open_tab("/letters").is_visible("Write to the landlord")
    blank = w.steward.open_tab("/letters")
    blank.click("Write to the landlord")
    pick(blank, 2)
    expect ["From", "To", request_field(2), "Days allowed"].map(it => blank.value(it))
      == ["", "", "", "14"]

    tab = filled_in(w, [3, 1, 2])
    expect tab.texts(css(".complaint")) == [
      "No heat since Tuesday Open No. 1 Heating It's bad on heating days.",
      "Mice in my kitchen Open No. 2 Pests It's bad on pests days.",
      "Stuck again Open No. 3 Elevator It's bad on elevator days.",
    ]
    expected = w.preview([3, 1, 2])
    tab.click("Preview the letter")
    previewed = tab.texts(css(".paper"))
    expect letter_count(w) == 0 and not tab.is_visible("From")
    tab.click("Record it as sent")
    expect tab.address() == "/letters/1" and tab.texts(css(".paper")) == previewed
    expect w.letter(1) == expected
  })
}

test "the form starts as the latest letters that haven't been cancelled" {
  play(() => {
    w = elm_street()
    _ = send_letter(w.steward, [3, 1, 2])
    skip(from: 1, to: 20)
    w.complain("203", :water, "A leak", [])
    (from, to) = ("The tenants of 12 Elm Street", "Tower Estates")
    expect starting_text(w, [1, 4]) == [from, to, "Restore the heating", ""]

    asks: List<Ask> = [Ask { complaint: 1, request: "Heat, now" }]
    _ = w.steward.send(recording(w.steward, Draft {
      from: "Us\n12 Elm",
      to: "Them",
      days: 7,
      asks,
    }))

    expect starting_text(w, [1, 2]) == ["Us\n12 Elm", "Them", "Heat, now", "Send pest control"]
    w.steward.send(Server.letter_writing.cancel(2, "Too curt"))
    expect starting_text(w, [1, 2]) == [from, to, "Restore the heating", "Send pest control"]
    w.steward.send(Server.letter_writing.cancel(1, "Never posted"))
    expect starting_text(w, [1, 2]) == ["", "", "", ""]
  })
}

// From, To and each request.
fn starting_text(w: Walkup, complaints: [Int]) -> List<Text> {
  tab = w.steward.open_tab("/letters/write")
  for number in complaints { pick(tab, number) }
  values = [tab.value("From"), tab.value("To")] + complaints.map(it => tab.value(request_field(it)))
  tab.close()
  values
}

test "a steward whose preview is out of date is told why, and keeps their text" {
  play(() => {
    w = elm_street()
    tab = filled_in(w, [1, 2])
    tab.click("Preview the letter")
    give_support(w.at("301"), 1)
    wait(5s)
    tab.click("Record it as sent")
    expect tab.has_text(role(:alert), "support for No. 1 has changed, so nothing was recorded")
    expect tab.value(request_field(2)) == "Send pest control" and tab.value("To") == "Tower Estates"

    tab.click("Preview the letter")
    expect tab.is_visible("5 households support this.")
    w.at("201").send(Server.removal.withdraw(2, 0))
    wait(5s)
    tab.click("Record it as sent")
    expect tab.has_text(role(:alert), "No. 2 has been removed")
    expect tab.texts(css(".complaint h2"))[1] == "A complaint that was removed"
    expect tab.value(request_field(2)) == "Send pest control"
    expect letter_count(w) == 0 and w.status(1) is :open and w.updates(1).is_empty()

    tab.click("Remove: No. 2")
    tab.click("Preview the letter")
    tab.set_network(:lost_reply(1))
    tab.click("Record it as sent")
    expect becomes_true(30s, () => tab.address() == "/letters/1")
    expect letter_count(w) == 1 and w.updates(1).size == 1
    expect tab.texts(css(".paper h2")) == ["Complaint No. 1: Heating"]
  })
}

test "the form offers only unresolved complaints, and says what's missing" {
  play(() => {
    w = elm_street()
    w.set_status(2, :raised)
    w.set_status(3, :fixed)
    w.at("101").send(Server.removal.withdraw(1, 0))
    tab = filled_in(w, [])
    tab.click("Preview the letter")
    expect tab.is_visible("Pick from 1 to 20 complaints.")
    tab.click("Pick a complaint")
    expect tab.texts(css("[role=option]")) == ["No. 2: Mice in my kitchen"]
    pick(tab, 2)
    tab.click("Preview the letter")
    expect tab.is_visible("Say what you ask, in up to 500 characters.")
    tab.type(request_field(2), "Send pest control")
    for days in ["0", "91"] {
      tab.type("Days allowed", days)
      tab.click("Preview the letter")
      expect tab.is_visible("Allow from 1 to 90 days.") and tab.count(css(".paper")) == 0
    }

    tab.type("Days allowed", "90")
    tab.click("Preview the letter")
    tab.click("Record it as sent")
    expect tab.address() == "/letters/1" and tab.texts(css(".paper strong")) == ["May 30, 2027"]
  })
}

test "a preview can be changed, keeps line breaks, and prints without the form" {
  play(() => {
    w = elm_street()
    tab = filled_in(w, [2])
    tab.click("Preview the letter")
    one_line = tab.bounding_box(css(".recipient")).height
    tab.click("Change it")
    tab.type("To", "Tower Estates\n1 High Street")
    tab.click("Preview the letter")
    expect tab.bounding_box(css(".recipient")).height > 1.9 * one_line
    tab.set_printing(true)
    expect tab.screen() == "at /letters/write\n{tab.texts(css(".paper"))[0]}"
  })
}

test "a steward's text outlasts a wrong click, an outage and another steward's letter" {
  play(() => {
    w = elm_street()
    tab = filled_in(w, [2])
    tab.click("Pick a complaint")
    expect tab.texts(css("[role=option]")) == ["No. 3: Stuck again", "No. 1: No heat since Tuesday"]
    tab.press("escape")
    tab.click("Board")
    tab.set_network(:offline)
    wait(1m)
    tab.set_network(:ok)
    asks: List<Ask> = [Ask { complaint: 2, request: "Get a cat" }]
    _ = w.steward.send(recording(w.steward, Draft { from: "Us", to: "Them", days: 7, asks }))
    wait(1m)
    expect tab.value(request_field(2)) == "Send pest control" and tab.value("To") == "Tower Estates"
  })
}

test "a complaint that's marked as a duplicate once it's picked says so, and is refused" {
  play(() => {
    w = elm_street()
    tab = filled_in(w, [1, 2])
    w.mark(2, same_as: 1)
    expect becomes_true(5s, () => tab.texts(css(".complaint .badge")) == ["Open", "Same as No. 1"])
    tab.click("Preview the letter")
    expect tab.screen().contains("No. 2 is the same as No. 1, so leave it out of the letter.")
  })
}

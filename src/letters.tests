import test_tabs { css }
import server/scenarios { anonymous }
import ./account { joined }
import ./everyday { move_out }
import ./main { play }
import ./removal
import ./sample { elm_street }
import ./sample_letters { draft, recording, send_letter, skip }

with scenarios

test "letters are listed newest first, ten to a page" {
  play(() => {
    w = elm_street()
    expect w.at("102").send(Server.letters.list())
      == Archive { letters: [], page: 1, page_count: 1 }
    for _ in 1..=12 { _ = send_letter(w.steward, [1]) }
    pages =
      [1, 2].map(page => w.at("102").send(Server.letters.list(page)).letters.map(it => it.number))
    expect pages == [[12, 11, 10, 9, 8, 7, 6, 5, 4, 3], [2, 1]]
  })
}

test "a neighbor reads letters but can't record one, and an outsider can do neither" {
  play(() => {
    w = elm_street()
    _ = send_letter(w.steward, [2], days: 90)
    expect "{w.letter(1).body.contents()?.deadline else never}" == "2027-05-30"
    expect w.at("102").send(Server.letters.read(2)) fails e and e.kind is :not_found
    expect w.at("102").send(recording(w.steward, draft([1]))) fails e and e.kind is :forbidden

    move_out(w.steward, "103")
    for outsider in [joined("newcomer"), w.at("103")] {
      expect outsider.send(Server.letters.read(1)) fails e and e.code == "not_let_in"
      expect outsider.send(Server.letters.list()) fails e and e.code == "not_let_in"
    }

    expect anonymous().send(Server.letters.read(1)) fails e and e.kind is :signed_out
  })
}

test "a neighbor follows an update's link, and prints the letter with nothing around it"
    with test_tabs {
  play(() => {
    w = elm_street()
    expect w.at("102").open_tab("/letters").is_visible("There haven't been any yet.")
    _ = send_letter(w.steward, [3, 1, 2])
    w.steward.send(Server.removal.take_down(1, 1, "Too long."))
    tab = w.at("102").open_tab("/complaints/1")
    expect not tab.is_visible("Read letter 1")
    tab.visit("/complaints/2")
    tab.click("Read letter 1")
    expect tab.is_visible("Print") and not tab.is_visible("Cancel this letter")

    for printer in [tab, w.steward.open_tab("/letters/1")] {
      printer.set_printing(true)
      expect printer.screen() == "at /letters/1\n{first_letter.lines().join(" ")}"
    }
  })
}

const first_letter = """
  The tenants of 12 Elm Street
  Tower Estates
  Letter 1
  March 1, 2027
  The tenants ask you to deal with the following by March 15, 2027.
  Complaint No. 1: Heating
  Restore the heating
  4 households support this.
  Complaint No. 2: Pests
  Send pest control
  Complaint No. 3: Elevator
  Repair the elevator
  3 households support this.
  The steward, for the tenants
  """

test "a steward cancels a letter, and the list and a later letter still give its date"
    with test_tabs {
  play(() => {
    w = elm_street()
    _ = send_letter(w.steward, [3, 1, 2])
    skip(from: 1, to: 5)
    _ = send_letter(w.steward, [1, 3], days: 30)
    office = w.steward.open_tab("/letters/1")
    office.click("Cancel this letter")
    office.type("Reason", "Never posted")
    office.click("Cancel it for good")
    expect office.texts(css(".paper"))
      == ["Letter 1 March 1, 2027 Cancelled by the steward: Never posted"]
    expect not office.is_visible("Cancel this letter")

    tab = w.at("102").open_tab("/")
    tab.click("Letters")
    expect tab.texts(css("main li")) == [
      "Letter 2 About No. 1 (Heating) and No. 3 (Elevator). Deadline Apr 4, 2027. Mar 5, 2027",
      "Letter 1 Cancelled by the steward: Never posted Mar 1, 2027",
    ]
    tab.click("Letter 2")
    expect tab.count(css("p", text: "We also wrote about this on March 1, 2027.")) == 2
  })
}

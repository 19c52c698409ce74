import test_tabs { BrowserTab, css }
import server/scenarios { becomes_true, kill, start, wait }
import ./board { Filter }
import ./everyday { no_facts, seen_terms }
import ./letter_writing
import ./main { play }
import ./removal
import ./sample { elm_street }
import ./sample_letters { earlier_dates, march, send_letter, skip }
import ./writing

with scenarios

fn tabs_of(tab: BrowserTab) -> List<Text> { tab.texts(css("[role=tab]")) }

test "a complaint is overdue from the day after its deadline, until it's fixed or removed"
    with test_tabs {
  play(() => {
    w = elm_street()
    _ = send_letter(w.steward, [3, 1, 2])
    recorded = w.letter(1)
    skip(from: 1, to: 15)
    on_the_day = w.at("102").open_tab("/")
    expect tabs_of(on_the_day) == ["Unresolved 3", "Overdue 0", "Closed 0"]
    expect on_the_day.texts(css(".deadline")) == List.filled(3, Text("Deadline Mar 15, 2027"))
    on_the_day.click("Stuck again")
    expect on_the_day.texts(css(".deadline")) == ["Deadline Mar 15, 2027"]
    on_the_day.close()

    skip(from: 15, to: 16)
    tab = w.at("102").open_tab("/")
    expect tabs_of(tab) == ["Unresolved 3", "Overdue 3", "Closed 0"]
    tab.click("Overdue 3")
    expect tab.texts(css("li h2")) == ["No heat since Tuesday", "Mice in my kitchen", "Stuck again"]
    expect tab.texts(css(".deadline.badge")) == List.filled(3, Text("1 day overdue"))
    expect not tab.is_visible("Order")
    tab.type("Topic", "heating")
    expect tabs_of(tab)[1] == "Overdue 1" and tab.texts(css("li h2")) == ["No heat since Tuesday"]
    expect w.overdue(Filter { search: "mice" }) == [(2, 1)]

    w.set_status(3, :fixed)
    w.set_status(1, :open)
    w.steward.send(Server.removal.take_down(1, 1, "Too long."))
    w.at("201").send(Server.removal.withdraw(2, 0))
    expect w.overdue() == [(1, 1)] and w.letter(1) == recorded
    expect w.deadline(2) is none and w.deadline(3) is none
    tab.visit("/complaints/1")
    expect tab.texts(css(".deadline")) == ["Deadline Mar 15, 2027", "1 day overdue"]
  })
}

test "a reminder buys the landlord no time, and the longest overdue come first" {
  play(() => {
    w = elm_street()
    _ = send_letter(w.steward, [3, 1, 2])
    skip(from: 1, to: 20)
    w.complain("203", :water, "A leak", ["101", "102", "103", "201", "202"])
    _ = send_letter(w.steward, [1, 4], days: 7)
    expect w.letter(2).body.contents()?.deadline == march(27)
    expect earlier_dates(w.letter(2)) == [[march(1)], []]
    expect w.overdue() == [(1, 5), (2, 5), (3, 5)]
    skip(from: 20, to: 28)
    for order in board.Order.all {
      expect w.overdue(Filter { order }) == [(1, 13), (2, 13), (3, 13), (4, 1)]
    }
  })
}

test "a reminder's update says so if an earlier deadline still stands" {
  play(() => {
    w = elm_street()
    w.complain("103", :elevator, "Stuck once more", [])
    _ = send_letter(w.steward, [1])
    skip(from: 1, to: 20)
    _ = (send_letter(w.steward, [1, 4], days: 7), send_letter(w.steward, [4], days: 1))

    // This one's deadline is the same as the one that the complaint has.
    _ = send_letter(w.steward, [4], days: 1)
    w.steward.send(Server.letter_writing.cancel(2, "Never posted"))
    expect w.updates(1).map(it => it.0) == [
      "Letter 1 has been sent to the landlord, with a deadline of Mar 15, 2027.",
      "Letter 2 has been sent to the landlord, with a deadline of Mar 27, 2027. The earlier deadline of Mar 15, 2027 still stands.",
      "Letter 2 has been cancelled: Never posted",
    ]
    expect w.updates(4).map(it => it.0) == [
      "Letter 2 has been sent to the landlord, with a deadline of Mar 27, 2027.",
      "Letter 3 has been sent to the landlord, with a deadline of Mar 21, 2027.",
      "Letter 4 has been sent to the landlord, with a deadline of Mar 21, 2027.",
      "Letter 2 has been cancelled: Never posted",
    ]
  })
}

test "a later letter that allows less time brings the deadline forward" {
  play(() => {
    w = elm_street()
    _ = (send_letter(w.steward, [1, 2]), send_letter(w.steward, [1], days: 2))
    expect w.deadline(1) == march(3) and w.deadline(2) == march(15)
  })
}

test "a complaint that's reopened has no deadline until its next letter" {
  is_by_neighbor = each(true, false)
  play(() => {
    w = elm_street()
    _ = send_letter(w.steward, [3, 1, 2])
    skip(from: 1, to: 10)
    w.set_status(1, :fixed)
    skip(from: 10, to: 18)
    if is_by_neighbor {
      seen = seen_terms(w.at("102"), 1)
      w.at("102").send(Server.writing.reply(1, seen, no_facts, "Cold again.", reopens: true))
    } else {
      w.set_status(1, :open)
    }

    expect w.status(1) is :open and w.deadline(1) is none
    _ = send_letter(w.steward, [1], days: 1)
    expect earlier_dates(w.letter(2)) == [[march(1)]]
    skip(from: 18, to: 20)
    expect w.overdue() == [(2, 5), (3, 5), (1, 1)]
  })
}

test "putting a complaint with the landlord by hand neither gives a deadline nor ends one" {
  play(() => {
    w = elm_street()
    w.set_status(2, :raised)
    expect w.deadline(2) is none
    _ = send_letter(w.steward, [2])
    w.set_status(2, :raised)
    expect w.deadline(2) == march(15)
  })
}

test "a board that's open shows a complaint as overdue at the tower's midnight" with test_tabs {
  play(() => {
    w = elm_street()
    kill()
    start(["TZ=HST10"])  // It's just after 23:00 there.
    _ = send_letter(w.steward, [1], days: 1)
    wait(24h + 55m)
    (tab, thread) = (w.at("102").open_tab("/"), w.at("103").open_tab("/complaints/1"))
    expect tabs_of(tab)[1] == "Overdue 0" and not thread.is_visible("1 day overdue")
    expect becomes_true(
      6m,
      () => tabs_of(tab)[1] == "Overdue 1" and thread.is_visible("1 day overdue"),
    )
  })
}

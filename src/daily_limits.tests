import calls { Seen }
import tasks
import test_tabs
import server/scenarios { TestClient, kill, start, wait }
import ../share/complaints { Status }
import ./board
import ./everyday {
  agree_on, complain, complaint, give_support, let_in, move, move_out, no_facts, reply, signatures,
}
import ./main { play }
import ./removal
import ./sample { block, walkup }
import ./stewarding
import ./threads

with scenarios

const no_more_complaints =
  "You've reached the limit of 10 complaints in a day. You can post again tomorrow."

const no_more_replies =
  "You've reached the limit of 100 replies in a day. You can post again tomorrow."

fn post_complaints(writer: TestClient, count: Int) {
  for _ in 0..count { _ = complain(writer, no_facts) }
}

fn post_replies(writer: TestClient, number: Int, count: Int) {
  for _ in 0..count { reply(writer, number, no_facts) }
}

fn expect_complaints_left(writer: TestClient, count: Int) {
  post_complaints(writer, count)
  expect complain(writer, no_facts) fails e and e.message == no_more_complaints
}

test "an eleventh complaint stays in its form until the next day" with test_tabs {
  play(() => {
    w = walkup()
    writer = w.at("101")
    post_complaints(writer, 10)
    writer.send(Server.removal.withdraw(10, 0))
    w.steward.send(Server.removal.take_down(9, 0, "Rude."))
    kill()
    start([])
    move(w.steward, "101", "302")

    tab = writer.open_tab("/write")
    tab.type("What's wrong?", "Mice")
    tab.type("Topic", "pests")
    tab.type("Tell your neighbors more", "In the bin room.")
    tab.click("Post the complaint")
    expect tab.is_visible(no_more_complaints) and tab.value("What's wrong?") == "Mice"
    expect tab.value("Tell your neighbors more") == "In the bin room."
    reply(writer, 1, no_facts)
    give_support(writer, 1)

    wait(24h)
    tab.click("Post the complaint")
    expect tab.address() == "/complaints/11"
  })
}

test "a hundred replies are all that one account gets, across threads" with test_tabs {
  set_time_limit(2m)
  play(() => {
    w = walkup()
    (writer, housemate) = (w.at("201"), let_in(w.steward, "gus", "201"))
    post_complaints(w.at("101"), 3)
    post_replies(writer, 1, 60)
    post_replies(writer, 2, 40)
    writer.send(Server.removal.withdraw(1, 1))
    for number in 1..=3 {
      expect reply(writer, number, no_facts) fails e and e.message == no_more_replies
    }

    tab = writer.open_tab("/complaints/3")
    tab.click("Write a reply")
    tab.type("Your reply", "Still cold.")
    tab.click("Post the reply")
    expect tab.is_visible(no_more_replies) and tab.value("Your reply") == "Still cold."
    expect [1, 2, 3].map(number => signatures(w.steward, number).size) == [61, 41, 1]
    post_complaints(writer, 1)
    post_replies(housemate, 3, 1)
  })
}

test "a steward's updates aren't limited or counted, but what they write as a neighbor is" {
  set_time_limit(2m)
  play(() => {
    w = walkup()
    move(w.steward, "admin", "302")
    expect_complaints_left(w.steward, 10)
    update = Server.stewarding.update(1, Seen.of(Status.open), :open, "News.")
    for _ in 0..101 { w.steward.send(update) }
    expect w.steward.send(Server.threads.read(1, page: 2)).posts.last()?.position == 101
    post_replies(w.steward, 2, 100)
    expect reply(w.steward, 2, no_facts) fails e and e.message == no_more_replies
    w.steward.send(update)
  })
}

test "a refused post doesn't count, and one that's sent again counts once" {
  play(() => {
    b = block()
    out_of_date = complaint(b.ann, no_facts)
    agree_on(b.steward, 4)
    expect b.ann.send(out_of_date) fails e and e.code == "changed_elsewhere"
    for number in 1..=10 {
      (call, same_call) =
        (complaint(b.ann, no_facts), b.ann.with_header("idempotency-key", "k{number}"))
      expect same_call.send(call) == number and same_call.send(call) == number
    }

    // They aren't asked to check their byline and post again, only to be refused once more.
    expect b.ann.send(out_of_date) fails e and e.message == no_more_complaints
  })
}

test "a count lasts until the tower's midnight, even for someone who leaves and comes back" {
  play(() => {
    b = block()
    kill()
    start(["TZ=HST10"])  // It's just after 23:00 there.
    post_complaints(b.ann, 10)
    move_out(b.steward, "ann")
    move(b.steward, "ann", "201")
    wait(55m)
    expect_complaints_left(b.ann, 0)
    wait(5m)
    expect_complaints_left(b.ann, 10)
  })
}

test "a day that comes round again, as when the time zone is corrected, keeps its count" {
  play(() => {
    b = block()
    for (zone, left) in [("HST10", 10), ("UTC0", 10), ("HST10", 0)] {
      kill()
      start(["TZ={zone}"])
      expect_complaints_left(b.ann, left)
    }
  })
}

test "of several complaints sent at once, only one takes the last place" {
  play(() => {
    b = block()
    post_complaints(b.ann, 9)
    call = complaint(b.ann, no_facts)
    simulate(only: [], () => {
      expect tasks.map_index(3, _ => b.ann.post_call(call).status()).count(it => it == 200) == 1
      expect b.bo.send(Server.board.list(board.Filter {})).unresolved_count == 10
    })
  })
}

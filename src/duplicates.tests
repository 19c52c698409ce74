import tasks
import server/scenarios { kill, start }
import ./board { Filter, Shelf }
import ./everyday {
  answer, complain, give_role, give_support, let_in, move, move_out, no_facts, seen_terms,
  support_total, take_back_support,
}
import ./letter_writing
import ./main { play }
import ./removal
import ./sample { Walkup, cold_street, quiet_street }
import ./sample_letters { draft, march, recording, send_letter, totals }
import ./stewarding
import ./support
import ./threads { Discussion }
import ./writing

with scenarios

fn thread(w: Walkup, number: Int) -> Discussion { w.at("102").send(Server.threads.read(number)) }

fn all_threads(w: Walkup) -> List<Discussion> { [1, 2, 3, 4].map(number => thread(w, number)) }

fn total(w: Walkup, number: Int) -> Int { support_total(w.at("102"), number) }

fn markings(w: Walkup, number: Int) -> List<Marking> {
  thread(w, number).posts.filter_map(it => it.marking)
}

// The numbers on a shelf, with the most supported first.
fn shelved(w: Walkup, shelf: Shelf) -> List<Int> {
  listing = w.at("102").send(Server.board.list(Filter { shelf, order: :support }))
  listing.complaints.map(it => it.number)
}

test "marking closes the duplicate, adds an update to each thread, and lasts" {
  play(() => {
    w = cold_street()
    earlier = all_threads(w)
    expect w.steward.send(Server.duplicates.preview(2, 1)) == "No heat since Tuesday"
    expect all_threads(w) == earlier
    w.mark(2, same_as: 1)
    marked = all_threads(w)
    expect marked.map(it => it.same_as) == [none, some(1), none, none]
    expect (marked[0].title, marked[0].topic, marked[0].status)
      == (earlier[0].title, earlier[0].topic, complaints.Status.open)
    expect marked[0].posts[..1] == earlier[0].posts and marked[0].posts.size == 2
    expect marked[1].posts[..2] == earlier[1].posts and marked[1].posts.size == 3
    expect markings(w, 1) == [:repeated_by(2)] and markings(w, 2) == [:same_as(1)]
    kill()
    start([])
    expect all_threads(w) == marked and shelved(w, :closed) == [2]
    expect total(w, 1) == 4 and shelved(w, :unresolved) == [1, 4, 3]
  })
}

test "a duplicate takes no support, update, reply or letter, but its posts can be removed" {
  play(() => {
    w = cold_street()
    (reply, letter) = (answer(w.at("103"), 2, no_facts), recording(w.steward, draft([2, 3])))
    w.mark(2, same_as: 1)
    marked = all_threads(w)
    closed = "That complaint is the same as No. 1, so nothing can be added to it."
    update = Server.stewarding.update(2, calls.Seen.of(complaints.Status.open), :raised, "News.")
    expect give_support(w.at("103"), 2) fails e and e.message == closed
    expect w.steward.send(update) fails e and e.message == closed
    expect w.at("103").send(reply) fails e and e.message == closed

    left_out = "No. 2 is the same as No. 1, so leave it out of the letter."
    expect w.steward.send(Server.letter_writing.start()).choices.map(it => it.number) == [4, 3, 1]
    expect w.preview([2]) fails e and e.message == left_out
    expect w.steward.send(letter) fails e and e.message == left_out
    expect all_threads(w) == marked

    w.at("203").send(Server.removal.withdraw(2, 1))
    w.steward.send(Server.removal.take_down(2, 0, "Rude."))
    expect thread(w, 2).posts[..2].map(it => it.words) == [:taken_down("Rude."), :withdrawn]
    give_support(w.at("103"), 1)
    expect total(w, 1) == 5
  })
}

// The preview is refused just as marking is, and neither changes anything.
fn expect_refusal(w: Walkup, number: Int, main: Int, reason: Str) {
  earlier = all_threads(w)
  expect w.steward.send(Server.duplicates.preview(number, main)) fails e
    and e.message.starts_with(reason)
  expect w.mark(number, same_as: main) fails e and e.message.starts_with(reason)
  expect all_threads(w) == earlier
}

test "only a steward marks a duplicate, and only of two different unresolved complaints" {
  play(() => {
    w = cold_street()
    w.mark(2, same_as: 1)
    expect_refusal(w, 1, 1, "A complaint can't be the same as itself.")
    expect_refusal(
      w,
      1,
      2,
      "No. 2 is the same as No. 1, and both complaints have to be unresolved.",
    )
    expect_refusal(w, 1, 9, "There's no complaint with that number.")
    expect_refusal(w, 9, 1, "There's no complaint with that number.")
    expect_refusal(w, 2, 3, "No. 2 is the same as No. 1")
    expect_refusal(w, 2, 1, "No. 2 is the same as No. 1")
    expect w.at("102").send(Server.duplicates.mark(3, 1)) fails e and e.kind is :forbidden
    w.set_status(3, :fixed)
    expect_refusal(w, 3, 1, "No. 3 has been marked fixed")
    expect_refusal(w, 1, 3, "No. 3 has been marked fixed")
    w.at("103").send(Server.removal.withdraw(4, 0))
    expect_refusal(w, 4, 1, "No. 4 has been removed")
    expect_refusal(w, 1, 4, "No. 4 has been removed")
    expect total(w, 1) == 4 and w.updates(1).size == 1
  })
}

test "a complaint with a deadline can only be the main one, and keeps that and its letter" {
  play(() => {
    w = cold_street()
    _ = send_letter(w.steward, [1])
    recorded = w.letter(1)
    expect_refusal(w, 1, 2, "No. 1 has a deadline, so it can't be marked as a duplicate.")
    w.mark(2, same_as: 1)
    expect w.status(1) is :raised and w.deadline(1) == march(15) and w.letter(1) == recorded
    expect total(w, 1) == 4 and totals(recorded) == [none]
  })
}

test "a letter from before a complaint was a duplicate can be cancelled, and adds nothing to it" {
  play(() => {
    w = cold_street()
    _ = send_letter(w.steward, [2, 3])
    for status in [complaints.Status.fixed, :open] { w.set_status(2, status) }
    w.mark(2, same_as: 1)
    marked = thread(w, 2)
    w.steward.send(Server.letter_writing.cancel(1, "Never posted"))
    expect w.letter(1).body is :cancelled(_) and w.updates(3).size == 2 and thread(w, 2) == marked
  })
}

test "of complaints that are marked at once as the same as each other, one stays unresolved" {
  play(() => {
    w = cold_street()
    calls = [(1, 2), (2, 1), (2, 1)].map(((number, main)) => Server.duplicates.mark(number, main))
    simulate(only: [], () => {
      expect tasks.map_index(3, i => w.steward.post_call(calls[i]).status()).sorted()
        == [200, 400, 400]
      expect shelved(w, :closed).size == 1 and w.updates(1).size == 1 and w.updates(2).size == 1
    })
  })
}

test "the main total outlasts a duplicate's removal, and a duplicate stays closed" {
  play(() => {
    w = cold_street()
    w.mark(2, same_as: 1)
    w.at("201").send(Server.removal.withdraw(2, 0))
    expect thread(w, 2).title is none and total(w, 1) == 4 and shelved(w, :closed) == [2]
    w.set_status(1, :fixed)
    expect shelved(w, :closed) == [1, 2]
    seen = seen_terms(w.at("102"), 1)
    w.at("102").send(Server.writing.reply(1, seen, no_facts, "Cold again.", reopens: true))
    expect total(w, 1) == 4 and shelved(w, :closed) == [2]
    w.at("101").send(Server.removal.withdraw(1, 0))
    expect shelved(w, :closed) == [1, 2]
  })
}

test "support moves on when the main complaint becomes a duplicate" {
  play(() => {
    w = cold_street()
    w.mark(3, same_as: 2)
    expect total(w, 2) == 3
    w.mark(2, same_as: 1)
    expect total(w, 1) == 5 and thread(w, 3).same_as == 2
  })
}

test "a letter that was previewed before a marking is refused, and the next has the new total" {
  play(() => {
    w = cold_street()
    call = recording(w.steward, draft([1]))
    expect totals(w.preview([1])) == [none]
    w.mark(2, same_as: 1)
    expect w.steward.send(call) fails e
      and e.message.starts_with("What the letter says of support for No. 1 has changed")
    expect totals(w.preview([1])) == [some(4)]
  })
}

test "support can be taken back in any of the threads, even if it was given in several" {
  number = each(1, 2, 3)
  play(() => {
    w = cold_street()
    supporter = w.at("301")
    give_support(supporter, 1)
    w.mark(3, same_as: 2)
    w.mark(2, same_as: 1)
    w.at("101").send(Server.removal.withdraw(1, 0))
    expect total(w, 1) == 5 and supporter.send(Server.support.is_mine(number))
    take_back_support(supporter, number)
    expect total(w, 1) == 4 and [1, 2, 3].all(it => not supporter.send(Server.support.is_mine(it)))
  })
}

test "a household that supported both counts once, and a later press adds nothing" {
  play(() => {
    w = cold_street()
    (gus, hal) = (let_in(w.steward, "gus", "101"), let_in(w.steward, "hal", "202"))
    give_support(gus, 2)
    w.mark(2, same_as: 1)
    for supporter in [w.at("201"), hal] { give_support(supporter, 1) }
    expect total(w, 1) == 4
    take_back_support(w.at("101"), 1)
    expect total(w, 1) == 4
    take_back_support(gus, 1)
    expect total(w, 1) == 3
  })
}

test "a household that moved between supporting the duplicate and the main one counts once" {
  (number, main) = each((2, 1), (1, 2))
  is_same_person = each(true, false)
  play(() => {
    w = cold_street()
    gus = let_in(w.steward, "gus", "101")
    for name in ["101", "gus"] { move(w.steward, name, "302") }
    give_support(if is_same_person { w.at("101") } else { gus }, 2)
    w.mark(number, same_as: main)
    expect total(w, main) == 4
  })
}

test "housemates who supported one each from different apartments count as two once they part" {
  (anns_last_home, expected) = each(("303", 2), ("302", 1))
  play(() => {
    w = quiet_street()
    (ann, gus) = (w.at("101"), let_in(w.steward, "gus", "101"))
    give_support(ann, 1)
    for name in ["101", "gus"] { move(w.steward, name, "302") }
    give_support(gus, 2)
    move(w.steward, "101", anns_last_home)
    w.mark(2, same_as: 1)
    expect total(w, 1) == expected
  })
}

test "housemates who count as one on the duplicate stay one even once they part" {
  play(() => {
    w = quiet_street()
    (ann, gus) = (w.at("202"), w.at("102"))
    give_support(ann, 1)
    give_support(gus, 2)
    move(w.steward, "202", "102")
    give_support(ann, 2)
    move(w.steward, "202", "303")
    w.mark(2, same_as: 1)
    expect total(w, 1) == 1
  })
}

// Ann in 101 supports No. 5, and Gus in 102 supports No. 6. She moves in, and supports that too.
fn move_ann_in(w: Walkup, gus_supports_both: Bool = false) {
  w.complain("201", :heating, "Still cold", ["101"])
  w.complain("201", :heating, "Colder", ["102"])
  if gus_supports_both { give_support(w.at("102"), 5) }
  move(w.steward, "101", "102")
  give_support(w.at("101"), 6)
}

test "housemates who count as one on the duplicate add nothing if either supports the main one" {
  (number, main) = each((6, 5), (5, 6))
  play(() => {
    w = cold_street()
    move_ann_in(w)
    expect total(w, 5) == 1 and total(w, 6) == 1
    w.mark(number, same_as: main)
    expect total(w, main) == 1
    take_back_support(w.at("101"), main)
    expect total(w, main) == 1
    take_back_support(w.at("102"), main)
    expect total(w, main) == 0
  })
}

test "housemates who count as one on the duplicate, and two on the main one, don't lower its total" {
  play(() => {
    w = cold_street()
    move_ann_in(w, gus_supports_both: true)
    expect total(w, 5) == 2
    w.mark(6, same_as: 5)
    expect total(w, 5) == 2
  })
}

// Otherwise a steward could learn who supports what, by moving people just before marking.
test "moving people once they've pressed doesn't change what a duplicate adds" {
  play(() => {
    w = cold_street()
    move(w.steward, "201", "101")
    move_out(w.steward, "202")
    w.mark(2, same_as: 1)
    expect total(w, 1) == 4
  })
}

// A total that only rose in one of the two would tell them whether 102 supports No. 5.
test "a steward can't find a supporter by pressing on a new complaint that another steward marks" {
  supporter = each("102", "203")
  play(() => {
    w = cold_street()
    w.complain("101", :heating, "Still cold", ["101", supporter])
    give_role(w.steward, "301", :steward)
    move(w.steward, "admin", "102")
    number = complain(w.steward, no_facts)
    pressed = w.steward.post_call(Server.support.set(number, true))
    w.at("301").send(Server.duplicates.mark(number, 5))
    expect total(w, 5) == 2 and pressed.status() == 403
  })
}

test "a steward's earlier support never stops a marking, and still counts until they take it back" {
  (number, main) = each((6, 5), (5, 6))
  play(() => {
    w = cold_street()
    w.complain("101", :heating, "Still cold", ["101"])
    w.complain("201", :heating, "Colder", ["102", "201"])
    give_role(w.steward, "102", :steward)
    _ = let_in(w.steward, "gus", "102")
    expect total(w, 5) == 1 and total(w, 6) == 2

    steward = w.at("102")
    _ = steward.send(Server.duplicates.preview(number, main))
    steward.send(Server.duplicates.mark(number, main))
    expect total(w, main) == 3
    take_back_support(steward, main)
    expect give_support(steward, main) fails e and e.kind is :forbidden
    expect total(w, main) == 2

    give_role(w.steward, "102", :tenant)
    give_support(steward, main)
    expect total(w, main) == 3
  })
}

test "support that's given or taken back just as a duplicate is marked is counted as it was answered" {
  play(() => {
    w = cold_street()
    calls = [
      (copy w.steward, Server.duplicates.mark(2, 1)),
      (w.at("103"), Server.support.set(2, true)),
      (w.at("201"), Server.support.set(2, false)),
    ]
    simulate(only: [], () => {
      [marked, given, taken_back] =
        tasks.map_index(3, i => calls[i].0.post_call(calls[i].1).status()) else never
      expect marked == 200 and taken_back == 200
      expect total(w, 1) == if given == 200 { 4 } else { 3 }
    })
  })
}

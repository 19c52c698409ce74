// Each of these plays a scene twice, changing only who did something. The outsiders then make every
// call that the server has, and the test fails if any reply differs between the two.
import calls { ExportCall }
import server/scenarios { Reply, TestClient, anonymous, checkpoint, wait }
import server/two_worlds
import ./access { signing_in }
import ./duplicates
import ./everyday {
  agree_on, answer, complain, complaint, floor_only, give_support, id_of, let_in, no_facts, reply,
  signatures,
}
import ./letter_writing
import ./main { play }
import ./sample { block }
import ./sample_letters { send_letter }

with scenarios

test "nobody can tell who wrote a complaint, not even the steward or a housemate" {
  set_time_limit(5m)
  two_worlds.run(play, except: signing_in, worlds => {
    b = block()
    housemate = let_in(b.steward, "gus", "201")
    (by_ann, by_cy) = (complaint(b.ann, floor_only), complaint(b.cy, floor_only))
    _ = worlds.secretly_either(
      owner: b.ann,
      outsiders: [copy b.steward, copy housemate, copy b.bo, anonymous()],
      () => b.ann.post_call(by_ann),
      () => b.cy.post_call(by_cy),
    )
    for outsider in [copy housemate, copy b.bo] { reply(outsider, 1, floor_only) }
    _ = send_letter(b.steward, [1])
    _ = b.steward.post_call(Server.letter_writing.cancel(1, "Never posted."))
    _ = b.steward.post_call(Server.removal.take_down(1, 0, "Rude."))
  })
}

test "nobody can tell whether aliases in two threads are the same person's" {
  set_time_limit(5m)
  two_worlds.run(play, except: signing_in, worlds => {
    b = block()
    _ = (complain(b.ann, floor_only), complain(b.di, no_facts))
    (by_ann, by_bo) = (answer(b.ann, 2, floor_only), answer(b.bo, 2, floor_only))
    _ = worlds.secretly_either(
      owner: b.ann,
      outsiders: [copy b.steward, copy b.di],
      () => b.ann.post_call(by_ann),
      () => b.bo.post_call(by_bo),
    )
    _ = b.steward.post_call(Server.people.set_blocked(id_of(b.steward, "bo"), true))
  })
}

// If the order showed, three new aliases in a row would look like one person's sitting.
test "nobody can tell in what order a day's replies were written in different threads" {
  set_time_limit(5m)
  two_worlds.run(play, except: signing_in, worlds => {
    b = block()
    for _ in 1..=3 { _ = complain(b.di, no_facts) }
    in_one_sitting = [1, 2, 3].map(number => (copy b.ann, answer(b.ann, number, floor_only)))
    scattered = [(copy b.bo, 3), (copy b.ann, 1), (copy b.cy, 2)].map(((writer, number)) => {
      (copy writer, answer(writer, number, floor_only))
    })

    _ = worlds.secretly_either(
      owner: b.ann,
      outsiders: [copy b.steward, copy b.di],
      () => send_in_order(in_one_sitting),
      () => send_in_order(scattered),
    )
    expect [1, 2, 3].all(number => signatures(b.di, number).size == 2)
  })
}

// Returns the last reply.
fn send_in_order(calls: [(TestClient, ExportCall<()>)]) -> Reply {
  calls.map(((writer, call)) => writer.post_call(call)).last() else panic("there's no call")
}

test "nobody outside a household can tell that it's the one supporting a complaint" {
  set_time_limit(5m)
  two_worlds.run(play, except: signing_in, worlds => {
    b = block()
    _ = complain(b.ann, no_facts)
    _ = worlds.secretly_either(
      owner: b.di,
      outsiders: [copy b.steward, copy b.ann],
      () => b.di.post_call(Server.support.set(1, true)),
      () => b.flo.post_call(Server.support.set(1, true)),
    )
    reply(b.ann, 1, no_facts)
    _ = send_letter(b.steward, [1])
  })
}

test "nobody outside a household can tell that its support has moved from a duplicate" {
  set_time_limit(5m)
  two_worlds.run(play, except: signing_in, worlds => {
    b = block()
    for _ in 1..=2 { _ = complain(b.ann, no_facts) }
    give_support(b.ann, 1)
    _ = worlds.secretly_either(
      owner: b.di,
      outsiders: [copy b.steward, copy b.ann],
      () => b.di.post_call(Server.support.set(2, true)),
      () => b.flo.post_call(Server.support.set(2, true)),
    )
    _ = b.steward.send(Server.duplicates.preview(2, 1))
    b.steward.send(Server.duplicates.mark(2, 1))
  })
}

test "nobody can tell that someone has reached a limit, not even the steward or a housemate" {
  set_time_limit(5m)
  two_worlds.run(play, except: signing_in, worlds => {
    b = block()
    housemate = let_in(b.steward, "gus", "201")
    (by_ann, by_cy) = (complaint(b.ann, floor_only), complaint(b.cy, floor_only))
    for _ in 1..=9 { _ = b.ann.send(by_ann) }
    _ = worlds.secretly_either(
      owner: b.ann,
      outsiders: [copy b.steward, copy housemate],
      () => {
        tenth = b.ann.post_call(by_ann)
        expect b.ann.post_call(by_ann).contains("the limit of 10 complaints")
        tenth
      },
      () => b.cy.post_call(by_cy),
    )
    _ = complain(housemate, floor_only)
    reply(housemate, 1, floor_only)
  })
}

test "the server's log doesn't name a writer, even one whose first try was refused" {
  play(() => {
    b = block()
    (ann_id, out_of_date) = (id_of(b.steward, "ann"), complaint(b.ann, floor_only))
    agree_on(b.steward, 4)
    since = checkpoint()
    expect b.ann.send(out_of_date) fails _
    number = complain(b.ann, floor_only)
    give_support(b.ann, number)
    b.ann.send(Server.removal.withdraw(number, 0))
    wait(5m)
    expect not since.log_lines().any(line => line.contains(ann_id[..8]) or line.contains("ann@"))
  })
}

test "the server's log doesn't say that anyone has reached a limit" {
  play(() => {
    b = block()
    (ann_id, call) = (id_of(b.steward, "ann"), complaint(b.ann, floor_only))
    since = checkpoint()
    for _ in 1..=10 { _ = b.ann.send(call) }
    expect b.ann.send(call) fails e and e.message.contains("limit")
    wait(5m)
    for clue in [ann_id[..8], "ann@", "limit"] { expect not since.was_logged(clue) }
  })
}

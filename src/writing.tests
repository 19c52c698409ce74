import calls { Edit }
import tasks
import server/scenarios { anonymous, kill, start }
import ../share/places { Place }
import ./account { joined, signed_in }
import ./everyday
import ./everyday {
  agree_on, answer, band_only, complaint, everything, floor_only, let_in, move, move_out, no_facts,
  signatures, stairwell_only,
}
import ./main { play }
import ./register
import ./sample { Block, block }
import ./threads

with scenarios

test "each writer gets the most specific byline that fits enough households" {
  play(() => {
    b = block()
    number = everyday.complain(b.ann, everything)
    everyday.reply(b.di, number, everything)
    everyday.reply(b.ed, number, everything)
    everyday.reply(b.flo, number, floor_only)
    everyday.reply(b.bo, number, band_only)
    expect signatures(b.steward, number) == [
      "Quiet Amber Wren on floor 2: 3",
      "Brisk Slate Heron on floors 1–2, stairwell A: 3",
      "Merry Indigo Swift in stairwell B: 3",
      "Bright Ivory Tern in the building: 6",
      "Mellow Lilac Raven on floors 1–2: 4",
    ]
  })
}

test "an alias lasts through one thread, and its bylines are counted together" {
  play(() => {
    b = block()
    first = everyday.complain(b.cy, floor_only)
    everyday.reply(b.cy, first, stairwell_only)
    expect signatures(b.di, first)
      == ["Quiet Amber Wren on floor 2: 3", "Quiet Amber Wren in the building: 3"]

    second = everyday.complain(b.cy, stairwell_only)
    everyday.reply(b.cy, second, floor_only)
    expect signatures(b.di, second)
      == ["Gentle Olive Finch in stairwell B: 3", "Gentle Olive Finch in the building: 3"]
  })
}

test "three people in one household count as one, and each has their own alias" {
  play(() => {
    b = block()
    (gus, _) = (let_in(b.steward, "gus", "101"), let_in(b.steward, "hal", "101"))
    number = everyday.complain(b.di, floor_only)
    everyday.reply(gus, number, floor_only)
    expect signatures(b.di, number)
      == ["Quiet Amber Wren on floors 1–2: 4", "Brisk Slate Heron on floors 1–2: 4"]
  })
}

test "nobody can write until enough households have joined" {
  play(() => {
    b = block()
    call = complaint(b.ann, no_facts)
    agree_on(b.steward, 7)
    expect b.ann.send(call) fails e
      and e.message.starts_with("Only 6 households have joined, and a byline has to fit 7.")
    agree_on(b.steward, 6)
    expect everyday.complain(b.ann, no_facts) == 1
  })
}

test "a household that joins later gives no cover to an older alias" {
  play(() => {
    b = block()
    number = everyday.complain(b.ann, floor_only)
    _ = let_in(b.steward, "gus", "204")
    b.steward.send(Server.register.add("205", 2, "A"))
    _ = let_in(b.steward, "hal", "205")
    everyday.reply(b.ann, number, everything)
    everyday.reply(b.bo, number, everything)
    expect signatures(b.di, number)[1..]
      == ["Quiet Amber Wren on floor 2: 3", "Merry Indigo Swift on floor 2, stairwell A: 3"]
  })
}

test "a household that's corrected onto an older alias's floor gives it no cover" {
  play(() => {
    b = block()
    number = everyday.complain(b.ann, floor_only)
    moving = Edit.of(Place { floor: 1, stairwell: "A" }, Place { floor: 2, stairwell: "A" })
    _ = b.steward.send(Server.register.correct("101", moving))
    everyday.reply(b.ann, number, everything)
    expect signatures(b.di, number)[1] == "Quiet Amber Wren on floor 2: 3"
  })
}

test "a writer who moves gets a new alias, even if the old one's bylines are still true" {
  play(() => {
    b = block()
    number = everyday.complain(b.ann, no_facts)
    move(b.steward, "ann", "204")
    everyday.reply(b.ann, number, no_facts)
    expect signatures(b.di, number)[1] == "Brisk Slate Heron in the building: 6"
  })
}

test "saving the register as it already is costs nobody their alias" {
  play(() => {
    b = block()
    number = everyday.complain(b.ann, floor_only)
    move(b.steward, "ann", "201")
    place = Place { floor: 2, stairwell: "A" }
    _ = b.steward.send(Server.register.correct("201", Edit.of(place, place)))
    everyday.reply(b.ann, number, floor_only)
    expect signatures(b.di, number)[1] == "Quiet Amber Wren on floor 2: 3"
  })
}

type Upset =
  | neighbor_leaves
  | neighbor_is_replaced
  | number_is_raised
  | writer_moves
  | floor_is_corrected

fn upset(b: Block, what: Upset) {
  match what {
    :neighbor_leaves => move_out(b.steward, "bo")
    :neighbor_is_replaced => {
      _ = let_in(b.steward, "gus", "202")
      upset(b, :neighbor_leaves)
    }
    :number_is_raised => agree_on(b.steward, 4)
    :writer_moves => move(b.steward, "ann", "303")
    :floor_is_corrected => {
      moving = Edit.of(Place { floor: 2, stairwell: "A" }, Place { floor: 4, stairwell: "A" })
      _ = b.steward.send(Server.register.correct("201", moving))
    }
  }
}

test "an alias that's no longer safe or true is retired, once its writer has been told" {
  (what, expected) = each(
    (Upset.neighbor_leaves, "on floors 1–2: 3"),
    (Upset.neighbor_is_replaced, "on floor 2: 3"),
    (Upset.number_is_raised, "on floors 1–2: 4"),
    (Upset.writer_moves, "in the building: 5"),
    (Upset.floor_is_corrected, "on floors 3–4: 3"),
  )
  play(() => {
    b = block()
    number = everyday.complain(b.ann, floor_only)
    from_old_screen = answer(b.ann, number, floor_only)
    upset(b, what)
    expect b.ann.send(from_old_screen) fails e and e.code == "changed_elsewhere"
    everyday.reply(b.ann, number, floor_only)
    expect signatures(b.di, number)
      == ["Quiet Amber Wren on floor 2: 3", "Brisk Slate Heron {expected}"]
  })
}

test "a post isn't given a narrower byline than its writer saw" {
  play(() => {
    b = block()
    agree_on(b.steward, 4)
    from_old_screen = complaint(b.ann, floor_only)
    _ = let_in(b.steward, "gus", "204")
    expect b.ann.send(from_old_screen) fails e and e.message.contains("it wasn't posted")
  })
}

test "two replies sent at once can't each give away half of a home" {
  play(() => {
    b = block()
    number = everyday.complain(b.cy, no_facts)
    replies = [answer(b.cy, number, floor_only), answer(b.cy, number, stairwell_only)]
    simulate(only: [], () => {
      _ = tasks.map_index(2, i => b.cy.post_call(replies[i]))
      later = copy signatures(b.di, number)[1..]
      expect later == ["Quiet Amber Wren on floor 2: 3"]
        or later == ["Quiet Amber Wren in stairwell B: 3"]
    })
  })
}

test "neighbors who write at once each get their own number and alias" {
  play(() => {
    b = block()
    writers = [copy b.ann, copy b.bo, copy b.cy]
    calls = writers.map(writer => complaint(writer, no_facts))
    simulate(only: [], () => {
      expect tasks.map_index(3, i => writers[i].send(calls[i])).sorted() == [1, 2, 3]
      expect Set.of([1, 2, 3].flat_map(number => signatures(b.di, number))).size == 3
    })
  })
}

test "a complaint is posted once through a crash, and its alias outlasts a restart" {
  play(() => {
    b = block()
    (call, same_call) = (complaint(b.cy, floor_only), b.cy.with_header("idempotency-key", "k1"))
    _ = simulate(() => same_call.post_call(call))
    expect same_call.send(call) == 1
    kill()
    start([])
    everyday.reply(b.cy, 1, stairwell_only)
    expect signatures(b.di, 1)
      == ["Quiet Amber Wren on floor 2: 3", "Quiet Amber Wren in the building: 3"]
    expect b.di.send(Server.threads.read(2)) fails e and e.kind is :not_found
  })
}

test "only a neighbor writes, and only a neighbor or a steward reads" {
  play(() => {
    b = block()
    number = everyday.complain(b.ann, no_facts)
    (complaining, replying) = (complaint(b.flo, no_facts), answer(b.flo, number, no_facts))
    move_out(b.steward, "flo")
    for outsider in [joined("mal"), copy b.flo, copy b.steward] {
      expect outsider.send(complaining) fails e and e.code == "not_let_in"
      expect outsider.send(replying) fails e and e.code == "not_let_in"
    }

    expect b.flo.send(Server.threads.read(number)) fails e and e.code == "not_let_in"
    expect anonymous().send(Server.threads.read(number)) fails e and e.kind is :signed_out
    expect everyday.reply(b.ann, 99, no_facts) fails e and e.kind is :not_found
  })
}

import tasks
import test_tabs { css }
import server/scenarios { TestClient }
import ./account { joined, signed_in }
import ./everyday { answer, block_account, give_role, give_support, id_of, no_facts, support_total }
import ./main { play }
import ./people
import ./sample { quiet_street }
import ./desk

test "a steward appoints another, removes them, and blocks them" with scenarios, test_tabs {
  play(() => {
    (ann, office) = (joined("ann"), signed_in("admin").open_tab("/people"))
    office.click("Change ann@example.com")
    office.click("Make a steward")
    office.click("Appoint")
    expect ann.send(Server.people.list()).size == 2
    expect office.count(css(".badge", text: "Steward")) == 2

    office.click("Change ann@example.com")
    office.click("Remove as steward")
    expect ann.send(Server.people.list()) fails e and e.kind is :forbidden

    office.click("Change ann@example.com")
    office.click("Block this account")
    office.click("Block")
    expect ann.send(Server.people.list()) fails e and e.kind is :signed_out

    office.click("Change ann@example.com")
    office.click("Unblock")
    expect signed_in("ann").send(Server.account.profile()).name == "ann"
  })
}

test "a steward who is blocked and unblocked is still one, with no household" with scenarios {
  play(() => {
    w = quiet_street()
    give_support(w.at("201"), 1)
    give_role(w.steward, "201", :steward)
    block_account(w.steward, "201")
    expect w.at("201").send(Server.account.me()) fails e and e.kind is :signed_out

    w.steward.send(Server.people.set_blocked(id_of(w.steward, "201"), false))
    unblocked = signed_in("201")
    me = unblocked.send(Server.account.me())
    expect me.is_steward and not me.is_neighbor and support_total(unblocked, 1) == 1
    expect unblocked.send(Server.desk.open(1)) is :closed(_)
    expect unblocked.send(answer(w.at("202"), 1, no_facts)) fails e and e.code == "not_let_in"
  })
}

test "a tenant can't give a role or block anyone" with scenarios {
  play(() => {
    (ann, steward) = (joined("ann"), signed_in("admin"))
    expect ann.send(Server.people.set_role(id_of(steward, "ann"), :steward)) fails e
      and e.kind is :forbidden
    expect ann.send(Server.people.set_blocked(id_of(steward, "admin"), true)) fails e
      and e.kind is :forbidden
  })
}

test "a steward can block another, even the first, but not themselves" with scenarios {
  play(() => {
    (ann, first) = (joined("ann"), signed_in("admin"))
    ann_id = id_of(first, "ann")
    first.send(Server.people.set_role(ann_id, :steward))
    block_account(ann, "admin")
    expect first.send(Server.people.list()) fails e and e.kind is :signed_out
    expect ann.send(Server.people.set_blocked(ann_id, true)) fails e and e.kind is :forbidden
    expect ann.send(Server.people.set_role(ann_id, :tenant)) fails e and e.kind is :forbidden
  })
}

test "two stewards who block or demote each other at once leave one standing" with scenarios {
  is_block = each(true, false)
  play(() => {
    stewards = [signed_in("admin"), joined("ann")]
    others = ["ann", "admin"].map(name => id_of(stewards[0], name))
    stewards[0].send(Server.people.set_role(others[0], :steward))
    calls = others.map(id => if is_block {
      Server.people.set_blocked(id, true)
    } else {
      Server.people.set_role(id, :tenant)
    })

    simulate(only: [], () => {
      _ = tasks.map_index(2, i => stewards[i].post_call(calls[i]))
      expect stewards.count(it => it.post_call(Server.people.list()).status() == 200) == 1
    })
  })
}

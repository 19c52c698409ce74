import server/scenarios { anonymous }
import ./account { joined }
import ./elm_street { draft, elm_street, recording, send_letter }
import ./main { play }
import ./residents { seen_lodging }

with scenarios

test "letters are listed newest first, ten to a page" {
  play(() => {
    w = elm_street()
    expect w.at("102").send(Server.letters.list())
      == Archive { letters: [], page: 1, page_count: 1 }
    for _ in 1..=12 { _ = send_letter(w.steward, [1]) }
    pages =
      [1, 2].map(page => w.at("102").send(Server.letters.list(page)).letters.map(it => it.number))
    expect pages == [[12, 11, 10, 9, 8, 7, 6, 5, 4, 3], [2, 1]]
  })
}

test "a neighbor reads letters but can't record one, and an outsider can do neither" {
  play(() => {
    w = elm_street()
    _ = send_letter(w.steward, [2], days: 90)
    expect "{w.letter(1).body.contents()?.deadline else never}" == "2027-05-30"
    expect w.at("102").send(Server.letters.read(2)) fails e and e.kind is :not_found
    expect w.at("102").send(recording(w.steward, draft([1]))) fails e and e.kind is :forbidden

    w.steward.send(Server.residents.remove(seen_lodging(w.steward, "103")))
    for outsider in [joined("newcomer"), w.at("103")] {
      expect outsider.send(Server.letters.read(1)) fails e and e.code == "not_let_in"
      expect outsider.send(Server.letters.list()) fails e and e.code == "not_let_in"
    }

    expect anonymous().send(Server.letters.read(1)) fails e and e.kind is :signed_out
  })
}

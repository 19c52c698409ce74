#!/usr/bin/env python3
"""Runs the built server with a full register, the highest agreed number and a busy board."""
import http.client
import json
import os
import re
import subprocess
import time
import uuid

PORT = int(os.environ["PORT"])
NEIGHBORS = int(os.environ.get("NEIGHBORS", "100"))
FLOOD = int(os.environ.get("FLOOD", "500"))
COMPLAINTS = 300
LETTERS = int(os.environ.get("LETTERS", "200"))
DAILY_REPLIES = 100
EVERYTHING = {"floor": "floor", "shows_stairwell": True}
slowest = {}


class Client:
    cookie = ""

    def call(self, route, expected_status=200, /, **arguments):
        headers = {
            "content-type": "application/json",
            "origin": f"http://127.0.0.1:{PORT}",
            "idempotency-key": uuid.uuid4().hex,
            "cookie": self.cookie,
        }
        started = time.monotonic()
        connection = http.client.HTTPConnection("127.0.0.1", PORT, timeout=30)
        connection.request("POST", f"/_calls/{route}", json.dumps(arguments), headers)
        reply = connection.getresponse()
        body = reply.read()
        connection.close()
        slowest[route] = max(slowest.get(route, 0), time.monotonic() - started)
        assert reply.status == expected_status, (route, reply.status, body)
        self.cookie = reply.getheader("set-cookie", self.cookie).split(";")[0]
        return json.loads(body)


def wait_for_log(pattern):
    for _ in range(3000):
        with open("server.log") as log:
            if found := re.search(pattern, log.read()):
                return found
        time.sleep(0.01)
    raise TimeoutError(pattern)


def mailed_code(email):
    """A mail's text is indented under its heading, but other lines of the log may come between."""
    heading = rf'mail: not sent, to "{re.escape(email)}".*\n'
    return wait_for_log(heading + r"(?:.*\n)*?.* mail:   (\S+)\n")[1]


def joined(email):
    client = Client()
    details = {"name": "A tenant", "email": email, "password": "a-password"}
    client.call("account/join", **details)
    client.call("account/join", code=mailed_code(email), **details)
    return client


def fill_the_tower():
    """Fifty floors have twenty homes each, and neighbors join from the bottom up."""
    steward = Client()
    steward.call("account/sign_in", email="steward@example.com", password="a-password")
    steward.call("register/add_floors", lowest=1, highest=50, stairwells="A, B", per_landing=10)
    agreed = steward.call("tower/agreement")
    steward.call("register/agree", change={"was": agreed, "now": {**agreed, "households": 50}})
    homes = steward.call("tower/homes")
    assert len(homes) == 1000
    neighbors = [joined(f"tenant{i}@example.com") for i in range(NEIGHBORS)]
    for person, home in zip(steward.call("people/list")[1:], homes):
        steward.call("residents/place", seen=person["lodging"], household_id=home["id"])
    return steward, neighbors


def use_the_board(neighbors):
    for i in range(COMPLAINTS):
        writer = neighbors[i % len(neighbors)]
        terms = writer.call("desk/open")["open"]["terms"]
        post = {"topic": "heating", "title": f"Radiator {i}", "message": "Cold. " * 666}
        writer.call("writing/complain", seen=terms, facts=EVERYTHING, **post)
    for neighbor in neighbors:
        neighbor.call("support/set", number=1, is_supporting=True)

    listing = neighbors[0].call("board/list", filter={"search": "cold", "order": "support"})
    assert listing["unresolved_count"] == COMPLAINTS
    first = listing["complaints"][0]
    assert (first["number"], first["support_total"]) == (1, NEIGHBORS), first
    writer = neighbors[0].call("threads/read", number=1)["posts"][0]["writer"]
    assert writer["households"] >= 50, writer


def flood_a_thread(flooders, reader):
    """However much some neighbors write, the others mustn't have to fetch it all at once."""

    def reply(flooder, expected_status=200):
        terms = flooder.call("desk/open", thread=2)["open"]["terms"]
        post = {"seen": terms, "facts": EVERYTHING, "message": "🙂" * 4000}
        return flooder.call("writing/reply", expected_status, number=2, **post)

    for i in range(FLOOD):
        reply(flooders[i // DAILY_REPLIES])
    assert "limit of 100 replies" in str(reply(flooders[0], 400))
    thread = reader.call("threads/read", number=2)
    size = len(json.dumps(thread, ensure_ascii=False).encode())
    assert size < 2_000_000, size
    last = reader.call("threads/read", number=2, page=thread["page_count"])
    assert last["posts"][-1]["position"] == FLOOD
    assert reader.call("removal/mine", number=2) == []


def write_to_the_landlord(steward, reader):
    """Each letter is as large as one can be, and is about the same complaints as all before it."""
    asks = [{"complaint": number, "request": "🙂" * 500} for number in range(1, 21)]
    draft = {"from": "🙂" * 300, "to": "🙂" * 300, "days": 90, "asks": asks}
    for number in range(1, LETTERS + 1):
        previewed = steward.call("letter_writing/preview", draft=draft)
        assert steward.call("letter_writing/record", draft=draft, seen=previewed) == number

    assert reader.call("letters/read", number=LETTERS) == previewed
    first = previewed["body"]["sent"]["items"][0]
    assert (first["households"], len(first["earlier"])) == (NEIGHBORS, LETTERS - 1)
    assert len(steward.call("letter_writing/start")["choices"]) == COMPLAINTS
    assert steward.call("letter_writing/subject", number=1)["request"] == "🙂" * 500
    steward.call("letter_writing/cancel", number=1, reason="🙂" * 200)
    assert reader.call("letters/list")["letters"][0] == previewed
    assert reader.call("deadlines/read", number=1)["days_overdue"] == 0
    assert reader.call("board/list", filter={"shelf": "overdue"})["overdue_count"] == 0


def mark_duplicates(steward, neighbors):
    """Everyone's support is carried along a chain of all the complaints that have no deadline."""
    for number in (COMPLAINTS, COMPLAINTS - 1):
        for neighbor in neighbors:
            neighbor.call("support/set", number=number, is_supporting=True)
    for number in range(COMPLAINTS, 20, -1):
        pair = {"number": number, "main": number - 1}
        assert steward.call("duplicates/preview", **pair) == f"Radiator {number - 2}"
        steward.call("duplicates/mark", **pair)

    reader = neighbors[0]
    assert reader.call("board/list", filter={"shelf": "closed"})["closed_count"] == COMPLAINTS - 20
    assert reader.call("support/is_mine", number=COMPLAINTS)
    reader.call("support/set", number=COMPLAINTS, is_supporting=False)
    assert reader.call("threads/read", number=20)["support_total"] == NEIGHBORS - 1


def thin_a_crowd(steward, neighbors):
    """A steward is moved out, and the withdrawal of a post that they gave cover to is stopped."""
    writer, leaver = neighbors[0], neighbors[1]
    crowd = writer.call("threads/read", number=1)["posts"][0]["writer"]["households"]
    steward.call("people/set_role", id=steward.call("people/list")[2]["id"], role="steward")
    leaver.call("support/set", 403, number=3, is_supporting=True)
    for person in steward.call("people/list")[2 : 2 + crowd - 49]:
        steward.call("residents/remove", seen=person["lodging"])

    leaver.call("board/list", 403, filter={})
    writer.call("removal/withdraw", 400, number=1, position=0)
    writer.call("removal/withdraw", number=1, position=0, was_warned=True)
    assert writer.call("threads/read", number=1)["support_total"] == NEIGHBORS


settings = {"SMTP": "log", "ADMIN_EMAIL": "steward@example.com", "ADMIN_PASSWORD": "a-password"}
with open("server.log", "w") as log:
    server = subprocess.Popen(
        [os.environ["PROGRAM"]], env={**os.environ, **settings}, stdout=log, stderr=log
    )
try:
    wait_for_log("ready")
    steward, neighbors = fill_the_tower()
    use_the_board(neighbors)
    flood_a_thread(flooders=neighbors[1:], reader=neighbors[0])
    write_to_the_landlord(steward, reader=neighbors[0])
    mark_duplicates(steward, neighbors)
    thin_a_crowd(steward, neighbors)
finally:
    server.terminate()
    server.wait()

for route, seconds in slowest.items():
    print(f"{route}: {seconds * 1000:.0f} ms at worst")

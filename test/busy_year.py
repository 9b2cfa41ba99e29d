#!/usr/bin/env python3
"""Sends a large district's year of requests to the built server, 16 at a time.

It then works out the chains for itself, and checks that none holds a majority, that each refused
request would have made one, and that the clerk is shown the same. Last, it puts canceled meetings
back, and enters two reports and an election.
"""
import json
import os
import random
import subprocess
import tempfile
import time
import urllib.error
import urllib.request
import uuid
from concurrent.futures import ThreadPoolExecutor
from datetime import datetime, timedelta, timezone

BOARD, PARENTS, TOPICS, REQUESTS = 9, 300, 10, 2000
URL = os.environ["URL"]
browser = urllib.request.build_opener(
    urllib.request.ProxyHandler({}), urllib.request.HTTPCookieProcessor()
)


def call(export, **arguments):
    headers = {"Content-Type": "application/json", "Idempotency-Key": str(uuid.uuid4()), "Origin": URL}
    request = urllib.request.Request(f"{URL}/_calls/{export}", json.dumps(arguments).encode(), headers)
    with browser.open(request, timeout=60) as reply:
        return json.loads(reply.read() or "null")


def wait_for_server():
    for _ in range(300):
        try:
            return browser.open(f"{URL}/healthz", timeout=5).close()
        except OSError:
            time.sleep(0.1)
    raise SystemExit("the server didn't start")


def board_counts(board, meetings):
    """Returns how many board members are in each chain, largest first."""
    chains = []
    for meeting in map(set, meetings):
        linked = [chain for chain in chains if chain & meeting]
        chains = [chain for chain in chains if not chain & meeting] + [meeting.union(*linked)]
    return sorted((len(chain & set(board)) for chain in chains), reverse=True)


def set_up():
    call("account/sign_in", email="clerk@example.com", password="a-long-password")
    for number in range(BOARD + PARENTS):
        call("people/invite", name=f"Person {number}", email=f"p{number}@example.com")
    people = [person["id"] for person in call("board/directory")]
    call("board/set", confirmed=[], change={"was": [], "now": people[:BOARD]})
    topics = [call("topics/add", details={"title": f"Topic {n}", "summary": ""}) for n in range(TOPICS)]
    return people[:BOARD], people[BOARD:], topics


def enter_report(topic, people):
    """Reports yesterday's conversation, enters it, and returns what the clerk was shown."""
    yesterday = (datetime.now(timezone.utc) - timedelta(days=1)).strftime("%Y-%m-%dT%H:%M:%SZ")
    call("reports/send", topic_id=topic, attendees=people, plan={"starts": yesterday, "place": "Gate", "purpose": ""})
    report = call("reports/list")[-1]["id"]
    effect = call("entering/effect", topic_id=topic, id=report)
    call("entering/enter", topic_id=topic, id=report, confirmed=effect["digest"])
    return effect


def bookings_on(topic, status):
    """Returns them in the order that they were booked."""
    listed = [it["booking"] for it in call("oversight/book") if it["status"] == status]
    return sorted((it for it in listed if it["topic_id"] == topic), key=lambda it: it["id"])


def put_back(board, topic):
    """Cancels a topic's meetings, books a rival, and puts each back twice, all at once."""
    bookings = bookings_on(topic, "upcoming")
    for booking in bookings:
        call("changes/cancel", seen=booking)
    rival = board[:4]
    assert call("requests/send", topic_id=topic, attendees=rival, plan=bookings[0]["plan"]) == "booked"

    def answer_for(booking):
        try:
            return call("changes/put_back", seen=booking)
        except urllib.error.HTTPError as error:
            assert error.code == 400 and "isn't canceled" in error.read().decode()
            return "already back"

    with ThreadPoolExecutor(16) as pool:
        answers = list(pool.map(answer_for, [booking for booking in bookings for _ in range(2)]))
    pairs = [sorted(pair) for pair in zip(answers[::2], answers[1::2])]
    back = [it for it, pair in zip(bookings, pairs) if pair == ["already back", "booked"]]
    refused = [it for it, pair in zip(bookings, pairs) if pair == ["would_be_majority"] * 2]
    assert back and refused and len(back) + len(refused) == len(bookings)
    assert bookings_on(topic, "upcoming")[:-1] == back and bookings_on(topic, "canceled") == refused

    standing = [booking["attendees"] for booking in back] + [rival]
    assert board_counts(board, standing)[0] * 2 <= BOARD, "a chain holds a majority"
    assert all(board_counts(board, standing + [it["attendees"]])[0] * 2 > BOARD for it in refused)
    return standing


def enter_late(board, parents, topic):
    """Checks which meetings an entry calls off, and then that a breach calls off the rest."""
    talk = board[:4] + parents[:2]
    kept, displaced = [talk], []
    for booking in bookings_on(topic, "upcoming"):
        if board_counts(board, kept + [booking["attendees"]])[0] * 2 > BOARD:
            displaced.append(booking["id"])
        else:
            kept.append(booking["attendees"])

    assert [meeting["id"] for meeting in enter_report(topic, talk)["called_off"]] == displaced != []
    assert [booking["id"] for booking in bookings_on(topic, "called_off")] == displaced
    breach = enter_report(topic, [parents[0], board[4]])
    assert {person["id"] for person in breach["breach_by"]} == set(board[:5])
    assert len(breach["called_off"]) == len(kept) - 1 and not bookings_on(topic, "upcoming")


def public_only():
    return {topic["id"] for topic in call("topics/list") if topic.get("public_only_since")}


def elect(board, elected, meetings_by_topic):
    """Checks that the clerk is warned of just the topics that then become public only."""
    too_full = {
        topic: len(meetings)
        for topic, meetings in meetings_by_topic.items()
        if board_counts(elected, meetings)[0] * 2 > len(elected)
    }

    already = public_only()
    started = time.monotonic()
    warnings = call("oversight/warnings", seats=elected)
    call("board/set", confirmed=warnings, change={"was": board, "now": elected})
    print(f"making {len(too_full)} topics public only took {time.monotonic() - started:.2f} s")
    assert {warning["topic_id"]: warning["upcoming"] for warning in warnings} == too_full
    assert public_only() == already | set(too_full)


def play():
    board, parents, topics = set_up()
    tomorrow = (datetime.now(timezone.utc) + timedelta(days=1)).strftime("%Y-%m-%dT%H:%M:%SZ")
    plan = {"starts": tomorrow, "place": "Library", "purpose": ""}
    dice = random.Random(1)
    requests = [
        (dice.choice(topics), dice.sample(board, dice.randint(0, 1)) + dice.sample(parents, 2))
        for _ in range(REQUESTS)
    ]

    started = time.monotonic()
    with ThreadPoolExecutor(16) as pool:
        answers = list(
            pool.map(lambda it: call("requests/send", topic_id=it[0], attendees=it[1], plan=plan), requests)
        )
    print(f"{answers.count('booked')} of {REQUESTS} booked in {time.monotonic() - started:.1f} s")
    assert set(answers) == {"booked", "would_be_majority"}

    meetings_by_topic = {}
    for topic in topics:
        asked = [(people, answer) for (on, people), answer in zip(requests, answers) if on == topic]
        booked = [people for people, answer in asked if answer == "booked"]
        meetings_by_topic[topic] = booked
        counts = board_counts(board, booked)
        assert counts[0] * 2 <= BOARD, "a chain holds a majority"
        for people, answer in asked:
            assert answer == "booked" or board_counts(board, booked + [people])[0] * 2 > BOARD
        shown = call("oversight/chains", topic_id=topic)["chains"]
        assert [chain["board_members"] for chain in shown] == counts

    started = time.monotonic()
    assert len(call("oversight/book")) == answers.count("booked")
    assert len(call("oversight/standings")) == TOPICS
    print(f"the clerk's two largest reads took {time.monotonic() - started:.2f} s")

    meetings_by_topic[topics[1]] = put_back(board, topics[1])
    enter_late(board, parents, topics[-1])
    assert public_only() == {topics[-1]}
    del meetings_by_topic[topics[-1]]

    # These three have met on the first topic, so at least that one has a majority.
    elect(board, next(people for people in meetings_by_topic[topics[0]] if len(people) == 3), meetings_by_topic)


with tempfile.TemporaryDirectory() as folder:
    settings = {"DATA": f"{folder}/data", "SMTP": "log", "ADMIN_EMAIL": "clerk@example.com", "ADMIN_PASSWORD": "a-long-password"}
    with open(f"{folder}/log", "w") as log:
        server = subprocess.Popen([os.environ["PROGRAM"]], env=os.environ | settings, stdout=log, stderr=log)
    try:
        wait_for_server()
        play()
    finally:
        server.kill()
        server.wait()

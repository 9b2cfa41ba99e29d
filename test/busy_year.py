#!/usr/bin/env python3
"""Sends a large district's year of requests to the built server, 16 at a time.

It then works out the chains for itself, and checks that none holds a majority, that each refused
request would have made one, and that the clerk is shown the same. Last, it enters an election.
"""
import json
import os
import random
import subprocess
import tempfile
import time
import urllib.request
import uuid
from concurrent.futures import ThreadPoolExecutor
from datetime import datetime, timedelta, timezone

BOARD, PARENTS, TOPICS, REQUESTS = 9, 300, 10, 2000
URL = os.environ["URL"]
browser = urllib.request.build_opener(
    urllib.request.ProxyHandler({}), urllib.request.HTTPCookieProcessor()
)


def call(export, **arguments):
    headers = {"Content-Type": "application/json", "Idempotency-Key": str(uuid.uuid4()), "Origin": URL}
    request = urllib.request.Request(f"{URL}/_calls/{export}", json.dumps(arguments).encode(), headers)
    with browser.open(request, timeout=60) as reply:
        return json.loads(reply.read() or "null")


def wait_for_server():
    for _ in range(300):
        try:
            return browser.open(f"{URL}/healthz", timeout=5).close()
        except OSError:
            time.sleep(0.1)
    raise SystemExit("the server didn't start")


def board_counts(board, meetings):
    """Returns how many board members are in each chain, largest first."""
    chains = []
    for meeting in map(set, meetings):
        linked = [chain for chain in chains if chain & meeting]
        chains = [chain for chain in chains if not chain & meeting] + [meeting.union(*linked)]
    return sorted((len(chain & set(board)) for chain in chains), reverse=True)


def set_up():
    call("account/sign_in", email="clerk@example.com", password="a-long-password")
    for number in range(BOARD + PARENTS):
        call("people/invite", name=f"Person {number}", email=f"p{number}@example.com")
    people = [person["id"] for person in call("board/directory")]
    call("board/set", confirmed=[], change={"was": [], "now": people[:BOARD]})
    topics = [call("topics/add", details={"title": f"Topic {n}", "summary": ""}) for n in range(TOPICS)]
    return people[:BOARD], people[BOARD:], topics


def elect(board, elected, meetings_by_topic):
    """Checks that the clerk is warned of just the topics that then become public only."""
    too_full = {
        topic: len(meetings)
        for topic, meetings in meetings_by_topic.items()
        if board_counts(elected, meetings)[0] * 2 > len(elected)
    }

    started = time.monotonic()
    warnings = call("oversight/warnings", seats=elected)
    call("board/set", confirmed=warnings, change={"was": board, "now": elected})
    print(f"making {len(too_full)} topics public only took {time.monotonic() - started:.2f} s")
    assert {warning["topic_id"]: warning["upcoming"] for warning in warnings} == too_full
    assert {topic["id"] for topic in call("topics/list") if topic.get("public_only_since")} == set(too_full)


def play():
    board, parents, topics = set_up()
    tomorrow = (datetime.now(timezone.utc) + timedelta(days=1)).strftime("%Y-%m-%dT%H:%M:%SZ")
    plan = {"starts": tomorrow, "place": "Library", "purpose": ""}
    dice = random.Random(1)
    requests = [
        (dice.choice(topics), dice.sample(board, dice.randint(0, 1)) + dice.sample(parents, 2))
        for _ in range(REQUESTS)
    ]

    started = time.monotonic()
    with ThreadPoolExecutor(16) as pool:
        answers = list(
            pool.map(lambda it: call("requests/send", topic_id=it[0], attendees=it[1], plan=plan), requests)
        )
    print(f"{answers.count('booked')} of {REQUESTS} booked in {time.monotonic() - started:.1f} s")
    assert set(answers) == {"booked", "would_be_majority"}

    meetings_by_topic = {}
    for topic in topics:
        asked = [(people, answer) for (on, people), answer in zip(requests, answers) if on == topic]
        booked = [people for people, answer in asked if answer == "booked"]
        meetings_by_topic[topic] = booked
        counts = board_counts(board, booked)
        assert counts[0] * 2 <= BOARD, "a chain holds a majority"
        for people, answer in asked:
            assert answer == "booked" or board_counts(board, booked + [people])[0] * 2 > BOARD
        shown = call("oversight/chains", topic_id=topic)["chains"]
        assert [chain["board_members"] for chain in shown] == counts

    started = time.monotonic()
    assert len(call("oversight/book")) == answers.count("booked")
    assert len(call("oversight/standings")) == TOPICS
    print(f"the clerk's two largest reads took {time.monotonic() - started:.2f} s")

    # These three have met on the first topic, so at least that one has a majority.
    elect(board, next(people for people in meetings_by_topic[topics[0]] if len(people) == 3), meetings_by_topic)


with tempfile.TemporaryDirectory() as folder:
    settings = {"DATA": f"{folder}/data", "SMTP": "log", "ADMIN_EMAIL": "clerk@example.com", "ADMIN_PASSWORD": "a-long-password"}
    with open(f"{folder}/log", "w") as log:
        server = subprocess.Popen([os.environ["PROGRAM"]], env=os.environ | settings, stdout=log, stderr=log)
    try:
        wait_for_server()
        play()
    finally:
        server.kill()
        server.wait()

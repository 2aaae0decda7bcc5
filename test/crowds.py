"""Many connections at once. LEARNERS changes the size of the crowd."""
import json
import socket

from harness import (
    GERMAN, LEARNERS, LISTED, PORT, Client, broker, encode, publication, returning, subscription, timed, token,
    version, write_table,
)


def check_crowd():
    """Each learner gets their own version, and a kill loses nothing of a crowd's."""
    write_table(GERMAN)
    with broker():
        serve_crowd(Client("ada"))

    with broker():
        last = returning(f"learner{LEARNERS - 1}")
        assert [last.read()["id"] for _ in range(10)] == list(range(1, 11))


def check_leaks():
    write_table(GERMAN)
    with broker(max_files=256):  # So few files leave room for under 200 connections.
        leak_connections()


def serve_crowd(author):
    learners = [Client(f"learner{i}") for i in range(LEARNERS)]
    with timed(f"{LEARNERS} subscriptions"):
        for i, learner in enumerate(learners):
            learner.send(encode(subscription(LISTED[: [0, 1_000, 3_000][i % 3]], 2)))
        for learner in learners:
            assert learner.read()["type"] == "subscribed"

    versions = [
        version("de", "a2", [word + "en" for word in LISTED[900:1_002]]),
        version("de", "c1", [word + "st" for word in LISTED[2_800:3_001]]),
        version("en", "b1", ["the", "kitchen", "is", "closed"]),
    ]
    expected = [("fallback", "b1", 0), ("practice", "a2", 2), ("practice", "c1", 1)]
    with timed(f"10 notices to {LEARNERS} learners"):
        for key in range(10):
            id = author.ask(**publication(str(key), versions))["id"]
            for i, learner in enumerate(learners):
                notice = learner.read()
                assert notice["id"] == id
                assert (notice["reason"], notice["level"], len(notice["glossary"])) == expected[i % 3]


def leak_connections():
    """Bo signs in on more connections than the broker has room for, and closes none."""
    held = [Client("bo") for _ in range(20)]
    leaked = []
    with timed("300 more sign-ins by one learner"):
        for _ in range(300):
            leaked.append(socket.create_connection(("127.0.0.1", PORT), timeout=120))
            leaked[-1].sendall(encode(dict(type="sign_in", token=token("bo"))) + b"\n")
            assert json.loads(leaked[-1].makefile("rb").readline())["code"] == "too_many_connections"

    versions = [version("en", "a1", ["fire"])]
    assert Client("ada").ask(**publication("fire", versions, urgent=True))["type"] == "published"
    for connection in held:
        assert connection.ask(type="resume")["code"] == "not_subscribed"

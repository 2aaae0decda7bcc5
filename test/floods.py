"""One person's costly word lists, sent on all their connections at once."""
import contextlib
import json
import socket
import threading
import time

from harness import (
    LISTED, WORDS, Client, broker, encode, learner, preview, publication, subscriber, subscription, version,
    write_table,
)


def check_floods():
    """Whatever someone lists, they get their answers, and Cy gets each alarm within a second."""
    proverb = "was du heute kannst besorgen das verschiebe nicht auf morgen"
    write_table([f"de,{proverb},,x", *(f"de,{word},-,x" for word in LISTED[:30_000])])
    with broker():
        author, cy = Client("ada"), subscriber("cy", [], 0)
        for what, name, request, reply in costly_requests():
            with flood(name, encode(request), reply):
                delay = slowest_alarm(author, cy)
                print(f"an alarm during a flood of {what}: {delay:.2f} s")
                assert delay < 1


def costly_requests():
    """Yields requests that make each stage of handling a word list slow, and their replies."""
    def listing(what, entries, ignored):
        return what, "bo", subscription(entries, 0), {"type": "subscribed", "ignored": ignored}

    dots = ["." * (10_000 + i) for i in range(99)]
    yield listing("a million full stops", ["." * 1_000_000], ["." * 1_000_000])
    yield listing("99 entries of full stops", dots, dots)
    yield listing("120,000 words", WORDS[:120_000], [])
    yield listing("one small entry of full stops", ["." * 16_000], ["." * 16_000])
    yield listing("the most entries", [""] * 349_000, [""])
    yield listing("a form that many words share", ["-"], ["-"])
    for piece in ["a", "a'", "é", "q\u0323\u0301"]:
        yield listing(f"one word of {piece!r}", [piece * (1_000_000 // len(piece.encode())) + "a"], [])
    for piece in ["高", "a b", "🇩"]:
        entry = piece * (1_000_000 // len(piece.encode()))
        yield listing(f"one entry of {piece!r}", [entry], [entry])

    yield listing("one entry of capital sigmas", ["aΣ." * 262_000], ["aς." * 262_000])
    yield listing("the most words before a sigma", ["a." * 524_000 + "Σ"], ["a." * 524_000 + "σ"])

    refused = dict(subscription([], 0), words={"de": ["a"] * 250_000, "sv": []})
    message = "a word list is for a language that the word table doesn't have"
    yield "a list that's refused", "bo", refused, dict(type="error", code="unknown_language", message=message)

    trial = preview([version("de", "a1", ["é"])], learner(["é"] * 200_000, 0))
    report = dict(unfamiliar=0, new_words=[], unlisted=["é"])
    yield "a preview's list", "max", trial, dict(type="previewed", chosen=1, reason="practice", glossary=[], versions=[report])


@contextlib.contextmanager
def flood(name, line, expected):
    """On each of a person's 20 connections, sends the line again as soon as it's answered."""
    is_over, replies = threading.Event(), []

    def repeat(client):
        with client.socket, client.lines:
            while not is_over.is_set():
                client.send(line)
                replies.append(next(it for it in client.lines if not it.startswith(b'{"type":"notice"')))
            client.socket.shutdown(socket.SHUT_WR)
            client.lines.read()

    threads = [threading.Thread(target=repeat, args=[Client(name)], daemon=True) for _ in range(20)]
    for thread in threads:
        thread.start()
    yield
    is_over.set()
    for thread in threads:
        thread.join()
    assert len(replies) >= 20 and [json.loads(reply) for reply in set(replies)] == [expected]


def slowest_alarm(author, listener):
    slowest = 0
    for _ in range(5):
        time.sleep(0.1)
        start = time.monotonic()
        id = author.ask(**publication(str(start), [version("de", "a1", LISTED[:3_000])], urgent=True))["id"]
        assert listener.read()["id"] == id
        slowest = max(slowest, time.monotonic() - start)
    return slowest

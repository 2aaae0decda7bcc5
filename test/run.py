#!/usr/bin/env python3
"""Runs the built broker with the largest requests, large tables, floods, full memory and a kill.

The test runner sets PROGRAM and PORT. LEARNERS changes the size of the crowd, and BACKLOG the
number of notices that come before an alarm.
"""
import contextlib
import itertools
import json
import os
import resource
import socket
import string
import subprocess
import threading
import time

PORT = int(os.environ["PORT"])
LEARNERS = int(os.environ.get("LEARNERS", 300))
BACKLOG = int(os.environ.get("BACKLOG", 21_000))
MAX_LINE, MAX_TEXT, MAX_VERSIONS = 1 << 20, 16 << 10, 32
MAX_NAMES, MAX_NAME = 100, 128
WORDS = ["".join(letters) for letters in itertools.product(string.ascii_lowercase, repeat=4)]
LISTED = WORDS[:50_000]


def token(name):
    return f"{name}-0123456789abcdef"


def encode(request):
    return json.dumps(request, separators=(",", ":"), ensure_ascii=False).encode()


class Client:
    def __init__(self, name):
        self.socket = socket.create_connection(("127.0.0.1", PORT), timeout=120)
        self.lines = self.socket.makefile("rb")
        assert self.ask(type="sign_in", token=token(name)) == {"type": "signed_in", "name": name}

    def send(self, line):
        self.socket.sendall(line + b"\n")

    def read(self):
        return json.loads(self.lines.readline())

    def ask(self, **request):
        self.send(encode(request))
        return self.read()


@contextlib.contextmanager
def broker(max_files=None, words="words.csv", data="data", **settings):
    def limit_files():
        if max_files:
            resource.setrlimit(resource.RLIMIT_NOFILE, (max_files, max_files))

    flags = f"--listen 127.0.0.1:{PORT} --words {words} --people people.txt --data {data}"
    command = [os.environ["PROGRAM"], *flags.split()]
    with subprocess.Popen(command, stdout=subprocess.PIPE, preexec_fn=limit_files, env=os.environ | settings) as process:
        try:
            assert process.stdout.readline().startswith(b"listening on")
            yield process
        finally:
            process.kill()


@contextlib.contextmanager
def timed(what):
    start = time.monotonic()
    yield
    print(f"{what}: {time.monotonic() - start:.2f} s")


def write_files():
    with open("words.csv", "w") as table:
        table.write("language,word,forms,en\n")
        for word in LISTED:
            table.write(f"de,{word},{word}e|{word}en|{word}er|{word}es|{word}st,about {word}\n")
    with open("people.txt", "w") as people:
        people.write(f"ada 2 {token('ada')}\nmax 2 {token('max')}\n")
        for name in ["bo", "cy", *(f"learner{i}" for i in range(LEARNERS))]:
            people.write(f"{name} 1 {token(name)}\n")


def subscription(words, limit):
    return dict(type="subscribe", practice=["de"], preferred=["en"], max_unfamiliar=limit, words={"de": words})


def version(language, level, words):
    return {"language": language, "level": level, "text": " ".join(words)}


def largest_requests(author):
    """Returns the notice that Bo was sent, which is left unacknowledged."""
    bo = Client("bo")
    with timed("the largest word list"):
        bo.send(encode(subscription(WORDS[: MAX_LINE // 7 - 30], 0)).ljust(MAX_LINE))
        assert bo.read() == {"type": "subscribed", "ignored": []}

    count = MAX_TEXT // 5
    versions = [version("de", "b2", WORDS[i * count : (i + 1) * count]) for i in range(MAX_VERSIONS)]
    versions[-1]["level"] = "c1"
    versions[-1]["text"] = versions[-1]["text"].ljust(MAX_TEXT)
    with timed("the largest notice, published and received"):
        assert author.ask(type="publish", key="large", urgent=False, versions=versions)["id"] == 1
        notice = bo.read()
    assert (notice["reason"], notice["text"]) == ("practice", versions[-1]["text"])

    bo.send(b" " * (MAX_LINE + 1))
    assert bo.read()["code"] == "too_long"
    return notice


def largest_drafts(author):
    """Previews and publishes the most names, with texts of words and of what looks like addresses."""
    named = WORDS[-MAX_NAMES * 25 :]
    names = [" ".join(named[i::MAX_NAMES]).ljust(MAX_NAME) for i in range(MAX_NAMES)]
    unlisted = WORDS[len(LISTED) :][:700]
    versions = [version("de", "b2", named + unlisted + LISTED[:76])] * MAX_VERSIONS

    def preview(versions, known):
        learner = dict(practice=["de"], preferred=["en"], max_unfamiliar=776, words={"de": known})
        line = encode(dict(type="preview", urgent=False, versions=versions, names=names, learner=learner))
        author.send(line.ljust(MAX_LINE))
        return author.read()

    with timed("the largest preview"):
        reply = preview(versions, LISTED + WORDS[100_000:122_000])
    assert reply["versions"] == [dict(unfamiliar=700, new_words=unlisted[:100], unlisted=unlisted[:100])] * MAX_VERSIONS
    with timed("a preview with the largest word list"):
        assert preview(versions[:1], WORDS[: MAX_LINE // 7 - 4_300])["versions"][0]["unfamiliar"] == 0
    with timed("the largest notice with names"):
        assert author.ask(type="publish", key="names", urgent=False, versions=versions, names=names)["type"] == "published"

    for piece, words in [("www.", []), ("www. ", []), ("a@b.c", []), ("a@", ["a"]), ("@", []), ("a www. ", ["a"])]:
        text = "aaaa " + piece * ((MAX_TEXT - 5) // len(piece))
        with timed(f"a preview full of {piece!r}"):
            reply = preview([version("de", "a1", [text])] * MAX_VERSIONS, [])
        assert reply["versions"][-1]["new_words"] == ["aaaa", *words]

    greek = [word + "\u200cΣ" for word in WORDS[: MAX_TEXT // 10]]
    with timed("a preview full of words to respell"):
        reply = preview([version("el", "a1", greek)] * MAX_VERSIONS, [])
    assert reply["versions"][-1]["unlisted"] == [word.replace("Σ", "ς") for word in greek[:100]]

    # Each name is a run of one letter, and the texts have every one of them at every place.
    names = ["王" * (1 + i % (MAX_NAME // 3)) for i in range(MAX_NAMES)]
    versions = [version("zh", "a1", ["王" * (MAX_TEXT // 3 - 1) + "高"])] * MAX_VERSIONS
    with timed("a preview full of Chinese names"):
        reply = preview(versions, [])
    assert reply["versions"] == [dict(new_words=[], unlisted=["高"])] * MAX_VERSIONS


def corrections(author):
    """Corrects Bo's first two notices, and returns the text that the second ends up with."""
    names = [word.ljust(MAX_NAME) for word in WORDS[-MAX_NAMES:]]
    count = MAX_TEXT // 5

    def correct(key, versions, names):
        author.send(encode(dict(type="correct", key=key, versions=versions, names=names)).ljust(MAX_LINE if names else 0))
        return author.read()

    with timed("10,000 small corrections"):
        for word in LISTED[:10_000]:
            assert correct("0", [version("de", "a1", [word])], []) == {"type": "corrected", "id": 2}

    with timed("20 of the largest corrections, each sent twice"):
        for turn in range(10):
            versions = [version("de", "b2", WORDS[turn + i * count :][:count]) for i in range(MAX_VERSIONS)]
            for id, key in [(1, "large"), (1, "large"), (2, "0"), (2, "0")]:
                assert correct(key, versions, names) == {"type": "corrected", "id": id}
    return versions[0]["text"]


def crowd(author):
    learners = [Client(f"learner{i}") for i in range(LEARNERS)]
    with timed(f"{LEARNERS} subscriptions"):
        for i, learner in enumerate(learners):
            learner.send(encode(subscription(LISTED[: [0, 1_000, 3_000][i % 3]], 2)))
        for learner in learners:
            assert learner.read()["type"] == "subscribed"

    versions = [
        version("de", "a2", [word + "en" for word in LISTED[900:1_002]]),
        version("de", "c1", [word + "st" for word in LISTED[2_800:3_001]]),
        version("en", "b1", ["the", "kitchen", "is", "closed"]),
    ]
    expected = [("fallback", "b1", 0), ("practice", "a2", 2), ("practice", "c1", 1)]
    with timed(f"10 notices to {LEARNERS} learners"):
        for key in range(10):
            id = author.ask(type="publish", key=str(key), urgent=False, versions=versions)["id"]
            for i, learner in enumerate(learners):
                notice = learner.read()
                assert notice["id"] == id
                assert (notice["reason"], notice["level"], len(notice["glossary"])) == expected[i % 3]


def alarm_after_backlog(author):
    """An alarm brings a whole backlog, which one ack or one unsubscribe then drops."""
    acking, leaving = Client("learner0"), Client("learner1")
    for learner in acking, leaving:
        assert learner.ask(type="unsubscribe") == {"type": "unsubscribed"}
        assert learner.ask(**subscription([], 2))["type"] == "subscribed"

    def notice(key, urgent):
        return dict(type="publish", key=key, urgent=urgent, versions=[version("de", "a1", LISTED[:2])])

    authors = [Client("ada") for _ in range(10)]
    with timed(f"publishing {BACKLOG} notices"):
        for turn in range(BACKLOG // len(authors)):
            for i, each in enumerate(authors):
                each.send(encode(notice(f"{turn}-{i}", False)))
            for each in authors:
                assert each.read()["type"] == "published"

    alarm = author.ask(**notice("alarm", True))["id"]
    assert author.ask(**notice("later", False))["id"] == alarm + 1
    with timed("the backlog and its alarm, to 2 learners"):
        for learner in acking, leaving:
            for id in range(alarm - BACKLOG, alarm + 1):
                assert learner.read()["id"] == id

    # A refused ack drops nothing, so the backlog still begins where it did.
    assert acking.ask(type="ack", id=alarm + 1)["code"] == "not_sent"
    again = Client("learner0")
    assert again.ask(type="resume") == {"type": "resumed"}
    assert again.read()["id"] == alarm - BACKLOG
    again.socket.shutdown(socket.SHUT_RDWR)

    with timed("dropping both backlogs"):
        assert acking.ask(type="ack", id=alarm) == {"type": "acked", "id": alarm}
        assert leaving.ask(type="unsubscribe") == {"type": "unsubscribed"}
    assert acking.read()["id"] == alarm + 1
    assert leaving.ask(type="resume")["code"] == "not_subscribed"


def leaking_client():
    """Bo signs in on more connections than the broker has room for, and closes none."""
    held = [Client("bo") for _ in range(20)]
    leaked = []
    with timed("300 more sign-ins by one learner"):
        for _ in range(300):
            leaked.append(socket.create_connection(("127.0.0.1", PORT), timeout=120))
            leaked[-1].sendall(encode(dict(type="sign_in", token=token("bo"))) + b"\n")
            assert json.loads(leaked[-1].makefile("rb").readline())["code"] == "too_many_connections"

    versions = [version("en", "a1", ["fire"])]
    assert Client("ada").ask(type="publish", key="fire", urgent=True, versions=versions)["type"] == "published"
    for connection in held:
        assert connection.ask(type="resume")["code"] == "not_subscribed"


def write_table(name, rows):
    with open(name, "w") as table:
        table.write("language,word,forms,en\n" + "".join(f"{row}\n" for row in rows))


@contextlib.contextmanager
def flood(name, line, expected):
    """On each of a person's 20 connections, sends the line again as soon as it's answered."""
    is_over, replies = threading.Event(), []

    def repeat(client):
        with client.socket, client.lines:
            while not is_over.is_set():
                client.send(line)
                replies.append(next(it for it in client.lines if not it.startswith(b'{"type":"notice"')))
            client.socket.shutdown(socket.SHUT_WR)
            client.lines.read()

    threads = [threading.Thread(target=repeat, args=[Client(name)], daemon=True) for _ in range(20)]
    for thread in threads:
        thread.start()
    yield
    is_over.set()
    for thread in threads:
        thread.join()
    assert len(replies) >= 20 and [json.loads(reply) for reply in set(replies)] == [expected]


def slowest_alarm(author, learner):
    slowest = 0
    for _ in range(5):
        time.sleep(0.1)
        start = time.monotonic()
        id = author.ask(type="publish", key=str(start), urgent=True, versions=[version("de", "a1", LISTED[:3_000])])["id"]
        assert learner.read()["id"] == id
        slowest = max(slowest, time.monotonic() - start)
    return slowest


def costly_requests():
    """Yields requests that make each stage of handling a word list slow, and their replies."""
    def listing(what, entries, ignored):
        return what, "bo", subscription(entries, 0), {"type": "subscribed", "ignored": ignored}

    dots = ["." * (10_000 + i) for i in range(99)]
    yield listing("a million full stops", ["." * 1_000_000], ["." * 1_000_000])
    yield listing("99 entries of full stops", dots, dots)
    yield listing("120,000 words", WORDS[:120_000], [])
    yield listing("one small entry of full stops", ["." * 16_000], ["." * 16_000])
    yield listing("the most entries", [""] * 349_000, [""])
    yield listing("a form that many words share", ["-"], ["-"])
    for piece in ["a", "a'", "é", "q\u0323\u0301"]:
        yield listing(f"one word of {piece!r}", [piece * (1_000_000 // len(piece.encode())) + "a"], [])
    for piece in ["高", "a b", "🇩"]:
        entry = piece * (1_000_000 // len(piece.encode()))
        yield listing(f"one entry of {piece!r}", [entry], [entry])

    yield listing("one entry of capital sigmas", ["aΣ." * 262_000], ["aς." * 262_000])
    yield listing("the most words before a sigma", ["a." * 524_000 + "Σ"], ["a." * 524_000 + "σ"])

    refused = dict(subscription([], 0), words={"de": ["a"] * 250_000, "sv": []})
    message = "a word list is for a language that the word table doesn't have"
    yield "a list that's refused", "bo", refused, dict(type="error", code="unknown_language", message=message)

    learner = dict(practice=["de"], preferred=["en"], max_unfamiliar=0, words={"de": ["é"] * 200_000})
    preview = dict(type="preview", urgent=False, versions=[version("de", "a1", ["é"])], learner=learner)
    report = dict(unfamiliar=0, new_words=[], unlisted=["é"])
    yield "a preview's list", "max", preview, dict(type="previewed", chosen=1, reason="practice", glossary=[], versions=[report])


def costly_word_lists():
    """Whatever someone lists, they get their answers, and Cy gets each alarm within a second."""
    author, cy = Client("ada"), Client("cy")
    assert cy.ask(**subscription([], 0))["type"] == "subscribed"
    for what, name, request, reply in costly_requests():
        with flood(name, encode(request), reply):
            delay = slowest_alarm(author, cy)
            print(f"an alarm during a flood of {what}: {delay:.2f} s")
            assert delay < 1


def fill_memory(size):
    """Sends Bo three notices, and leaves the next, of `size` words, waiting in a full broker."""
    keys = itertools.count()

    def publish(size):
        return author.ask(type="publish", key=str(next(keys)), urgent=False, versions=[version("de", "a1", LISTED[:size])])

    def subscriber(name, words):
        learner = Client(name)
        assert learner.ask(**subscription(words, 0))["type"] == "subscribed"
        return learner

    author, bo = Client("ada"), subscriber("bo", [])
    for id in 1, 2, 3:
        assert publish(2)["id"] == bo.read()["id"] == id
    bo.socket.shutdown(socket.SHUT_RDWR)
    for i in range(100):
        subscriber(f"learner{i}", LISTED[:2_000]).socket.shutdown(socket.SHUT_RDWR)
    for _ in range(16):
        assert publish(size)["type"] == "published"
    refusal = next(reply for reply in map(publish, [300] * 10_000) if reply["type"] != "published")
    assert refusal["code"] == "unavailable"


def full_memory(size):
    """Bo acknowledges while there's no room for his next notice, which comes when others leave."""
    def start(memory):
        return broker(words="small.csv", data=f"full-{size}", STET_MEMORY=memory)

    with start("45M"):
        fill_memory(size)

    # With less memory than it filled, the broker doesn't find room now and then by chance.
    with start("40M"):
        bo = Client("bo")
        assert bo.ask(type="resume") == {"type": "resumed"}
        assert [bo.read()["id"] for _ in range(3)] == [1, 2, 3]
        time.sleep(1)
        assert bo.ask(type="ack", id=3) == {"type": "acked", "id": 3}

        for i in range(100):
            assert Client(f"learner{i}").ask(type="unsubscribe") == {"type": "unsubscribed"}
        bo.socket.settimeout(5)
        assert bo.read()["id"] == 4

    with start("40M"):
        bo = Client("bo")
        assert bo.ask(type="resume") == {"type": "resumed"}
        assert bo.read()["id"] == 4


@contextlib.contextmanager
def quickly_started(what, rows):
    write_table("large.csv", rows)
    start = time.monotonic()
    with broker(words="large.csv", data="tables"):
        print(f"starting with {what}: {time.monotonic() - start:.2f} s")
        assert time.monotonic() - start < 5
        yield


def shared_form(form):
    with quickly_started(f"200,000 rows with the form {form!r}", (f"en,{word},{form},x" for word in WORDS[:200_000])):
        learner = dict(practice=["en"], preferred=["fr"], max_unfamiliar=0, words={"en": ["aaaa"]})
        reply = Client("ada").ask(type="preview", urgent=False, versions=[version("en", "a1", ["aaaa - aaab"])], learner=learner)
        assert reply["versions"] == [dict(unfamiliar=1, new_words=["aaab"], unlisted=[])]


def repetitive_tables():
    """A table loads quickly whichever of its headwords, forms and meanings its rows share."""
    def shared(i):
        return "none"

    def by_row(i):
        return WORDS[i]

    def by_run(i):
        return WORDS[i // 450]

    def by_turn(i):
        return WORDS[i % 450]

    def two_senses(i):
        return f"{by_run(i)}; {by_turn(i)}"

    def one_new_sense(i):
        return f"to; {by_row(i)}"

    for cells in [
        (shared, shared, shared),
        (shared, by_row, shared),
        (shared, shared, by_row),
        (shared, shared, two_senses),
        (shared, shared, one_new_sense),
        (by_run, by_turn, by_row),
        (by_row, by_turn, shared),
    ]:
        rows = ("en," + ",".join(cell(i) for cell in cells) for i in range(200_000))
        with quickly_started("rows of " + ", ".join(cell.__name__ for cell in cells), rows):
            pass


write_files()
with broker():
    ada = Client("ada")
    large_notice = largest_requests(ada)
    crowd(ada)
    corrected_text = corrections(ada)

# That ended in a kill, and Bo has been away since the first notice, which he keeps as it was sent.
with broker() as restarted:
    returning = Client("bo")
    assert returning.ask(type="resume") == {"type": "resumed"}
    assert returning.read() == large_notice
    missed = [returning.read() for _ in range(10)]
    assert [notice["id"] for notice in missed] == list(range(2, 12))
    assert (missed[0]["reason"], missed[0]["text"]) == ("practice", corrected_text)
    assert returning.ask(type="ack", id=11) == {"type": "acked", "id": 11}
    assert returning.ask(type="unsubscribe") == {"type": "unsubscribed"}

    alarm_after_backlog(Client("ada"))
    largest_drafts(Client("ada"))

    restarted.terminate()
    assert restarted.wait(20) == 0

# So few files leave room for under 200 connections.
with broker(max_files=256):
    leaking_client()

proverb = "was du heute kannst besorgen das verschiebe nicht auf morgen"
write_table("proverb.csv", [f"de,{proverb},,x", *(f"de,{word},-,x" for word in LISTED[:30_000])])
with broker(words="proverb.csv", data="flooded"):
    costly_word_lists()

write_table("small.csv", ["de,heute,,today"])
full_memory(2)
full_memory(MAX_TEXT // 5)

shared_form("-")
shared_form("none")
repetitive_tables()

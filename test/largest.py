"""The largest requests that the limits allow."""
from harness import (
    GERMAN, LISTED, MAX_LINE, MAX_NAME, MAX_NAMES, MAX_TEXT, MAX_VERSIONS, WORDS, Client, broker, encode, learner,
    preview, publication, returning, shut_down, subscription, timed, version, write_table,
)


def check_corrections():
    """Through a kill, Bo keeps the notice that he was sent, and gets the next as it was corrected."""
    write_table(GERMAN)
    with broker():
        ada = Client("ada")
        sent = send_largest_notice(ada, "sent")
        owed = [ada.ask(**publication(f"owed{i}", [version("de", "a1", LISTED[:2])]))["id"] for i in range(10)]
        correct_often(ada, "owed0", owed[0])
        text = correct_at_largest(ada, {"sent": sent["id"], "owed0": owed[0]})

    with broker() as process:
        bo = returning("bo")
        assert bo.read() == sent
        missed = [bo.read() for _ in owed]
        assert [notice["id"] for notice in missed] == owed == list(range(2, 12))
        assert (missed[0]["reason"], missed[0]["text"]) == ("practice", text)
        assert bo.ask(type="ack", id=owed[-1]) == {"type": "acked", "id": owed[-1]}
        assert bo.ask(type="unsubscribe") == {"type": "unsubscribed"}
        shut_down(process)

    with broker():
        assert Client("bo").ask(type="resume")["code"] == "not_subscribed"


def check_drafts():
    write_table(GERMAN)
    with broker() as process:
        try_largest_drafts(Client("ada"))
        shut_down(process)


def send_largest_notice(author, key):
    """Returns the first notice, as Bo was sent it. A line that's too long cuts him off before any ack."""
    bo = Client("bo")
    with timed("the largest word list"):
        bo.send(encode(subscription(WORDS[: MAX_LINE // 7 - 30], 0)).ljust(MAX_LINE))
        assert bo.read() == {"type": "subscribed", "ignored": []}

    count = MAX_TEXT // 5
    versions = [version("de", "b2", WORDS[i * count : (i + 1) * count]) for i in range(MAX_VERSIONS)]
    versions[-1]["level"] = "c1"
    versions[-1]["text"] = versions[-1]["text"].ljust(MAX_TEXT)
    with timed("the largest notice, published and received"):
        assert author.ask(**publication(key, versions))["id"] == 1
        notice = bo.read()
    assert (notice["reason"], notice["text"]) == ("practice", versions[-1]["text"])

    bo.send(b" " * (MAX_LINE + 1))
    assert bo.read()["code"] == "too_long"
    return notice


def correct_often(author, key, id):
    with timed("10,000 small corrections"):
        for word in LISTED[:10_000]:
            reply = author.ask(type="correct", key=key, versions=[version("de", "a1", [word])], names=[])
            assert reply == {"type": "corrected", "id": id}


def correct_at_largest(author, ids_by_key):
    """Returns the first text of the last correction."""
    names = [word.ljust(MAX_NAME) for word in WORDS[-MAX_NAMES:]]
    count = MAX_TEXT // 5
    with timed(f"{10 * len(ids_by_key)} of the largest corrections, each sent twice"):
        for turn in range(10):
            versions = [version("de", "b2", WORDS[turn + i * count :][:count]) for i in range(MAX_VERSIONS)]
            for key, id in ids_by_key.items():
                line = encode(dict(type="correct", key=key, versions=versions, names=names)).ljust(MAX_LINE)
                for _ in range(2):
                    author.send(line)
                    assert author.read() == {"type": "corrected", "id": id}
    return versions[0]["text"]


def try_largest_drafts(author):
    """Previews and publishes the most names, with texts of words and of what looks like addresses."""
    named = WORDS[-MAX_NAMES * 25 :]
    names = [" ".join(named[i::MAX_NAMES]).ljust(MAX_NAME) for i in range(MAX_NAMES)]
    unlisted = WORDS[len(LISTED) :][:700]
    versions = [version("de", "b2", named + unlisted + LISTED[:76])] * MAX_VERSIONS

    def previewed(versions, known):
        author.send(encode(preview(versions, learner(known, 776), names=names)).ljust(MAX_LINE))
        return author.read()

    with timed("the largest preview"):
        reply = previewed(versions, LISTED + WORDS[100_000:122_000])
    assert reply["versions"] == [dict(unfamiliar=700, new_words=unlisted[:100], unlisted=unlisted[:100])] * MAX_VERSIONS
    with timed("a preview with the largest word list"):
        assert previewed(versions[:1], WORDS[: MAX_LINE // 7 - 4_300])["versions"][0]["unfamiliar"] == 0
    with timed("the largest notice with names"):
        assert author.ask(**publication("names", versions, names=names))["type"] == "published"

    for piece, words in [("www.", []), ("www. ", []), ("a@b.c", []), ("a@", ["a"]), ("@", []), ("a www. ", ["a"])]:
        text = "aaaa " + piece * ((MAX_TEXT - 5) // len(piece))
        with timed(f"a preview full of {piece!r}"):
            reply = previewed([version("de", "a1", [text])] * MAX_VERSIONS, [])
        assert reply["versions"][-1]["new_words"] == ["aaaa", *words]

    greek = [word + "\u200cΣ" for word in WORDS[: MAX_TEXT // 10]]
    with timed("a preview full of words to respell"):
        reply = previewed([version("el", "a1", greek)] * MAX_VERSIONS, [])
    assert reply["versions"][-1]["unlisted"] == [word.replace("Σ", "ς") for word in greek[:100]]

    # Each name is a run of one letter, and the texts have every one of them at every place.
    names = ["王" * (1 + i % (MAX_NAME // 3)) for i in range(MAX_NAMES)]
    versions = [version("zh", "a1", ["王" * (MAX_TEXT // 3 - 1) + "高"])] * MAX_VERSIONS
    with timed("a preview full of Chinese names"):
        reply = previewed(versions, [])
    assert reply["versions"] == [dict(new_words=[], unlisted=["高"])] * MAX_VERSIONS

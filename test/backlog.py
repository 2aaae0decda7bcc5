"""An alarm behind a long backlog. BACKLOG changes the number of notices that come before it."""
import os

from harness import (
    GERMAN, LISTED, Client, broker, encode, publication, returning, shut_down, subscriber, timed, version, write_table,
)

BACKLOG = int(os.environ.get("BACKLOG", 21_000))


def check_backlog():
    write_table(GERMAN)
    with broker() as process:
        alarm_after_backlog(Client("ada"))
        shut_down(process)

    with broker():
        assert Client("ada").ask(**notice("after a restart", True))["type"] == "published"


def notice(key, urgent):
    return publication(key, [version("de", "a1", LISTED[:2])], urgent)


def alarm_after_backlog(author):
    """An alarm brings a whole backlog, which one ack or one unsubscribe then drops."""
    acking, leaving = subscriber("bo", [], 2), subscriber("cy", [], 2)
    authors = [Client("ada") for _ in range(10)]
    with timed(f"publishing {BACKLOG} notices"):
        for turn in range(BACKLOG // len(authors)):
            for i, each in enumerate(authors):
                each.send(encode(notice(f"{turn}-{i}", False)))
            for each in authors:
                assert each.read()["type"] == "published"

    alarm = author.ask(**notice("alarm", True))["id"]
    assert author.ask(**notice("later", False))["id"] == alarm + 1
    with timed("the backlog and its alarm, to 2 learners"):
        for learner in acking, leaving:
            for id in range(alarm - BACKLOG, alarm + 1):
                assert learner.read()["id"] == id

    # A refused ack drops nothing, so the backlog still begins where it did.
    assert acking.ask(type="ack", id=alarm + 1)["code"] == "not_sent"
    again = returning("bo")
    assert again.read()["id"] == alarm - BACKLOG
    again.hang_up()

    with timed("dropping both backlogs"):
        assert acking.ask(type="ack", id=alarm) == {"type": "acked", "id": alarm}
        assert leaving.ask(type="unsubscribe") == {"type": "unsubscribed"}
    assert acking.read()["id"] == alarm + 1
    assert leaving.ask(type="resume")["code"] == "not_subscribed"

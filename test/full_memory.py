"""A broker whose memory is full, which a simulated one never is."""
import itertools
import time

from harness import LISTED, MAX_TEXT, Client, broker, publication, returning, subscriber, version, write_table


def check_small_notice():
    wait_for_room(2)


def check_largest_notice():
    wait_for_room(MAX_TEXT // 5)


def wait_for_room(size):
    """Bo acknowledges while there's no room for his next notice, which comes when others leave."""
    write_table(["de,heute,,today"])
    with broker(STET_MEMORY="45M"):
        fill_memory(size)

    # With less memory than it filled, the broker doesn't find room now and then by chance.
    with broker(STET_MEMORY="40M"):
        bo = returning("bo")
        assert [bo.read()["id"] for _ in range(3)] == [1, 2, 3]
        time.sleep(1)
        assert bo.ask(type="ack", id=3) == {"type": "acked", "id": 3}

        for i in range(100):
            assert Client(f"learner{i}").ask(type="unsubscribe") == {"type": "unsubscribed"}
        bo.socket.settimeout(5)
        assert bo.read()["id"] == 4

    with broker(STET_MEMORY="40M"):
        bo = returning("bo")
        assert bo.read()["id"] == 4


def fill_memory(size):
    """Sends Bo three notices, and leaves the next, of `size` words, waiting in a full broker."""
    keys = itertools.count()

    def publish(size):
        return author.ask(**publication(str(next(keys)), [version("de", "a1", LISTED[:size])]))

    author, bo = Client("ada"), subscriber("bo", [], 0)
    for id in 1, 2, 3:
        assert publish(2)["id"] == bo.read()["id"] == id
    bo.hang_up()
    for i in range(100):
        subscriber(f"learner{i}", LISTED[:2_000], 0).hang_up()
    for _ in range(16):
        assert publish(size)["type"] == "published"
    refusal = next(reply for reply in map(publish, [300] * 10_000) if reply["type"] != "published")
    assert refusal["code"] == "unavailable"

"""Tables of 200,000 rows, which have to load quickly."""
import contextlib
import time

from harness import WORDS, Client, broker, learner, preview, version, write_table


def check_shared_forms():
    trial = preview([version("en", "a1", ["aaaa - aaab"])], learner(["aaaa"], 0, language="en", preferred="fr"))
    for form in "-", "none":
        rows = (f"en,{word},{form},x" for word in WORDS[:200_000])
        with quickly_started(f"200,000 rows with the form {form!r}", rows):
            assert Client("ada").ask(**trial)["versions"] == [dict(unfamiliar=1, new_words=["aaab"], unlisted=[])]


def check_repetitive_rows():
    """A table loads quickly whichever of its headwords, forms and meanings its rows share."""
    def shared(i):
        return "none"

    def by_row(i):
        return WORDS[i]

    def by_run(i):
        return WORDS[i // 450]

    def by_turn(i):
        return WORDS[i % 450]

    def two_senses(i):
        return f"{by_run(i)}; {by_turn(i)}"

    def one_new_sense(i):
        return f"to; {by_row(i)}"

    for cells in [
        (shared, shared, shared),
        (shared, by_row, shared),
        (shared, shared, by_row),
        (shared, shared, two_senses),
        (shared, shared, one_new_sense),
        (by_run, by_turn, by_row),
        (by_row, by_turn, shared),
    ]:
        rows = ("en," + ",".join(cell(i) for cell in cells) for i in range(200_000))
        with quickly_started("rows of " + ", ".join(cell.__name__ for cell in cells), rows):
            pass


@contextlib.contextmanager
def quickly_started(what, rows):
    write_table(rows)
    start = time.monotonic()
    with broker():
        print(f"starting with {what}: {time.monotonic() - start:.2f} s")
        assert time.monotonic() - start < 5
        yield

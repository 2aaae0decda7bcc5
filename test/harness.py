"""Starts the built broker in the current folder, and talks to it."""
import contextlib
import itertools
import json
import os
import resource
import socket
import string
import subprocess
import time

PORT = int(os.environ["PORT"])
LEARNERS = int(os.environ.get("LEARNERS", 300))
MAX_LINE, MAX_TEXT, MAX_VERSIONS = 1 << 20, 16 << 10, 32
MAX_NAMES, MAX_NAME = 100, 128
WORDS = ["".join(letters) for letters in itertools.product(string.ascii_lowercase, repeat=4)]
LISTED = WORDS[:50_000]

# A table's rows, in which each of LISTED is a German word with five more forms.
GERMAN = [f"de,{word},{word}e|{word}en|{word}er|{word}es|{word}st,about {word}" for word in LISTED]


def token(name):
    return f"{name}-0123456789abcdef"


def write_people():
    """Ada and Max are authors."""
    with open("people.txt", "w") as people:
        people.write(f"ada 2 {token('ada')}\nmax 2 {token('max')}\n")
        for name in ["bo", "cy", *(f"learner{i}" for i in range(LEARNERS))]:
            people.write(f"{name} 1 {token(name)}\n")


def write_table(rows):
    with open("words.csv", "w") as table:
        table.write("language,word,forms,en\n" + "".join(f"{row}\n" for row in rows))


@contextlib.contextmanager
def broker(max_files=None, umask=-1, **settings):
    """Runs it on the table that was last written, and on any data that's there. It ends in a kill."""
    def limit_files():
        if max_files:
            resource.setrlimit(resource.RLIMIT_NOFILE, (max_files, max_files))

    flags = f"--listen 127.0.0.1:{PORT} --words words.csv --people people.txt --data data"
    command = [os.environ["PROGRAM"], *flags.split()]
    env = os.environ | settings
    with subprocess.Popen(command, stdout=subprocess.PIPE, preexec_fn=limit_files, umask=umask, env=env) as process:
        try:
            assert process.stdout.readline().startswith(b"listening on")
            yield process
        finally:
            process.kill()


def shut_down(process):
    process.terminate()
    assert process.wait(20) == 0


@contextlib.contextmanager
def timed(what):
    start = time.monotonic()
    yield
    print(f"{what}: {time.monotonic() - start:.2f} s")


def encode(request):
    return json.dumps(request, separators=(",", ":"), ensure_ascii=False).encode()


class Client:
    def __init__(self, name):
        self.socket = socket.create_connection(("127.0.0.1", PORT), timeout=120)
        self.lines = self.socket.makefile("rb")
        assert self.ask(type="sign_in", token=token(name)) == {"type": "signed_in", "name": name}

    def send(self, line):
        self.socket.sendall(line + b"\n")

    def read(self):
        return json.loads(self.lines.readline())

    def ask(self, **request):
        self.send(encode(request))
        return self.read()

    def hang_up(self):
        self.socket.shutdown(socket.SHUT_RDWR)


def subscriber(name, words, limit):
    client = Client(name)
    assert client.ask(**subscription(words, limit))["type"] == "subscribed"
    return client


def returning(name):
    client = Client(name)
    assert client.ask(type="resume") == {"type": "resumed"}
    return client


def version(language, level, words):
    return {"language": language, "level": level, "text": " ".join(words)}


def learner(words, limit, language="de", preferred="en"):
    return dict(practice=[language], preferred=[preferred], max_unfamiliar=limit, words={language: words})


def subscription(words, limit):
    return dict(type="subscribe", **learner(words, limit))


def publication(key, versions, urgent=False, **fields):
    return dict(type="publish", key=key, urgent=urgent, versions=versions, **fields)


def preview(versions, reader, **fields):
    return dict(type="preview", urgent=False, versions=versions, learner=reader, **fields)

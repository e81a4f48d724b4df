"""What the scripts in test/ and slow/ share: the built server, a client and some pedigrees.

To run a script by hand, run `stet build` and then the script, from any folder. Any words after its
name pick the checks that have one of them in their names. PROGRAM and PORT may be set, as the test
runner does."""
import concurrent.futures
import contextlib
import functools
import json
import os
import pathlib
import random
import socket
import subprocess
import sys
import tempfile
import time


def free_port():
    with socket.create_server(("127.0.0.1", 0)) as listener:
        return listener.getsockname()[1]


PROJECT = pathlib.Path(__file__).resolve().parent.parent
PROGRAM = os.path.abspath(os.environ.get("PROGRAM", PROJECT / "tmp/main"))
PORT = int(os.environ.get("PORT") or free_port())
MAX_PLANTS_IN_CHANGE = 10_000
MAX_PLANTS_IN_PEDIGREE = 200_000
MAX_CANDIDATES = 10_000
MAX_LINE_SIZE = 4 << 20
MAX_OPEN_SEARCHES = 16
MAX_OPEN_KINSHIPS = 256
MAX_RUNNING_KINSHIPS = 8
LAST_REPLIES = {"kinship", "done", "plan", "canceled", "refused"}

checks = []  # Each is a function and its arguments.


def check(function):
    """Marks a check that starts its own servers. It has a data folder to itself."""
    checks.append((function, ()))


def check_with_seeds(count):
    """The same for a check that draws its input. It's run once with each seed."""
    return lambda function: checks.extend((function, (seed,)) for seed in range(count))


def check_on_a_new_server(**settings):
    """Marks a check that's run on an empty server, which then has to shut down cleanly."""

    def mark(function):
        @functools.wraps(function)
        def on_a_new_server():
            with running_server(**settings) as server:
                function()
                shut_down(server)

        check(on_a_new_server)

    return mark


def run_checks():
    words = sys.argv[1:] or [""]
    chosen = [each for each in checks if any(word in each[0].__name__ for word in words)]
    assert chosen, "no check has any of those words in its name"
    for function, arguments in chosen:
        print(function.__name__, *arguments, flush=True)
        with tempfile.TemporaryDirectory() as folder:
            os.chdir(folder)
            function(*arguments)


@contextlib.contextmanager
def running_server(call_memory=None, **settings):
    """It's killed at the end of the block, and the check's next server starts from its data."""
    command = [PROGRAM, "--port", str(PORT)]
    command += ["--call-memory", str(call_memory)] if call_memory else []
    server = subprocess.Popen(command, stdout=subprocess.PIPE, env={**os.environ, **settings})
    try:
        assert server.stdout.readline().startswith(b"listening")
        yield server
    finally:
        server.kill()
        server.wait()


def shut_down(server):
    server.terminate()
    assert server.wait(30) == 0


def ticks_used(server):
    """Its time on the processor, which other scripts affect far less than they do the clock."""
    with open(f"/proc/{server.pid}/stat") as stat:
        return sum(map(int, stat.read().rpartition(")")[2].split()[11:13]))


def request_line(id, call, **fields):
    return json.dumps({"id": id, "call": call, **fields}).encode() + b"\n"


class Client:
    def __init__(self):
        self.socket = socket.create_connection(("127.0.0.1", PORT), timeout=120)
        self.lines = self.socket.makefile("rb")

    def close(self):
        self.lines.close()
        self.socket.close()

    def send(self, id, call, **fields):
        self.socket.sendall(request_line(id, call, **fields))

    def receive(self):
        return json.loads(self.lines.readline())

    def ask(self, call, **fields):
        self.send(0, call, **fields)
        return self.receive()

    def ask_within_ten_seconds(self, call, **fields):
        started = time.monotonic()
        reply = self.ask(call, **fields)
        assert time.monotonic() - started < 10
        return reply

    def receive_through(self, kind):
        replies = [self.receive()]
        while replies[-1]["reply"] != kind:
            assert replies[-1]["reply"] != "refused", replies[-1]
            replies.append(self.receive())
        return replies

    def ask_for_all(self, call, **fields):
        """Returns a search's pairs, and the reply that follows them."""
        pairs, reply = [], self.ask(call, **fields)
        while reply["reply"] == "pair":
            pairs.append(reply)
            reply = self.receive()
        return pairs, reply

    def cancel_after_reply_to(self, id, others):
        """Waits for a kinship, ends the other calls, and counts those that had yet to reply."""
        silent, still_open = set(others), set(others)
        while (reply := self.receive())["id"] != id:
            assert reply["reply"] != "refused", reply
            silent.discard(reply["id"])
            if reply["reply"] in LAST_REPLIES:
                still_open.remove(reply["id"])
        assert reply["reply"] == "kinship", reply

        for other in still_open:
            self.send(other, "cancel")
        while still_open:
            if (reply := self.receive())["reply"] in LAST_REPLIES:
                still_open.remove(reply["id"])
        return len(silent)

    def upload(self, pedigree, plants):
        for start in range(0, len(plants), MAX_PLANTS_IN_CHANGE):
            batch = plants[start : start + MAX_PLANTS_IN_CHANGE]
            assert self.ask("upload", pedigree=pedigree, plants=batch)["reply"] == "saved"


def at_once(pedigree, calls):
    """Each call has a connection of its own, which stays open until all have replied."""
    clients = [Client() for _ in calls]
    with concurrent.futures.ThreadPoolExecutor(len(calls)) as tools:
        asked = [
            tools.submit(client.ask_for_all, call, pedigree=pedigree, **fields)
            for client, (call, fields) in zip(clients, calls)
        ]
    for client in clients:
        client.close()
    return [each.result() for each in asked]


def founder(name):
    return {"name": str(name), "origin": "founder"}


def cross(name, seed, pollen):
    return {"name": str(name), "origin": "cross", "seed": str(seed), "pollen": str(pollen)}


def selfed(name, parent):
    return {"name": str(name), "origin": "selfed", "parent": str(parent)}


def clone(name, source):
    return {"name": str(name), "origin": "clone", "source": str(source)}


def population(generation_sizes):
    """Plants named by their positions, each bred at random from the generation before."""
    rng, plants, parents = random.Random(1), [], []
    for size in generation_sizes:
        names = range(len(plants), len(plants) + size)
        plants += [cross(n, *rng.choices(parents, k=2)) if parents else founder(n) for n in names]
        parents = names
    return plants


def scored(plants):
    return [{"name": plant["name"], "score": -rank} for rank, plant in enumerate(plants)]


def scored_at_random(plants):
    rng = random.Random(1)
    return [{"name": plant["name"], "score": rng.randint(100, 900) / 100} for plant in plants]


def renamed(plants, prefix):
    return [{k: v if k == "origin" else prefix + v for k, v in plant.items()} for plant in plants]


# Forty narrow generations, and then as many plants as a search may have.
RYE = population([60] * 40 + [MAX_CANDIDATES])


def client_with_rye():
    client = Client()
    client.upload("rye", RYE)
    return client

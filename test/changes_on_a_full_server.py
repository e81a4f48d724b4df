#!/usr/bin/env python3
"""Changes the built server when its memory is full. slow/removals_on_a_full_server.py does so at
a real size."""
import collections
import contextlib
import itertools
import random
import time

from harness import (
    Client, check_with_seeds, founder, request_line, run_checks, running_server, selfed,
)

SIZES = [50, 1000, 3000, 9998]  # An upload also lists two founders.
ALWAYS_READ = 16 << 10  # A full server still has room for a line this long.


class Breeder:
    """Keeps what the replies say is saved. Each batch of plants is selfed from one or the other of
    two founders, or is gone."""

    def __init__(self, seed):
        self.rng, self.client, self.outcomes = random.Random(seed), Client(), collections.Counter()
        self.parents, self.revisions = {}, collections.Counter()  # by batch, and by pedigree

    def change(self, call, batch, parent):
        pedigree, names = batch
        plants = [selfed(name, parent) for name in names] if parent else names
        founders = [founder("A"), founder("B")] if call == "upload" else []
        line = request_line(0, call, pedigree=pedigree, plants=founders + list(plants))
        with contextlib.suppress(ConnectionError):  # A `closing` may come before it has all gone.
            self.client.socket.sendall(line)
        reply = self.client.receive()
        self.outcomes[outcome := reply.get("reason", reply["reply"])] += 1

        if outcome == "saved":
            self.parents[batch] = parent
            self.revisions[pedigree] += 1
        elif outcome == "server_full" and len(line) > ALWAYS_READ:
            self.reconnect()
        else:
            assert outcome == "unavailable", (call, len(names), reply)
        self.check(batch)
        return outcome

    def reconnect(self):
        self.client.close()
        time.sleep(0.5)  # So small a server has room for only a connection or two.
        self.client = Client()

    def check(self, batch):
        pedigree, names = batch
        for name in [names[0], self.rng.choice(names), names[-1]]:
            reply = self.client.ask("kinship", pedigree=pedigree, a=name, b="A")
            if parent := self.parents.get(batch):
                expected = ("1/2" if parent == "A" else "0/1", self.revisions[pedigree])
                assert (reply.get("kinship"), reply.get("revision")) == expected, reply
            else:
                assert reply.get("reason") in ["no_such_plant", "no_such_pedigree"], reply

    def upload(self, size):
        names = tuple(self.rng.randbytes(50).hex() for _ in range(size))
        return self.change("upload", (f"rye {len(self.parents) // 10}", names), "A")

    def change_at_random(self):
        batch = self.rng.choice([batch for batch, parent in self.parents.items() if parent])
        match self.rng.choice(["upload", "correct", "remove"]):
            case "upload":
                self.upload(self.rng.choice(SIZES))
            case "correct":
                self.change("correct", batch, "B" if self.parents[batch] == "A" else "A")
            case "remove":
                self.change("remove", batch, None)


@check_with_seeds(3)
def every_change_says_truly_whether_it_was_saved(seed):
    memory = ["32M", "48M", "96M"][seed]
    with running_server(STET_MEMORY=memory):
        breeder = Breeder(seed)
        sizes = itertools.cycle(SIZES)
        while breeder.outcomes["unavailable"] + breeder.outcomes["server_full"] < 6:
            breeder.upload(next(sizes))
        for _ in range(30):
            breeder.change_at_random()

    with running_server(STET_MEMORY=memory):
        breeder.reconnect()
        for _ in range(15):
            breeder.change_at_random()
        for batch in breeder.parents:
            breeder.check(batch)
    assert breeder.outcomes["unavailable"], breeder.outcomes


run_checks()

#!/usr/bin/env python3
"""Runs the built server with too little memory for all that it's asked to do."""
import random

from harness import (
    Client, at_once, check_with_seeds, population, run_checks, running_server, scored,
)

WIDE = population([2000] * 10)


@check_with_seeds(6)
def a_call_is_answered_as_on_a_large_server_or_else_is_unavailable(seed):
    """That goes for `too_large` too, so it can't depend on the server's memory or on other calls."""
    rng = random.Random(seed)
    call_memory, memory = [8, 48, 1024][seed % 3], rng.randrange(100, 160)

    def drawn_call():
        candidates = scored(rng.sample(WIDE[-2000:], rng.choice([20, 100])))
        return rng.choice([
            ("kinship", dict(a=candidates[0]["name"], b=candidates[1]["name"])),
            ("search", dict(candidates=candidates, below="1/8", count=300)),
            ("plan", dict(candidates=candidates, below="1/8", crosses=50, uses=1)),
        ])

    with running_server():
        Client().upload("wide", WIDE)

    calls = [drawn_call() for _ in range(3)]
    with running_server(call_memory):
        expected = at_once("wide", calls)
    with running_server(call_memory, STET_MEMORY=f"{memory}M"):
        for (pairs, end), (all_pairs, right_end) in zip(at_once("wide", calls), expected):
            if end.get("reason") == "unavailable" and 3 * call_memory > memory // 2:
                assert pairs == all_pairs[: len(pairs)], seed
            else:
                assert (end, pairs) == (right_end, all_pairs), (seed, end, right_end)


run_checks()

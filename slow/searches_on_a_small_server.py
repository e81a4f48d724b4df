#!/usr/bin/env python3
"""Runs wide searches at once on a server with a memory limit."""
import pathlib
import sys

sys.path.append(str(pathlib.Path(__file__).parent.parent / "test"))
from harness import Client, at_once, check, population, run_checks, running_server, scored

WIDE = population([2000] * 10)


@check
def three_searches_that_each_fit_are_paused_or_unavailable():
    with running_server():
        Client().upload("wide", WIDE)

    search = ("search", dict(candidates=scored(WIDE[-200:]), below="1/8", count=3000))
    for memory, have_room in [("2G", True), ("400M", False)]:
        with running_server(STET_MEMORY=memory):
            replies = at_once("wide", [search] * 3)
        ends = [(end.get("reason"), end.get("pairs")) for _, end in replies]
        assert set(ends) <= {(None, 3000), ("unavailable", None)}, ends
        assert (("unavailable", None) not in ends) == have_room, ends


run_checks()

#!/usr/bin/env python3
"""Runs the built server with too little memory for all that it's asked to do."""
import concurrent.futures

from harness import Client, population, running_server, scored

WIDE = population([2000] * 10)


def at_once(calls):
    """Each call has a connection of its own, which stays open until all have replied."""
    clients = [Client() for _ in calls]
    with concurrent.futures.ThreadPoolExecutor(len(calls)) as tools:
        asked = [
            tools.submit(client.ask_for_all, call, pedigree="wide", **fields)
            for client, (call, fields) in zip(clients, calls)
        ]
    for client in clients:
        client.close()
    return [each.result() for each in asked]


def three_searches_that_each_fit_are_paused_or_unavailable():
    search = ("search", dict(candidates=scored(WIDE[-200:]), below="1/8", count=3000))
    for memory, have_room in [("2G", True), ("400M", False)]:
        with running_server(STET_MEMORY=memory):
            ends = [(end.get("reason"), end.get("pairs")) for _, end in at_once([search] * 3)]
        assert set(ends) <= {(None, 3000), ("unavailable", None)}, ends
        assert (("unavailable", None) not in ends) == have_room, ends


with running_server():
    Client().upload("wide", WIDE)

three_searches_that_each_fit_are_paused_or_unavailable()

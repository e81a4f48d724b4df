#!/usr/bin/env python3
"""Fills a server of 300 MB and then removes plants, which takes over a minute and 2 GB of disk."""
import itertools
import pathlib
import sys

sys.path.append(str(pathlib.Path(__file__).parent.parent / "test"))
from harness import MAX_PLANTS_IN_CHANGE, Client, check, founder, run_checks, running_server


def names_in(batch):
    return [str(batch * MAX_PLANTS_IN_CHANGE + n).zfill(100) for n in range(MAX_PLANTS_IN_CHANGE)]


def upload_until_unavailable():
    client = Client()
    for number in itertools.count():
        pedigree, batch = divmod(number, 20)
        reply = client.ask("upload", pedigree=str(pedigree), plants=list(map(founder, names_in(batch))))
        if reply["reply"] != "saved":
            assert (reply["reply"], reply["reason"]) == ("refused", "unavailable"), reply
            return


def remove_and_compare(batch):
    client, names = Client(), names_in(batch)
    reply = client.ask("remove", pedigree="0", plants=names)
    assert reply.get("reason") in [None, "unavailable", "server_full"], reply
    if reply["reply"] == "closing":
        client = Client()
    for name in names:
        found = client.ask("kinship", pedigree="0", a=name, b=name)
        assert found.get("reason") == ("no_such_plant" if reply["reply"] == "saved" else None), found


@check
def a_removal_says_whether_it_was_saved_before_and_after_a_restart():
    with running_server(STET_MEMORY="300M"):
        upload_until_unavailable()
        remove_and_compare(0)

    with running_server(STET_MEMORY="300M"):
        remove_and_compare(1)


run_checks()

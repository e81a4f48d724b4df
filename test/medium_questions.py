#!/usr/bin/env python3
"""Asks the built server medium questions while it's busy with slow ones."""
import itertools

from harness import (
    MAX_PLANTS_IN_PEDIGREE, Client, check_on_a_new_server, clone, founder, population, request_line,
    run_checks, scored,
)

WIDE = population([200] * 25)
EVERYDAY = population([50] * 15) + [founder("A"), founder("B")]
LINE = [founder(0)] + [clone(n, n - 1) for n in range(1, MAX_PLANTS_IN_PEDIGREE)]
PEDIGREES = {"wide": WIDE, "everyday": EVERYDAY, "line": LINE}

SLOW = [{"pedigree": "wide", "a": str(n), "b": str(n + 1)} for n in range(4_920, 5_000, 2)]
MEDIUM = {"pedigree": "everyday", "a": "748", "b": "749"}
QUICK = {"pedigree": "everyday", "a": "A", "b": "B"}

# With one core, a single slow trace leaves no helper thread free, whatever machine this is.
check_on_one_core = check_on_a_new_server(STET_CORES="1")


def client_with(*pedigrees):
    client = Client()
    for pedigree in pedigrees:
        client.upload(pedigree, PEDIGREES[pedigree])
    return client


def kinship_lines(questions):
    """Each question's id is its position."""
    return b"".join(request_line(id, "kinship", **fields) for id, fields in enumerate(questions))


@check_on_one_core
def a_medium_question_passes_slow_ones_and_a_quick_one_passes_both():
    client, questions = client_with("wide", "everyday"), SLOW + [MEDIUM, QUICK]
    client.socket.sendall(kinship_lines(questions))
    replies = [client.receive() for _ in questions]

    order = [reply["id"] for reply in replies]
    assert order[0] == 41 and order[1:].index(40) < 10, order
    for reply in replies:
        assert reply["reply"] == "kinship", reply
        assert {**reply, "id": 0} == client.ask("kinship", **questions[reply["id"]])


@check_on_one_core
def a_correction_reaches_a_medium_question_in_line_and_spares_the_slow_ones():
    client = client_with("wide", "everyday")
    correction = request_line(41, "correct", pedigree="everyday", plants=[founder(749)])
    client.socket.sendall(kinship_lines(SLOW + [MEDIUM]) + correction)
    replies = []
    while not {(40, "kinship"), (41, "saved")} <= {(r["id"], r["reply"]) for r in replies}:
        replies.append(client.receive())
        assert replies[-1]["reply"] != "refused", replies
    if replies[-1]["id"] == 40:
        assert (replies[-1]["kinship"], replies[-1]["revision"]) == ("0/1", 2), replies

    # By the time that one more has finished, all that are running have looked for corrections.
    replies += client.receive_through("kinship")
    assert all(reply["reply"] == "kinship" for reply in replies if reply["id"] < 40), replies
    client.close()


@check_on_one_core
def a_medium_question_of_any_kind_passes_slow_calls_of_any_kind():
    # A call may be slow for its arithmetic, or for the number of plants that it has to trace.
    slow_calls = [
        ("kinship", SLOW[0]),
        ("kinship", {"pedigree": "line", "a": "0", "b": LINE[-1]["name"]}),
        ("search", {"pedigree": "wide", "candidates": scored(WIDE[-200:]), "below": "0"}),
        ("search", {"pedigree": "line", "candidates": scored(LINE[-2:]), "below": "0"}),
    ]
    medium_questions = [
        MEDIUM,
        {"pedigree": "wide", "a": "1998", "b": "1999"},  # two thirds of the arithmetic allowed
        {"pedigree": "line", "a": "0", "b": "9999"},  # at the limit on plants
    ]

    client, ahead = client_with("wide", "everyday", "line"), range(1, 13)
    for (call, slow), medium in itertools.product(slow_calls, medium_questions):
        requests = [request_line(id, call, **slow) for id in ahead]
        client.socket.sendall(b"".join(requests) + request_line(0, "kinship", **medium))
        passed = client.cancel_after_reply_to(0, ahead)
        # The slow ones don't stop meanwhile, so on a busy machine the first few may finish.
        assert passed >= 8, (call, slow["pedigree"], medium, passed)


@check_on_one_core
def a_correction_restarts_the_medium_tries_that_it_affects():
    # The first spends most of its try on arithmetic, and the second on its trace.
    for pedigree, a, spared, corrected in [("wide", 1997, 1998, 1999), ("line", 0, 9998, 9999)]:
        client, plants = client_with(pedigree), [corrected, spared] * 50
        questions = [{"pedigree": pedigree, "a": str(a), "b": str(b)} for b in plants]
        before = client.ask("kinship", **questions[1])["kinship"]
        correction = request_line(100, "correct", pedigree=pedigree, plants=[founder(corrected)])
        client.socket.sendall(kinship_lines(questions) + correction)

        *early, saved = client.receive_through("saved")
        late = [r for _ in questions[len(early) :] for r in client.receive_through("kinship")]
        assert {plants[r["id"]] for r in late if r["reply"] == "restarted"} == {corrected}, late
        for reply in late:
            if reply["reply"] != "restarted":
                kinship = "0/1" if plants[reply["id"]] == corrected else before
                assert (reply["kinship"], reply["revision"]) == (kinship, saved["revision"]), reply


run_checks()

#!/usr/bin/env python3
"""Asks the built server medium questions while it's busy with slow ones."""
from harness import Client, founder, population, request_line, running_server

WIDE = population([200] * 25)
EVERYDAY = population([50] * 15)

SLOW = [{"pedigree": "wide", "a": str(n), "b": str(n + 1)} for n in range(4_920, 5_000, 2)]
MEDIUM = {"pedigree": "everyday", "a": "748", "b": "749"}
QUICK = {"pedigree": "everyday", "a": "A", "b": "B"}


def kinship_lines(questions):
    """Each question's id is its position."""
    return b"".join(request_line(id, "kinship", **fields) for id, fields in enumerate(questions))


def a_medium_question_passes_slow_ones_and_a_quick_one_passes_both():
    client, questions = Client(), SLOW + [MEDIUM, QUICK]
    client.socket.sendall(kinship_lines(questions))
    replies = [client.receive() for _ in questions]

    order = [reply["id"] for reply in replies]
    assert order[0] == 41 and order[1:].index(40) < 10, order
    for reply in replies:
        assert reply["reply"] == "kinship", reply
        assert {**reply, "id": 0} == client.ask("kinship", **questions[reply["id"]])


def a_correction_reaches_a_medium_question_in_line_and_spares_the_slow_ones():
    client = Client()
    correction = request_line(41, "correct", pedigree="everyday", plants=[founder(749)])
    client.socket.sendall(kinship_lines(SLOW + [MEDIUM]) + correction)
    replies = [reply for _ in range(41) for reply in client.receive_through("kinship")]

    assert all(reply["reply"] == "kinship" for reply in replies if reply["id"] < 40), replies
    last = [reply for reply in replies if reply["id"] >= 40][-1]
    if last["id"] == 40:
        assert (last["kinship"], last["revision"]) == ("0/1", 2), last


with running_server():
    Client().upload("wide", WIDE)
    Client().upload("everyday", EVERYDAY + [founder("A"), founder("B")])
    a_medium_question_passes_slow_ones_and_a_quick_one_passes_both()
    a_correction_reaches_a_medium_question_in_line_and_spares_the_slow_ones()

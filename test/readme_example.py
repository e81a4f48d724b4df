#!/usr/bin/env python3
"""Runs README.md's example and its conversation, which have to give just the replies shown."""
import re
import socket
import subprocess

from harness import PORT, PROJECT, Client, check_on_a_new_server, run_checks

README = (PROJECT / "README.md").read_text()


def block(language):
    [text] = re.findall(f"```{language}\n(.*?)```", README, re.DOTALL)
    return text


@check_on_a_new_server()
def the_example_and_the_conversation_after_it_run_as_shown():
    [port_shown] = re.findall(r"--port (\d+)", block("sh"))
    example = block("bash").replace(f"/{port_shown}\n", f"/{PORT}\n")
    printed = subprocess.check_output(["bash", "-e", "-c", example], text=True, timeout=60)
    assert printed == block("json"), printed

    client, conversation = Client(), re.findall(r"^    ([<>]) (.*\n)", README, re.MULTILINE)
    assert conversation
    for mark, line in conversation:
        if mark == ">":
            client.socket.sendall(line.encode())
        else:
            assert (reply := client.lines.readline().decode()) == line, reply
    client.socket.shutdown(socket.SHUT_WR)
    assert client.lines.read() == b""


run_checks()

#!/usr/bin/env python3
"""usage: ask.py PORT COMMAND...

Sends one command to the notebook on this machine, and prints the reply."""
import socket
import sys


def ask(port, command):
    with socket.create_connection(("127.0.0.1", port), timeout=300) as connection:
        connection.sendall(f"{command}\n".encode())
        reply = ""
        for line in connection.makefile(encoding="utf-8"):
            if line == "\n":
                return reply.rstrip()
            reply += line
    raise ConnectionError("the reply was cut short")


if __name__ == "__main__":
    if len(sys.argv) < 2:
        sys.exit(__doc__)
    print(ask(int(sys.argv[1]), " ".join(sys.argv[2:])))

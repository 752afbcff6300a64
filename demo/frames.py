#!/usr/bin/env python3
"""frames.py PORT: plays a client or a worker by hand.

Sends each line that you type as a frame, and prints each frame that arrives.
"""
import socket
import sys
import threading


def send_lines(connection):
    for line in sys.stdin:
        body = line.rstrip("\n").encode()
        connection.sendall(len(body).to_bytes(4, "big") + body)


connection = socket.create_connection(("127.0.0.1", int(sys.argv[1])))
threading.Thread(target=send_lines, args=[connection], daemon=True).start()
incoming = connection.makefile("rb")
while size := incoming.read(4):
    print(incoming.read(int.from_bytes(size, "big")).decode(errors="replace"), flush=True)

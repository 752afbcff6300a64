#!/usr/bin/env python3
"""lines.py PORT: plays an administrator by hand, where there's no nc.

Sends each line that you type, and prints each line that arrives.
"""
import socket
import sys
import threading


def send_lines(connection):
    for line in sys.stdin:
        connection.sendall(line.encode())


connection = socket.create_connection(("127.0.0.1", int(sys.argv[1])))
threading.Thread(target=send_lines, args=[connection], daemon=True).start()
for line in connection.makefile():
    print(line, end="", flush=True)

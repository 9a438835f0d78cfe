"""Plays a client of the chat example. Usage: python3 examples/peer.py dist/chat"""

import os
import socket
import subprocess
import sys

CONTINUATION, TEXT, BINARY, CLOSE, PING, PONG = 0, 1, 2, 8, 9, 10


def frame(opcode, payload, is_final=True):
    size, mask = len(payload), os.urandom(4)
    if size < 126:
        length = bytes([0x80 | size])
    elif size < 1 << 16:
        length = b"\xfe" + size.to_bytes(2, "big")
    else:
        length = b"\xff" + size.to_bytes(8, "big")
    masked = bytes(byte ^ mask[at % 4] for at, byte in enumerate(payload))
    return bytes([0x80 * is_final | opcode]) + length + mask + masked


def connect(program, stdout=None):
    ours, theirs = socket.socketpair()
    with theirs:
        return ours, subprocess.Popen([program], stdin=theirs, stdout=stdout)


def read_to_end(connection):
    return b"".join(iter(lambda: connection.recv(1 << 16), b""))


if __name__ == "__main__":
    connection, daemon = connect(sys.argv[1])
    with connection:
        connection.sendall(
            frame(TEXT, b"Hello, ", is_final=False)
            + frame(PING, b"hi")
            + frame(CONTINUATION, b"world")
            + frame(CLOSE, (1000).to_bytes(2, "big") + b"bye")
            + frame(TEXT, b"too late")
        )
        replies = read_to_end(connection)
    daemon.wait()
    print("replies:", replies.hex(" "))

"""Plays two clients of the room example. Usage: python3 examples/guests.py dist/room"""

import socket
import subprocess
import sys

from peer import CLOSE, TEXT, frame, read_to_end


def enter(program, count):
    ours, theirs = zip(*(socket.socketpair() for _ in range(count)))
    numbers = [connection.fileno() for connection in theirs]
    room = subprocess.Popen([program, *map(str, numbers)], pass_fds=numbers)
    for connection in theirs:
        connection.close()
    return ours, room


if __name__ == "__main__":
    guests, room = enter(sys.argv[1], 2)
    for guest, name, text in zip(guests, ["Ann", "Bob"], [b"Hi", b"Oh"]):
        with guest:
            guest.sendall(frame(TEXT, text) + frame(CLOSE, (1000).to_bytes(2, "big")))
            print(name, "got:", read_to_end(guest).hex(" "))
    room.wait()

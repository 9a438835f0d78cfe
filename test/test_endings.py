"""Tests how the examples end a connection. hosts.sh builds them and runs this."""

import socket
import subprocess
import time
import unittest
from concurrent.futures import ThreadPoolExecutor
from contextlib import ExitStack, contextmanager

from hearing import PONG, heard_by
from peer import CLOSE, PING, TEXT, frame

ROOM = "tmp/hosts/room"
A_FEW_SECONDS = 6
UNMASKED = b"\x81\x00"


def tcp():
    with socket.create_server(("127.0.0.1", 0)) as server:
        return socket.create_connection(server.getsockname()), server.accept()[0]


@contextmanager
def serving(program, connect, count):
    """Gives the running program and its peers, and expects it to end once they have hung up."""
    ours, theirs = zip(*(connect() for _ in range(count)))
    numbers = [connection.fileno() for connection in theirs]
    daemon = subprocess.Popen([program, *map(str, numbers)], pass_fds=numbers)
    try:
        with ExitStack() as stack:
            for guest, connection in zip(ours, theirs):
                connection.close()
                stack.enter_context(guest).settimeout(60)
            yield daemon, *ours
        assert daemon.wait(A_FEW_SECONDS) == 0
    finally:
        daemon.kill()
        daemon.wait()


def closing(code):
    return CLOSE, code.to_bytes(2, "big")


def say_lines(talker, lines):
    echoes = heard_by(talker)
    for at in range(0, len(lines), 500):
        batch = lines[at : at + 500]
        talker.sendall(b"".join(frame(*line) for line in batch))
        assert [next(echoes) for _ in batch] == batch


def read_slowly(guest, pace, seconds, talk):
    """Returns all that comes but the pongs for "p", and talks each second until the closing frame.

    It reads `pace` bytes of payload a second for that many seconds, and then as fast as it can.
    """
    start, heard, size, turns = time.monotonic(), [], 0, 0
    for opcode, payload in heard_by(guest):
        if (opcode, payload) != (PONG, b"p"):
            heard.append((opcode, payload))
        size += len(payload)
        if (wait := start + min(size / pace, seconds) - time.monotonic()) > 0:
            time.sleep(wait)
        if opcode != CLOSE and time.monotonic() >= start + turns:
            talk(guest)
            turns += 1
    return heard


def pings(guest):
    guest.sendall(frame(PING, b"p"))


def a_full_peer_gets_its_1008():
    lines = [(TEXT, b"%120d" % number) for number in range(100_000)]
    with serving(ROOM, tcp, 2) as (_, talker, idler):
        say_lines(talker, lines)
        *heard, last = read_slowly(idler, 2000 * 120, 6, pings)
    assert heard and heard == lines[: len(heard)] and last == closing(1008)


def a_refused_peer_gets_every_line_and_its_1002():
    lines = [(TEXT, b"%120d" % number) for number in range(20_000)]
    with serving(ROOM, tcp, 2) as (_, talker, idler):
        say_lines(talker, lines)
        idler.sendall(UNMASKED)
        assert read_slowly(idler, 2000 * 120, 6, pings) == [*lines, closing(1002)]


def a_closed_peer_that_never_hangs_up_is_dropped():
    with serving(ROOM, tcp, 1) as (room, guest):
        guest.sendall(frame(*closing(1000)))
        assert list(heard_by(guest)) == [closing(1000)]
        assert room.wait(A_FEW_SECONDS) == 0


class Endings(unittest.TestCase):
    def side_by_side(self, cases):
        """Each case is a function and its arguments, and spends most of its time waiting."""
        with ThreadPoolExecutor(len(cases)) as pool:
            runs = [pool.submit(*case) for case in cases]
        for case, run in zip(cases, runs):
            with self.subTest(" ".join(getattr(part, "__name__", str(part)) for part in case)):
                run.result()

    def test_the_room_with_a_slow_peer_that_pings_and_one_that_stays(self):
        self.side_by_side(
            [
                (a_full_peer_gets_its_1008,),
                (a_refused_peer_gets_every_line_and_its_1002,),
                (a_closed_peer_that_never_hangs_up_is_dropped,),
            ]
        )


unittest.main()

"""Tests how the examples end a connection. hosts.sh builds them and runs this."""

import socket
import time
import unittest
from concurrent.futures import ThreadPoolExecutor
from contextlib import suppress
from itertools import product

from harness import A_FEW_SECONDS, CHAT, MAX_MESSAGE_SIZE, ROOM, closing, heard_by
from harness import say_largest_messages, say_lines, serving, tcp, unix
from peer import BINARY, CLOSE, PING, PONG, TEXT, frame

UNMASKED = b"\x81\x00"


def fill_the_queue(talker):
    """Says more than the room and a socket can hold for a peer that isn't reading."""
    return say_largest_messages(talker, 12)


def read_slowly(guest, pace, seconds, talk):
    """Returns all that comes but the pongs for "p", and talks each second until the closing frame.

    It reads `pace` bytes of payload a second for that many seconds, and then as fast as it can.
    """
    start, heard, size, turns = time.monotonic(), [], 0, 0
    for opcode, payload in heard_by(guest):
        if (opcode, payload) != (PONG, b"p"):
            heard.append((opcode, payload))
        size += len(payload)
        if (wait := start + min(size / pace, seconds) - time.monotonic()) > 0:
            time.sleep(wait)
        if opcode != CLOSE and time.monotonic() >= start + turns:
            talk(guest)
            turns += 1
    return heard


def keeps_quiet(guest):
    pass


def pings(guest):
    guest.sendall(frame(PING, b"p"))


def chats(guest):
    guest.sendall(frame(BINARY, bytes(20_000)))


def closes(guest):
    guest.sendall(frame(*closing(1001)))


def babbles(guest):
    guest.sendall(b"\xff" * 1000)


def hangs_up_its_side(guest):
    # This fails once the other side has hung up too.
    with suppress(OSError):
        guest.shutdown(socket.SHUT_WR)


TALK = keeps_quiet, pings, chats, closes, babbles, hangs_up_its_side
# What a peer can send to be given a closing frame with each code.
LAST_WORDS = {
    1000: frame(*closing(1000)),
    1002: UNMASKED,
    1009: frame(BINARY, bytes(MAX_MESSAGE_SIZE + 1)),
}
SOCKETS = tcp, unix
EVERY_ENDING = (ROOM, CHAT), (1000, 1002), SOCKETS, TALK


def a_full_peer_gets_whole_lines_and_its_1008():
    with serving(ROOM, tcp, 2) as (_, talker, idler):
        lines = say_lines(talker, 100_000)
        *heard, last = read_slowly(idler, 2000 * 120, 6, pings)
    assert heard and heard == lines[: len(heard)] and last == closing(1008)


def a_refused_peer_gets_every_line_and_its_1002():
    with serving(ROOM, tcp, 2) as (_, talker, idler):
        lines = say_lines(talker, 20_000)
        idler.sendall(UNMASKED)
        assert read_slowly(idler, 2000 * 120, 6, pings) == [*lines, closing(1002)]


def a_slow_peer_gets_all_and_its_closing_frame(program, code, connect, talk):
    # The closing frame is soon written, but is still on its way when the few seconds are up.
    size = {tcp: 1_000_000, unix: 100_000}[connect]
    payloads = [b"%125d" % number for number in range(size // 125)]
    asked, answered = {ROOM: (TEXT, TEXT), CHAT: (PING, PONG)}[program]
    with serving(program, connect, 1) as (_, guest):
        guest.sendall(b"".join(frame(asked, payload) for payload in payloads) + LAST_WORDS[code])
        heard = read_slowly(guest, 10_000, A_FEW_SECONDS, talk)
    assert heard == [*((answered, payload) for payload in payloads), closing(code)]


def a_full_peer_gets_whole_messages_and_its_1008(connect, talk):
    with serving(ROOM, connect, 2) as (_, talker, idler):
        # Reading a whole message at once can grow the buffer until it holds all the rest. The peer is
        # then dropped, as README.md says, which another case tests.
        idler.setsockopt(socket.SOL_SOCKET, socket.SO_RCVBUF, 1 << 17)
        messages = fill_the_queue(talker)
        *heard, last = read_slowly(idler, 500_000, A_FEW_SECONDS, talk)
    assert heard and heard == messages[: len(heard)] and last == closing(1008)


def a_full_peer_that_pings_faster_than_it_reads_gets_its_1008(connect):
    def flood(guest, wire):
        with suppress(OSError):
            while True:
                guest.sendall(wire)

    with ThreadPoolExecutor(1) as pool, serving(ROOM, connect, 2) as (_, talker, idler):
        messages = fill_the_queue(talker)
        pool.submit(flood, idler, frame(PING, bytes(125)) * 1000)
        heard, deadline = [], time.monotonic() + 30
        for count, item in enumerate(heard_by(idler)):
            assert time.monotonic() < deadline
            if item != (PONG, bytes(125)):
                heard.append(item)
            if count % 100 == 0:
                time.sleep(0.01)
    *whole, last = heard
    assert whole and whole == messages[: len(whole)] and last == closing(1008)


def a_peer_that_never_hangs_up_is_dropped(program, code, connect, talk):
    with serving(program, connect, 1) as (daemon, guest):
        guest.sendall(LAST_WORDS[code])
        assert list(heard_by(guest)) == [closing(code)]
        deadline = time.monotonic() + A_FEW_SECONDS
        while daemon.poll() is None:
            assert time.monotonic() < deadline
            with suppress(ConnectionError):
                talk(guest)
            time.sleep(0.5)


def a_dropped_peer_can_still_read_what_its_system_has(program):
    payloads = [b"%125d" % number for number in range(100)]
    with serving(program, tcp, 1) as (daemon, guest):
        guest.sendall(b"".join(frame(PING, payload) for payload in payloads) + UNMASKED)
        assert daemon.wait(A_FEW_SECONDS) == 0
        with suppress(BrokenPipeError):
            while True:
                pings(guest)
        assert list(heard_by(guest)) == [*((PONG, payload) for payload in payloads), closing(1002)]


class Endings(unittest.TestCase):
    def side_by_side(self, cases):
        """Each case is a function and its arguments, and spends most of its time waiting."""
        with ThreadPoolExecutor(len(cases)) as pool:
            runs = [pool.submit(*case) for case in cases]
        for case, run in zip(cases, runs):
            with self.subTest(" ".join(getattr(part, "__name__", str(part)) for part in case)):
                run.result()

    def test_a_peer_that_is_many_lines_behind_and_pings_gets_its_closing_frame(self):
        self.side_by_side(
            [
                (a_full_peer_gets_whole_lines_and_its_1008,),
                (a_refused_peer_gets_every_line_and_its_1002,),
            ]
        )

    def test_a_peer_that_goes_on_reading_gets_everything_whatever_it_sends(self):
        self.side_by_side(
            [
                *product([a_slow_peer_gets_all_and_its_closing_frame], *EVERY_ENDING),
                *product([a_full_peer_gets_whole_messages_and_its_1008], SOCKETS, TALK),
                *product([a_full_peer_that_pings_faster_than_it_reads_gets_its_1008], SOCKETS),
            ]
        )

    def test_a_peer_that_has_had_everything_is_dropped_whatever_it_sends(self):
        self.side_by_side(
            [
                *product([a_peer_that_never_hangs_up_is_dropped], *EVERY_ENDING),
                (a_peer_that_never_hangs_up_is_dropped, ROOM, 1009, unix, keeps_quiet),
                *product([a_dropped_peer_can_still_read_what_its_system_has], [ROOM, CHAT]),
            ]
        )


unittest.main()

"""Tests what the chat example prints and replies. hosts.sh builds it and runs this."""

import socket
import subprocess
import sys
import tempfile
import threading
import unittest

from harness import CHAT, MAX_MESSAGE_SIZE, serving, unix
from peer import BINARY, CLOSE, CONTINUATION, PING, TEXT, frame, read_to_end


def converse(wire, head_start=0):
    """Returns what the daemon printed and replied, and whether the sender was held up at first."""
    with tempfile.TemporaryFile() as printed:
        with serving(CHAT, unix, 1, printed) as (_, connection):

            def send():
                connection.sendall(wire)
                connection.shutdown(socket.SHUT_WR)

            sender = threading.Thread(target=send)
            sender.start()
            sender.join(head_start)
            was_held_up = sender.is_alive()
            replies = read_to_end(connection)
            sender.join()
        printed.seek(0)
        return printed.read().decode(), replies, was_held_up


def hang_up_at_once(wire, printed):
    def already_hung_up():
        ours, theirs = unix()
        with ours:
            ours.sendall(wire)
        return ours, theirs

    with serving(CHAT, already_hung_up, 1, printed):
        pass


def hang_up_with_a_reply_unread(wire, printed):
    with serving(CHAT, unix, 1, printed) as (_, connection):
        connection.sendall(frame(PING, b""))
        connection.recv(1, socket.MSG_PEEK)
        connection.sendall(wire)


def stop_reading(wire, printed):
    with serving(CHAT, unix, 1, printed) as (_, connection):
        connection.shutdown(socket.SHUT_RD)
        connection.sendall(wire)


def heard(leave, wire):
    """Returns what the daemon printed, for a peer that sends and leaves."""
    with tempfile.TemporaryFile() as printed:
        leave(wire, printed)
        printed.seek(0)
        return printed.read().decode()


class Chat(unittest.TestCase):
    def test_the_demo(self):
        printed = subprocess.check_output([sys.executable, "-B", "examples/peer.py", CHAT])
        self.assertEqual(
            printed,
            b"text: Hello, world\nclosed: 1000 bye\nreplies: 8a 02 68 69 88 02 03 e8\n",
        )

    def test_a_message_at_the_limit_and_one_over_it(self):
        start = frame(BINARY, bytes(MAX_MESSAGE_SIZE - 1), is_final=False)
        wire = start + frame(CONTINUATION, b"a") + start + frame(CONTINUATION, b"ab")[:2]
        printed, replies, _ = converse(wire)
        self.assertEqual(printed, f"binary: {MAX_MESSAGE_SIZE} bytes\nrefused: too big\n")
        self.assertEqual(replies, b"\x88\x02\x03\xf1")

    def test_a_peer_that_is_slow_to_read_gets_every_reply(self):
        payloads = [b"%125d" % number for number in range(40_000)]
        pings = b"".join(frame(PING, payload) for payload in payloads)
        wire = frame(TEXT, b"a", False) + pings + frame(CONTINUATION, b"b") + frame(CLOSE, b"")
        printed, replies, was_held_up = converse(wire, head_start=0.5)
        self.assertTrue(was_held_up)
        self.assertEqual(printed, "text: ab\nclosed: 1005\n")
        self.assertTrue(replies == b"".join(b"\x8a\x7d" + p for p in payloads) + b"\x88\x00")

    def test_a_zero_byte_cuts_off_neither_a_text_nor_a_reason(self):
        printed, _, _ = converse(frame(TEXT, b"a\0b") + frame(CLOSE, b"\x03\xe8c\0d"))
        self.assertEqual(printed, "text: a\0b\nclosed: 1000 c\0d\n")

    def test_empty_messages_and_a_newline_are_printed_as_they_are(self):
        messages = (TEXT, b""), (BINARY, b""), (TEXT, b"a\nb"), (TEXT, b"\xff")
        printed, replies, _ = converse(b"".join(frame(*message) for message in messages))
        self.assertEqual(printed, "text: \nbinary: 0 bytes\ntext: a\nb\nrefused: invalid\n")
        self.assertEqual(replies, b"\x88\x02\x03\xef")

    def test_a_connection_that_drops_in_a_message(self):
        printed, replies, _ = converse(frame(PING, b"") + frame(TEXT, b"cut off")[:-1])
        self.assertEqual((printed, replies), ("dropped without a closing frame\n", b"\x8a\x00"))

    def test_a_peer_that_hangs_up_without_its_replies_is_still_heard(self):
        long_enough_for_two_reads = frame(BINARY, bytes(20_000))
        wire = frame(PING, b"") + long_enough_for_two_reads + frame(CLOSE, b"\x03\xe8bye")
        self.assertEqual(heard(hang_up_at_once, wire), "binary: 20000 bytes\nclosed: 1000 bye\n")

    def test_all_that_a_peer_sent_is_heard_however_and_whenever_it_leaves(self):
        steps = [
            (b"", ""),
            (frame(TEXT, b"one"), "text: one\n"),
            (frame(TEXT, b"t", False), ""),
            (frame(PING, b"?"), ""),
            (frame(CONTINUATION, b"wo"), "text: two\n"),
            (frame(BINARY, bytes(20_000)), "binary: 20000 bytes\n"),
            # These are owed more replies than the example lets wait.
            (frame(PING, bytes(125)) * 700, ""),
            (frame(TEXT, b"three"), "text: three\n"),
        ]
        endings = [
            (b"", "dropped without a closing frame\n"),
            (frame(PING, b"cut off")[:-1], "dropped without a closing frame\n"),
            (frame(CLOSE, b"\x03\xe9bye"), "closed: 1001 bye\n"),
            (b"\xff", "refused: invalid\n"),
        ]
        for leave in hang_up_at_once, hang_up_with_a_reply_unread, stop_reading:
            for count in range(1, len(steps) + 1):
                for ending in endings:
                    frames, lines = zip(*steps[:count], ending)
                    with self.subTest(leave.__name__, count=count, ending=ending):
                        self.assertEqual(heard(leave, b"".join(frames)), "".join(lines))


unittest.main()

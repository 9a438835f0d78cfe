"""Tests what the room example relays, and to whom. hosts.sh builds it and runs this."""

import subprocess
import sys
import unittest
from concurrent.futures import ThreadPoolExecutor, wait
from socket import SO_SNDBUF, SOL_SOCKET

from harness import ROOM, closing, heard_by, say_largest_messages, say_lines, serving, unix
from peer import BINARY, CLOSE, CONTINUATION, PING, PONG, TEXT, frame, read_to_end


class Room(unittest.TestCase):
    def test_the_demo(self):
        printed = subprocess.check_output([sys.executable, "-B", "examples/guests.py", ROOM])
        self.assertEqual(
            printed,
            b"Ann got: 81 02 48 69 88 02 03 e8\nBob got: 81 02 48 69 81 02 4f 68 88 02 03 e8\n",
        )

    def test_it_says_how_to_use_it_if_it_has_no_sockets(self):
        run = subprocess.run([ROOM], capture_output=True)
        self.assertEqual((run.returncode, run.stdout, run.stderr), (2, b"", b"usage: room SOCKET...\n"))

    def test_a_message_is_relayed_ahead_of_a_close_and_only_its_sender_gets_the_pong(self):
        with serving(ROOM, unix, 2) as (_, a, b):
            message = frame(TEXT, b"He", is_final=False) + frame(PING, b"p") + frame(CONTINUATION, b"llo")
            a.sendall(message + frame(*closing(1000)))
            self.assertEqual(read_to_end(a).hex(" "), "8a 01 70 81 05 48 65 6c 6c 6f 88 02 03 e8")
            b.sendall(frame(*closing(1000)))
            self.assertEqual(read_to_end(b).hex(" "), "81 05 48 65 6c 6c 6f 88 02 03 e8")

    def test_invalid_text_is_not_relayed_and_ends_only_its_sender(self):
        with serving(ROOM, unix, 2) as (_, a, b):
            a.sendall(frame(TEXT, b"ok") + frame(TEXT, b"a\xff"))
            self.assertEqual(read_to_end(a).hex(" "), "81 02 6f 6b 88 02 03 ef")
            b.sendall(frame(TEXT, b"Hi") + frame(*closing(1000)))
            self.assertEqual(read_to_end(b).hex(" "), "81 02 6f 6b 81 02 48 69 88 02 03 e8")

    def test_peers_that_talk_at_once_all_hear_the_same(self):
        with serving(ROOM, unix, 4) as (_, *guests):
            said = [[b"%d says %d" % (who, n) for n in range(5000)] for who in range(4)]

            def talk(guest, texts):
                for text in texts:
                    guest.sendall(frame(TEXT, text))
                heard = heard_by(guest)
                return [next(heard) for _ in range(4 * 5000)]

            with ThreadPoolExecutor(4) as pool:
                first, *others = pool.map(talk, guests, said)
            self.assertTrue(others == [first] * 3)
            for who, texts in enumerate(said):
                theirs = [item for item in first if item[1].startswith(b"%d " % who)]
                self.assertTrue(theirs == [(TEXT, text) for text in texts])

    def test_a_peer_that_falls_behind_is_closed_with_1008_and_the_room_goes_on(self):
        with serving(ROOM, unix, 2) as (_, talker, idler):
            messages = say_largest_messages(talker, 8)

            # Once the echo is back, the room has read the ping that was sent before it.
            idler.sendall(frame(PING, b"alive") + frame(TEXT, b"too late"))
            talker.sendall(frame(TEXT, b"still here"))
            self.assertEqual(next(heard_by(talker)), (TEXT, b"still here"))

            # The socket has taken the start of the first, so that one stays and the rest are discarded.
            expected = [(PONG, b"alive"), messages[0], closing(1008)]
            self.assertTrue(list(heard_by(idler)) == expected)

    def test_a_peer_that_has_been_closed_gets_about_1_mib_of_pongs(self):
        with serving(ROOM, unix, 2) as (_, talker, idler):
            messages = say_largest_messages(talker, 8)

            idler.sendall(frame(PING, bytes(125)) * 20_000)
            heard, pong = list(heard_by(idler)), (PONG, bytes(125))
            self.assertTrue([item for item in heard[:-1] if item != pong] == [messages[0]])
            self.assertIn(heard.count(pong), range(8257, 8401))
            self.assertEqual(heard[-1], closing(1008))

    def test_a_peer_that_is_behind_but_not_full_misses_nothing(self):
        with serving(ROOM, unix, 2) as (_, talker, idler):
            # The socket takes the start of the first, so four of them fit in the send limit.
            messages = say_largest_messages(talker, 4)

            idler.sendall(frame(CLOSE, b""))
            self.assertTrue(list(heard_by(idler)) == [*messages, (CLOSE, b"")])

    def test_a_stalled_peer_reads_only_what_its_socket_took_before_the_closing_frame(self):
        with serving(ROOM, unix, 2) as (_, talker, idler):
            lines = say_lines(talker, 50_000)

            *heard, last = heard_by(idler)
            self.assertEqual(last, closing(1008))
            self.assertTrue(heard == lines[: len(heard)])
            # A socket's last write may take it past the size of its buffer.
            self.assertLess(122 * len(heard), 2 * idler.getsockopt(SOL_SOCKET, SO_SNDBUF))

    def test_a_peer_that_pings_and_does_not_read_holds_up_only_itself(self):
        with serving(ROOM, unix, 2) as (_, pinger, talker):
            pings = frame(PING, bytes(125)) * 60_000 + frame(CLOSE, b"")
            with ThreadPoolExecutor(1) as pool:
                sending = pool.submit(pinger.sendall, pings)
                self.assertFalse(wait([sending], 0.5).done)
                talker.sendall(frame(PING, b"me") + frame(CLOSE, b""))
                self.assertEqual(list(heard_by(talker)), [(PONG, b"me"), (CLOSE, b"")])
                heard = list(heard_by(pinger))
            self.assertTrue(heard == [(PONG, bytes(125))] * 60_000 + [(CLOSE, b"")])

    def test_what_a_peer_said_is_relayed_however_it_leaves(self):
        for ending in b"", frame(TEXT, b"cut off")[:-1], frame(CLOSE, b""), b"\xff":
            with serving(ROOM, unix, 2) as (_, leaver, listener):
                messages = [(TEXT, b""), (BINARY, bytes(50_000)), (TEXT, b"bye")]
                leaver.sendall(b"".join(frame(*message) for message in messages) + ending)
                leaver.close()
                heard = heard_by(listener)
                self.assertTrue([next(heard) for _ in messages] == messages)
                listener.sendall(frame(CLOSE, b""))
                self.assertEqual(list(heard), [(CLOSE, b"")])


unittest.main()

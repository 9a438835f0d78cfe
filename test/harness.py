"""What the tests of the examples share: starting one, and playing its peers."""

import socket
import subprocess
from contextlib import ExitStack, contextmanager

from peer import BINARY, CLOSE, CONTINUATION, TEXT, frame

# hosts.sh builds these.
CHAT, ROOM = "tmp/hosts/chat", "tmp/hosts/room"
MAX_MESSAGE_SIZE = 1 << 20
A_FEW_SECONDS = 6


def tcp():
    """Returns a peer's end of a new connection, and the example's."""
    with socket.create_server(("127.0.0.1", 0)) as server:
        return socket.create_connection(server.getsockname(), timeout=60), server.accept()[0]


def unix():
    ours, theirs = socket.socketpair()
    ours.settimeout(60)
    return ours, theirs


@contextmanager
def serving(program, connect, count, stdout=subprocess.DEVNULL):
    """Gives the running program and its peers, and expects it to end once they have hung up."""
    ours, theirs = zip(*(connect() for _ in range(count)))
    # Chat serves its standard input, and the room its arguments.
    if program == CHAT:
        daemon = subprocess.Popen([CHAT], stdin=theirs[0], stdout=stdout)
    else:
        numbers = [connection.fileno() for connection in theirs]
        daemon = subprocess.Popen([ROOM, *map(str, numbers)], pass_fds=numbers, stdout=stdout)
    try:
        with ExitStack() as stack:
            for guest, connection in zip(ours, theirs):
                connection.close()
                stack.callback(guest.close)
            yield daemon, *ours
        assert daemon.wait(A_FEW_SECONDS) == 0
    finally:
        daemon.kill()
        daemon.wait()


def closing(code):
    return CLOSE, code.to_bytes(2, "big")


def heard_by(guest):
    """Yields the opcode and payload of each whole message or control frame, until the end."""
    with guest.makefile("rb") as stream:
        kind, joined = None, b""
        while header := stream.read(2):
            opcode, size = header[0] & 0x7F, header[1]
            if size >= 126:
                size = int.from_bytes(stream.read({126: 2, 127: 8}[size]), "big")
            payload = stream.read(size)
            assert len(payload) == size
            if opcode >= CLOSE:
                yield opcode, payload
                continue
            assert (opcode == CONTINUATION) == (kind is not None)
            kind, joined = kind or opcode, joined + payload
            if header[0] & 0x80:
                yield kind, joined
                kind, joined = None, b""
        assert kind is None


def say_lines(talker, count):
    """Says that many short lines to the room, checks their echoes, and returns them."""
    lines, echoes = [(TEXT, b"%120d" % number) for number in range(count)], heard_by(talker)
    for at in range(0, count, 500):
        batch = lines[at : at + 500]
        talker.sendall(b"".join(frame(*line) for line in batch))
        assert [next(echoes) for _ in batch] == batch
    return lines


# Masking these is slow, so it's only done once.
LARGEST_MESSAGES = [(BINARY, bytes([number]) * MAX_MESSAGE_SIZE) for number in range(12)]
LARGEST_FRAMES = [frame(*message) for message in LARGEST_MESSAGES]


def say_largest_messages(talker, count):
    """Says that many messages of the largest size to the room, checks their echoes, and returns them."""
    echoes = heard_by(talker)
    for at in range(count):
        talker.sendall(LARGEST_FRAMES[at])
        assert next(echoes) == LARGEST_MESSAGES[at]
    return LARGEST_MESSAGES[:count]

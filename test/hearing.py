"""Reads what the examples send."""

from peer import CLOSE, CONTINUATION

PONG = 10


def heard_by(guest):
    """Yields the opcode and payload of each whole message or control frame, until the end."""
    with guest.makefile("rb") as stream:
        kind, joined = None, b""
        while header := stream.read(2):
            opcode, size = header[0] & 0x7F, header[1]
            if size >= 126:
                size = int.from_bytes(stream.read({126: 2, 127: 8}[size]), "big")
            payload = stream.read(size)
            assert len(payload) == size
            if opcode >= CLOSE:
                yield opcode, payload
                continue
            assert (opcode == CONTINUATION) == (kind is not None)
            kind, joined = kind or opcode, joined + payload
            if header[0] & 0x80:
                yield kind, joined
                kind, joined = None, b""
        assert kind is None

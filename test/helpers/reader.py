"""A small client, which fails if the server breaks a rule. The scripts import it, and run by
itself, it reads one page and prints the session."""
import hashlib
import socket
import sys
import zlib

MAX_LINE_BYTES = 4096


def fingerprint(payload):
    return hashlib.sha256(payload).hexdigest()[:16]


class Full(Exception):
    """The server has no room for another reader."""


class Reader:
    def __init__(self, address):
        self.address = address
        self.held = {"text": {}, "shape": {}}
        self.copies = {"text": {}, "shape": {}}  # payloads, by their fingerprints
        self.versions = {}

    def open(self, book):
        """Makes a new connection, and lists the pieces that are still good."""
        self.socket = socket.create_connection(self.address, timeout=50)
        self.socket.setsockopt(socket.IPPROTO_TCP, socket.TCP_NODELAY, 1)
        self.input = self.socket.makefile("rb")
        self.send(f"open {book}")
        words = self.receive()
        if words == ["bye", "full"]:
            raise Full

        reply, _, _, revision, text_count, _, edition, shape_count = words
        assert reply == "opened"
        self.piece_counts = {"text": int(text_count), "shape": int(shape_count)}
        for kind, version in [("text", revision), ("shape", edition)]:
            if self.versions.get(kind) != version:
                self.versions[kind], self.held[kind] = version, {}

            numbers = [str(number) for number in self.held[kind]]
            for at in range(0, len(numbers), 400):
                self.send(f"have {kind} {version} " + " ".join(numbers[at : at + 400]))
                assert self.receive() == ["ok"]

    def list_fingerprints(self, kind, fingerprints):
        """Returns the server's digit for each."""
        digits = []
        for at in range(0, len(fingerprints), 240):
            self.send(f"keep {kind} " + " ".join(fingerprints[at : at + 240]))
            reply, word = self.receive()
            assert reply == "kept"
            digits.append(word)

        return "".join(digits)

    def forget_all(self, kind):
        self.held[kind], self.copies[kind] = {}, {}
        self.send(self.longest_forget(kind))
        assert self.receive() == ["ok"]

    def longest_forget(self, kind):
        """Returns a line that names every piece as often as it has room to."""
        command, span = f"forget {kind}", f" 0-{self.piece_counts[kind] - 1}"
        return command + span * ((MAX_LINE_BYTES - len(command)) // len(span))

    def cost(self, first, last):
        """Returns a count and a size for each kind."""
        self.send(f"cost {first} {last}")
        reply, _, text_count, text_size, _, shape_count, shape_size = self.receive()
        assert reply == "cost"
        return {
            "text": [int(text_count), int(text_size)],
            "shape": [int(shape_count), int(shape_size)],
        }

    def read(self, first, last):
        """Returns each page's text, and the word for each of its characters."""
        self.send(f"read {first} {last}")
        return self.receive_pages(first, last)

    def receive_pages(self, first, last):
        self.sent_in_full = {"text": [0, 0], "shape": [0, 0]}
        pages = []
        while len(pages) <= last - first:
            kind, *fields = self.receive()
            if kind == "ready":
                number, first_piece, count = self.last_ready = tuple(map(int, fields))
                assert number == first + len(pages)
                pages.append(self.draw(range(first_piece, first_piece + count)))
            elif kind == "same":
                self.accept_same(*fields)
            else:
                self.accept_piece(kind, *fields)

        return pages

    def accept_piece(self, kind, number, size, checksum):
        payload = self.receive_payload(int(size))
        assert zlib.crc32(f"{kind} {number}\n".encode() + payload) == int(checksum, 16)
        self.copies[kind][fingerprint(payload)] = payload
        self.sent_in_full[kind][0] += 1
        self.sent_in_full[kind][1] += len(payload)
        self.acknowledge(kind, number, payload, checksum)

    def accept_same(self, kind, number, its_fingerprint):
        payload = self.copies[kind][its_fingerprint]
        checksum = zlib.crc32(f"{kind} {number}\n".encode() + payload)
        self.acknowledge(kind, number, payload, f"{checksum:08x}")

    def acknowledge(self, kind, number, payload, checksum):
        assert int(number) not in self.held[kind], f"{kind} {number} was sent again"
        words, rest = payload.decode().split("\n", 1)
        self.held[kind][int(number)] = (words.split(), rest)
        self.send(f"ack {kind} {number} {checksum}")

    def draw(self, piece_numbers):
        pieces = [self.held["text"][number] for number in piece_numbers]
        words = [word for piece_words, _ in pieces for word in piece_words]
        needed, seen = list(set(words) - {"+", "-"}), set()
        while needed:
            components, _ = self.held["shape"][int(needed.pop())]
            needed.extend(set(components) - seen)
            seen.update(components)

        return "".join(text for _, text in pieces), words

    def send(self, line):
        self.socket.sendall(line.encode() + b"\n")

    def receive(self):
        return self.input.readline().decode().split()

    def receive_payload(self, size):
        return self.input.read(size + 1)[:-1]


class PrintingReader(Reader):
    """Prints all that it's sent, and its own lines after a `>`."""

    def send(self, line):
        print(">", line)
        super().send(line)

    def receive(self):
        words = super().receive()
        print(*words)
        if not words or words[0] in ("error", "bye"):
            sys.exit(1)

        return words

    def receive_payload(self, size):
        payload = super().receive_payload(size)
        print(payload.decode())
        return payload


def main():
    if len(sys.argv) != 4:
        sys.exit(f"usage: python3 {sys.argv[0]} HOST:PORT BOOK PAGE")

    _, address, book, page = sys.argv
    host, port = address.rsplit(":", 1)
    reader = PrintingReader((host, int(port)))
    reader.open(book)
    reader.read(int(page), int(page))


if __name__ == "__main__":
    main()

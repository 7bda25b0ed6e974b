"""Runs the built library on ZIP files that Python wrote, and on the worst ones that fit in 64 MiB.

FETCH and MEMORY_TEST are the paths of the built programs."""
import contextlib
import functools
import io
import itertools
import os
import random
import subprocess
import tempfile
import unittest
import zipfile
import zlib

from fetching import LOOK_LIMIT, PROGRAM, download
from zip_writer import DOS, Entry, Pipe, deflate, handwritten_zip, python_zip

MIB = 1 << 20
CHUNK = 1 << 16

PASSED = "The rules allow archives.\nSaved.\n"
FOUND = "It contains a Linux program. The rules block programs.\nNot saved.\n"
UNCHECKED = "What's in it couldn't all be checked, because it's {}. The rules block programs.\nNot saved.\n"
TOO_LARGE = UNCHECKED.format("too large")
DAMAGED = UNCHECKED.format("damaged")

# A last block that stores an entry's first bytes, so that the gate has to find the stream's end too.
LAST_BLOCK = b"\1\4\0\xfb\xffPK\3\4"


@functools.cache
def unpacked_size(stream):
    unpacker, size = zlib.decompressobj(-15), 0
    with contextlib.suppress(zlib.error):
        for at in range(0, len(stream), 1024):
            size += len(unpacker.decompress(stream[at:at + 1024]))
    return size


def zip_of_streams(streams):
    """Makes an entry of each DEFLATE stream."""
    entries = [Entry(b"a", b"", DOS, stream, sizes=(len(stream), unpacked_size(stream))) for stream in streams]
    return handwritten_zip(*entries)


def then_a_gib_of_zeros(start):
    return deflate(start, ending=zlib.Z_FULL_FLUSH) + deflate(bytes(MIB), ending=zlib.Z_FULL_FLUSH) * 1024 + deflate(b"")


def filled_with(stream):
    return zip_of_streams([stream] * min(20_000, (LOOK_LIMIT - 22) // (len(stream) + 78)))


def blocks_of(bits):
    """Repeats a block, whose bits are given in the order that they're read, almost to the limit."""
    bits = bits.replace(" ", "")
    eight = int((bits * 8)[::-1], 2).to_bytes(len(bits), "little")
    return eight * ((LOOK_LIMIT - 200) // len(eight)) + b"\0\1\0\xfe\xff." + LAST_BLOCK


def peak_memory(contents):
    with tempfile.NamedTemporaryFile() as source:
        source.write(contents)
        source.flush()
        return int(subprocess.check_output([os.environ["MEMORY_TEST"], source.name], timeout=60))


class Zips(unittest.TestCase):
    def setUp(self):
        self.rng = random.Random(1)

    def expect(self, contents, words):
        outcome = download(contents, answer="y\n")
        self.assertEqual((outcome.words, outcome.errors), ("This file looks like a ZIP archive. " + words, ""))
        self.assertTrue(outcome.saved == (contents if words == PASSED else None))

    def test_each_way_of_writing_a_zip_file_is_read(self):
        methods = [zipfile.ZIP_STORED, zipfile.ZIP_DEFLATED]
        for method, output, is_zip64 in itertools.product(methods, [io.BytesIO, Pipe], [False, True]):
            with self.subTest(method=method, output=output, is_zip64=is_zip64):
                pack = functools.partial(python_zip, method=method, output=output, is_zip64=is_zip64, comment=b"A comment")
                harmless = {"node.js/": b"", "é.txt": b"Hello", "a.zip": pack({"b": b"GIF89a"})}
                self.expect(pack(harmless), PASSED)
                self.expect(pack({**harmless, "c": pack({"cat.jpg": PROGRAM})}), FOUND)
        self.expect(python_zip({"a": b"GIF89a"}, zipfile.ZIP_BZIP2), UNCHECKED.format("packed in an unfamiliar way"))

    def test_a_stream_is_damaged_just_when_zlib_says_so(self):
        for _ in range(500):
            text = bytes(self.rng.choices(b"aaaaabbbcdefgh", k=self.rng.randrange(200)))
            stream = bytearray(deflate(text, self.rng.randrange(10), self.rng.randrange(5)))
            stream[self.rng.randrange(len(stream))] ^= 1 << self.rng.randrange(8)
            try:
                unpacker = zlib.decompressobj(-15)
                unpacker.decompress(stream)
                words = PASSED if unpacker.eof and not unpacker.unused_data else DAMAGED
            except zlib.error:
                words = DAMAGED
            with self.subTest(stream=stream.hex()):
                self.expect(zip_of_streams([bytes(stream)]), words)

    def test_a_gib_of_zeros_passes_unless_it_begins_like_a_zip_file(self):
        self.expect(zip_of_streams([then_a_gib_of_zeros(b"")]), PASSED)
        self.expect(filled_with(then_a_gib_of_zeros(b"")), PASSED)
        self.expect(zip_of_streams([deflate(b"PK\3\4" + bytes(33 * MIB))] * 1000), TOO_LARGE)
        self.expect(zip_of_streams([deflate(b"PK\3\4" + bytes(31 * MIB))[:-1]] * 1000), DAMAGED)

    def test_the_most_bytes_and_symbols_to_unpack_do_not_stall_it(self):
        self.expect(filled_with(deflate(bytes(70_000))), PASSED)
        letters = bytes(self.rng.choices(b"aab", k=65_536))
        self.expect(filled_with(deflate(letters, 9, zlib.Z_HUFFMAN_ONLY, zlib.Z_FULL_FLUSH) + LAST_BLOCK), PASSED)

    def test_the_most_empty_blocks_do_not_stall_it(self):
        self.expect(zip_of_streams([blocks_of("0 10 0000000")]), PASSED)

    def test_the_most_huffman_codes_do_not_stall_it(self):
        # Symbol 0 has no code, and symbols 1 to 256 have 8 bits each.
        header = "0 01 00000 00000 1000 100 000 000 010 010"
        self.expect(zip_of_streams([blocks_of(f"{header} 10 11 {'011' * 42} 000 10 11111111")]), PASSED)

    def test_the_most_end_records_do_not_stall_it(self):
        self.expect(b"PK\3\4" + b"PK\5\6" * (LOOK_LIMIT // 4 - 1), DAMAGED)

    def test_looking_inside_keeps_to_the_memory_bound(self):
        def beside(padding, inner):
            return python_zip({"padding": padding, "inner": inner})

        def holding(size, stream):
            return zip_of_streams([deflate(bytes(size), level=0), stream])

        many = python_zip({str(number): b"" for number in range(19_990)}, zipfile.ZIP_DEFLATED)
        cases = [
            (holding(33 * MIB, deflate(beside(bytes(27 * MIB), many))), PASSED),
            (holding(17 * MIB, deflate(holding(17 * MIB, deflate(beside(bytes(29 * MIB), b""))))), PASSED),
            (holding(33 * MIB, then_a_gib_of_zeros(b"PK\3\4")), TOO_LARGE),
            (holding(0, deflate(holding(17 * MIB, then_a_gib_of_zeros(b"PK\3\4")))), TOO_LARGE),
            (zip_of_streams([deflate(b"")] * 19_999 + [then_a_gib_of_zeros(b"PK\3\4")]), TOO_LARGE),
        ]
        for index, (contents, words) in enumerate(cases):
            with self.subTest(index=index):
                self.expect(contents, words)
                peak = peak_memory(contents)
                self.assertTrue(60 * MIB < peak <= LOOK_LIMIT + CHUNK + 4 * MIB, peak)


if __name__ == "__main__":
    unittest.main()

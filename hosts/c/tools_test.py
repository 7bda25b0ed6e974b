"""Compares the built library with the ZIP tools on this machine, and leaves out any that's missing.

If a tool writes a program from a ZIP file, the gate has to refuse it. FETCH is the built caller."""
import concurrent.futures
import dataclasses
import itertools
import os
import pathlib
import shutil
import struct
import subprocess
import sys
import tempfile
import unittest
import zlib

STRICT = ["pictures=allow", "music=allow", "documents=allow", "archives=allow", "programs=block"]
ASKING = ["pictures=allow", "music=allow", "documents=allow", "programs=ask"]
DOS, UNIX = 0, 3
SEE_ZIP64 = 0xFFFFFFFF

UNPACKERS = ["unzip -qo ../a.zip", f"{sys.executable} -m zipfile -e ../a.zip .", "jar xf ../a.zip"]


def run(command, folder):
    subprocess.run(command, shell=True, cwd=folder, stdin=subprocess.DEVNULL, capture_output=True, timeout=60)


def installed(commands):
    return [command for command in commands if shutil.which(command.split()[0])]


def unpacked(contents, command):
    """Returns the name and the bytes of each file that the tool writes, whether or not it complains."""
    with tempfile.TemporaryDirectory() as folder:
        pathlib.Path(folder, "a.zip").write_bytes(contents)
        output = pathlib.Path(folder, "output")
        output.mkdir()
        run(command, output)
        return [(path.name, path.read_bytes()) for path in output.rglob("*") if path.is_file()]


def words_for(contents, name="a.zip", rules=STRICT):
    with tempfile.TemporaryDirectory() as folder:
        source = pathlib.Path(folder, "source")
        source.write_bytes(contents)
        command = [os.environ["FETCH"], "signatures.txt", source, source.with_name(name), *rules]
        return subprocess.run(command, input="n\n", capture_output=True, text=True, timeout=60).stdout


@dataclasses.dataclass
class Entry:
    name: bytes
    contents: bytes
    system: int = UNIX

    def fields(self):
        size = len(self.contents)
        return struct.pack("<5H3I2H", 20, 0, 0, 0, 33, zlib.crc32(self.contents), size, size, len(self.name), 0)

    def header(self):
        return b"PK\3\4" + self.fields() + self.name

    def written(self):
        return self.header() + self.contents

    def listing(self, at=0, comment=b""):
        place = struct.pack("<H8xI", len(comment), at)
        return b"PK\1\2" + bytes([20, self.system]) + self.fields() + place + self.name + comment


GAME = Entry(b"game", b"\x7fELF and so on")


def gives_the_game(contents, command):
    return any(written == GAME.contents for _, written in unpacked(contents, command))


def end(count, size, at):
    return b"PK\5\6" + struct.pack("<4x2H2I2x", count, count, size, at)


def zip64_end(count, size, at, disks=1):
    record = b"PK\6\6" + struct.pack("<Q2H8x4Q", 44, 45, 45, count, count, size, at)
    return record + b"PK\6\7" + struct.pack("<4xQI", at + size, disks)


def listed(body, *lines):
    return body + b"".join(lines) + end(len(lines), sum(map(len, lines)), len(body))


def zip_of(*entries):
    parts = [entry.written() for entry in entries]
    starts = itertools.accumulate(map(len, parts), initial=0)
    return listed(b"".join(parts), *map(Entry.listing, entries, starts))


def with_directory_in_comment(name):
    """Returns an entry and its listing. A tool that skips the 76 bytes of ZIP64 records finds the game."""
    notes = Entry(name, b" " * (46 - len(name)) + GAME.written())
    return notes.written(), notes.listing(comment=bytes(30 - len(name)) + GAME.listing(comment=bytes(76))[:-76])


def with_directory_in_data(name, at=0):
    """Returns an entry and its listing. A tool that passes over the last end record finds the game."""
    notes = Entry(name, b" " + zip_of(GAME))
    return notes.written(), notes.listing(at)


class Tools(unittest.TestCase):
    def expect_refused(self, contents):
        self.assertRegex(words_for(contents), "The rules block programs.\nNot saved.\n$")

    def expect_no_game_from(self, files):
        """Each tool unpacks each of these that the gate saves."""
        def tools_fooled_by(contents):
            if not words_for(contents).endswith("\nSaved.\n"):
                return []
            return [command for command in installed(UNPACKERS) if gives_the_game(contents, command)]

        with concurrent.futures.ThreadPoolExecutor(4) as pool:
            fooled = dict(zip(files, pool.map(tools_fooled_by, files.values())))
        self.assertFalse({case: tools for case, tools in fooled.items() if tools})

    def test_no_name_that_a_tool_writes_as_a_programs_is_saved(self):
        patterns = [b".b%cat", b".bat%c", b".bat%cx", b".ms%c"]
        endings = [pattern % byte for pattern in patterns for byte in range(256)]
        pieces = [b"", b";", b"1", b"/", b"\\", b".", b"..", b"\1", b"\0"]
        endings += [b".bat" + b"".join(some) for some in itertools.product(pieces, repeat=3)]
        choices = itertools.product(endings, [DOS, UNIX])
        entries = [Entry(b"%d" % n + ending, b"%d" % n, system) for n, (ending, system) in enumerate(choices)]

        written = [file for command in installed(UNPACKERS) for file in unpacked(zip_of(*entries), command)]
        programs = {int(number) for name, number in written if name.endswith((".bat", ".msi"))}
        self.assertGreater(len(programs), 100)
        for number in programs:
            with self.subTest(name=entries[number].name):
                self.expect_refused(zip_of(entries[number]))

    def test_a_zip64_file_with_a_second_directory_is_stopped(self):
        def counting_no_disks(name):
            body, line = with_directory_in_comment(name)
            return body + line + zip64_end(1, len(line), len(body), disks=0) + end(1, len(line), len(body))

        def with_a_byte_after(name):
            body, line = with_directory_in_data(name)
            return body + line + zip64_end(1, len(line), len(body)) + end(1, len(line), SEE_ZIP64) + b"\0"

        for build in [counting_no_disks, with_a_byte_after]:
            with self.subTest(build.__name__):
                self.assertRegex(words_for(build(b"n.txt")), "it's damaged. The rules block programs.\nNot saved.")
                words = words_for(build(b"word/document.xml"), "a.docx", ASKING)
                self.assertRegex(words, "Word document.*Approval is needed for archives and programs.\nAllow it")

    def test_no_byte_of_the_zip64_records_sends_a_tool_to_another_directory(self):
        body, line = with_directory_in_comment(b"n.txt")
        ending = zip64_end(1, len(line), len(body)) + end(1, len(line), len(body))
        self.expect_no_game_from({
            at: body + line + ending[:at] + bytes([byte ^ 1]) + ending[at + 1:] for at, byte in enumerate(ending)
        })

    def test_no_start_or_ending_sends_a_tool_to_an_earlier_end_record(self):
        files = {}
        for case in itertools.product([b"", b"PK\7\x08"], [False, True], [0, 1], [b"", b".", b".."]):
            front, is_zip64, comment_size, rest = case
            body, line = with_directory_in_data(b"n.txt", len(front))
            place = 1, len(line), len(front + body)
            ending = zip64_end(*place) * is_zip64 + end(*place)[:-2] + struct.pack("<H", comment_size)
            files[case] = front + body + line + ending + rest
        self.expect_no_game_from(files)


if __name__ == "__main__":
    unittest.main()

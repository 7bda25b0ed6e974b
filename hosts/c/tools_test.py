"""Compares the built library with the ZIP tools on this machine, and leaves out any that's missing.

If a tool writes a program from a ZIP file, the gate has to refuse it. FETCH is the built caller."""
import concurrent.futures
import itertools
import pathlib
import random
import shutil
import struct
import subprocess
import sys
import tempfile
import unittest
import zlib

from fetching import ASKING, download
from zip_writer import DOS, SEE_ZIP64, UNIX, Entry, deflate, end, handwritten_zip, listed, zip64_end, zip64_field

GAME = Entry(b"game", b"\x7fELF and so on")
UNPACKERS = ["unzip -qo ../a.zip", f"{sys.executable} -m zipfile -e ../a.zip .", "jar xf ../a.zip", "jar x < ../a.zip"]


def run(command, folder):
    subprocess.run(command, shell=True, cwd=folder, stdin=subprocess.DEVNULL, capture_output=True, timeout=60)


def installed(commands):
    return [command for command in commands if shutil.which(command.split()[0])]


def unpacked(contents, command):
    """Returns the name and the bytes of each file that the tool writes, whether or not it complains."""
    with tempfile.TemporaryDirectory() as folder:
        pathlib.Path(folder, "a.zip").write_bytes(contents)
        output = pathlib.Path(folder, "output")
        output.mkdir()
        run(command, output)
        return [(path.name, path.read_bytes()) for path in output.rglob("*") if path.is_file()]


def gives_the_game(contents, command):
    return any(
        written == GAME.contents or written.startswith(b"PK") and gives_the_game(written, command)
        for _, written in unpacked(contents, command)
    )


def with_directory_in_comment(name):
    """Returns an entry and its listing. A tool that skips the 76 bytes of ZIP64 records finds the game."""
    notes = Entry(name, b" " * (46 - len(name)) + GAME.written())
    return notes.written(), notes.listing(comment=bytes(30 - len(name)) + GAME.listing(comment=bytes(76))[:-76])


def with_directory_in_data(name, at=0):
    """Returns an entry and its listing. A tool that passes over the last end record finds the game."""
    notes = Entry(name, b" " + handwritten_zip(GAME))
    return notes.written(), notes.listing(at)


class Tools(unittest.TestCase):
    def expect_refused(self, contents):
        self.assertRegex(download(contents).words, "The rules block programs.\nNot saved.\n$")

    def expect_no_game_from(self, files):
        """Each tool unpacks each of these that the gate saves."""
        def tools_fooled_by(contents):
            if not download(contents).words.endswith("\nSaved.\n"):
                return []
            return [command for command in installed(UNPACKERS) if gives_the_game(contents, command)]

        with concurrent.futures.ThreadPoolExecutor(4) as pool:
            fooled = dict(zip(files, pool.map(tools_fooled_by, files.values())))
        self.assertFalse({case: tools for case, tools in fooled.items() if tools})

    def test_no_name_that_a_tool_writes_as_a_programs_is_saved(self):
        patterns = [b".b%cat", b".bat%c", b".bat%cx", b".ms%c"]
        endings = [pattern % byte for pattern in patterns for byte in range(256)]
        pieces = [b"", b";", b"1", b"/", b"\\", b".", b"..", b"\1", b"\0"]
        endings += [b".bat" + b"".join(some) for some in itertools.product(pieces, repeat=3)]
        choices = itertools.product(endings, [DOS, UNIX])
        entries = [Entry(b"%d" % n + ending, b"%d" % n, system) for n, (ending, system) in enumerate(choices)]

        written = [file for command in installed(UNPACKERS) for file in unpacked(handwritten_zip(*entries), command)]
        programs = {int(number) for name, number in written if name.endswith((".bat", ".msi"))}
        self.assertGreater(len(programs), 100)
        for number in programs:
            with self.subTest(name=entries[number].name):
                self.expect_refused(handwritten_zip(entries[number]))

    def test_a_zip64_file_with_a_second_directory_is_stopped(self):
        def counting_no_disks(name):
            body, line = with_directory_in_comment(name)
            return body + line + zip64_end(1, len(line), len(body), disks=0) + end(1, len(line), len(body))

        def with_a_byte_after(name):
            body, line = with_directory_in_data(name)
            return body + line + zip64_end(1, len(line), len(body)) + end(1, len(line), SEE_ZIP64) + b"\0"

        for build in [counting_no_disks, with_a_byte_after]:
            with self.subTest(build.__name__):
                self.assertRegex(download(build(b"n.txt")).words, "it's damaged. The rules block programs.\nNot saved.")
                words = download(build(b"word/document.xml"), "a.docx", ASKING).words
                self.assertRegex(words, "Word document.*Approval is needed for archives and programs.\nAllow it")

    def test_no_byte_of_the_zip64_records_sends_a_tool_to_another_directory(self):
        body, line = with_directory_in_comment(b"n.txt")
        ending = zip64_end(1, len(line), len(body)) + end(1, len(line), len(body))
        self.expect_no_game_from({
            at: body + line + ending[:at] + bytes([byte ^ 1]) + ending[at + 1:] for at, byte in enumerate(ending)
        })

    def test_no_start_or_ending_sends_a_tool_to_an_earlier_end_record(self):
        files = {}
        for case in itertools.product([b"", b"PK\7\x08"], [False, True], [0, 1], [b"", b".", b".."]):
            front, is_zip64, comment_size, rest = case
            body, line = with_directory_in_data(b"n.txt", len(front))
            place = 1, len(line), len(front + body)
            ending = zip64_end(*place) * is_zip64 + end(*place)[:-2] + struct.pack("<H", comment_size)
            files[case] = front + body + line + ending + rest
        self.expect_no_game_from(files)

    def test_no_stated_size_ends_an_inner_zip_file_at_another_directory(self):
        body, line = with_directory_in_data(b"n.txt")
        inner = listed(body, line)
        longer = listed(inner, GAME.listing(inner.index(GAME.header())))
        files = {}
        for other, method, place in itertools.product([body, longer], ["stored", "deflated"], ["header", "listing", "both"]):
            data = max(inner, other, key=len)
            right = Entry(b"in.zip", inner, stream=deflate(data) if method == "deflated" else b"")
            wrong = right.but(contents=other)
            header = (right if place == "listing" else wrong).header()
            listing = (right if place == "header" else wrong).listing()
            files[len(other), method, place] = listed(header + (right.stream or data), listing)
        self.expect_no_game_from(files)

    def test_no_header_sends_a_tool_into_the_next_entry(self):
        first, notes = Entry(b"a.txt", b"hi"), Entry(b"n.txt", b" " + GAME.written())
        long = first.but(contents=b"hi" + notes.header() + b" ")
        size = len(long.contents)
        headers = {
            "plain": long,
            "two fields": long.but(sizes=(SEE_ZIP64, SEE_ZIP64), extra=zip64_field(2, 2) + zip64_field(size, size)),
            "spare number": long.but(sizes=(SEE_ZIP64, 2), extra=zip64_field(size, size)),
        }
        starts = {case: entry.header() + b"hi" for case, entry in headers.items()}
        self.expect_no_game_from({
            case: listed(start + notes.written(), first.listing(), notes.listing(len(start)))
            for case, start in starts.items()
        })

    def test_no_spare_zip64_number_sends_a_tool_to_another_header(self):
        # After a size of exactly SEE_ZIP64, unzip takes the next entry's offset from 8 bytes further on.
        first = Entry(b"a.txt", bytes(70_000), stream=deflate(bytes(70_000)))
        first = first.but(sizes=(len(first.stream), SEE_ZIP64), extra=zip64_field(SEE_ZIP64))
        notes = Entry(b"n.txt", b" " + GAME.written())
        body = first.written() + notes.written()
        right, wrong = len(first.written()), body.index(GAME.header())
        extras = [zip64_field(right, wrong), zip64_field(right) + struct.pack("<Q", wrong)]
        self.expect_no_game_from({
            extra: listed(body, first.listing(), notes.but(extra=extra).listing(SEE_ZIP64)) for extra in extras
        })

    def test_no_stream_ends_at_an_unlisted_entry_before_or_after_its_stated_end(self):
        files, notes = {}, Entry(b"n.txt", b" ", is_late=True)
        for text in [b"hi", bytes(70_000)]:
            real = Entry(b"a.txt", text, stream=deflate(text), is_late=True)
            body = real.header() + real.stream + real.checksum_and_sizes() + GAME.written()
            for excess in range(18):
                files[len(text), excess] = listed(body, real.but(sizes=(len(real.stream) + excess, len(text))).listing())

            # The last block stores the stated late sizes, the next entry's header and a byte of its data.
            size = 16 + len(notes.header()) + 1
            stated = real.but(stream=deflate(text, ending=zlib.Z_FULL_FLUSH) + struct.pack("<BHH", 1, size, size ^ 0xFFFF))
            rest = stated.late_sizes() + notes.header() + b" "
            real_sizes = real.but(contents=text + rest, stream=stated.stream + rest).late_sizes()
            files[len(text), "runs on"] = handwritten_zip(stated, notes.but(contents=b" " + real_sizes + GAME.written()))
        self.expect_no_game_from(files)

    def test_what_ordinary_tools_write_is_never_damaged(self):
        writers = [f"zip -qr {flags} ../a.zip ." for flags in ["", "-0", "-fz", "-fd", "-s 10m", "-0 -fz -s 10m", "-z"]]
        writers += [f"zip -qr {flags} - . | cat > ../a.zip" for flags in ["", "-0", "-0 -P secret"]]
        writers += ["zip -q ../a.zip - < cat.jpg", "zip -q < cat.jpg | cat > ../a.zip", "streamzip < cat.jpg > ../a.zip"]
        writers += ["jar cMf ../a.zip .", "jar c0Mf ../a.zip .", f"{sys.executable} -m zipfile -c ../a.zip ."]
        for command in installed(writers):
            with self.subTest(command), tempfile.TemporaryDirectory() as folder:
                archive, source = pathlib.Path(folder, "a.zip"), pathlib.Path(folder, "source")
                (source / "node.js").mkdir(parents=True)
                (source / "empty").touch()
                (source / "notes.txt").write_text("Hello. " * 20_000)
                (source / "cat.jpg").write_bytes(b"\xff\xd8\xff" + random.Random(1).randbytes(299_997))
                for _ in range(2):  # The second holds the first.
                    run(command, source)
                    self.assertIn("with a password" if "-P" in command else "\nSaved.", download(archive.read_bytes()).words)
                    archive.rename(source / "in.zip")


if __name__ == "__main__":
    unittest.main()

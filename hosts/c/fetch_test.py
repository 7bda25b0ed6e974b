"""Runs the built caller on files that other programs wrote. FETCH is the caller's path."""
import filecmp
import gzip
import io
import itertools
import os
import pathlib
import random
import subprocess
import tarfile
import tempfile
import unittest
import wave
import zipfile

from fetching import ALL_BUT_PROGRAMS, ASKING, BLOCKING, LOOK_LIMIT, PROGRAM, download, run_fetch
from zip_writer import python_zip

NOISE = bytes(range(256)) * 1000


def zip_named(*names):
    return python_zip({**dict.fromkeys(names, NOISE[:5000]), "padding": NOISE})


def tar_of(name):
    file = io.BytesIO()
    with tarfile.open(fileobj=file, mode="w") as archive:
        archive.addfile(tarfile.TarInfo(name))
    return file.getvalue()


def recording():
    file = io.BytesIO()
    with wave.open(file, "wb") as sound:
        sound.setparams((1, 2, 8000, 0, "NONE", ""))
        sound.writeframes(NOISE)
    return file.getvalue()


class Fetch(unittest.TestCase):
    def setUp(self):
        folder = tempfile.TemporaryDirectory()
        self.addCleanup(folder.cleanup)
        self.folder = pathlib.Path(folder.name)
        self.source = self.folder / "source"

    def expect(self, contents, name, rules, answer, is_saved, words):
        outcome = download(contents, name, rules, answer)
        self.assertEqual((outcome.exit_code, outcome.errors), (0 if is_saved else 1, ""))
        self.assertIn(words, outcome.words)
        self.assertEqual(outcome.saved, contents if is_saved else None)

    def test_allowed_files_come_out_unchanged(self):
        self.expect(recording(), "a.wav", ASKING, "", True, "a WAV recording. The rules allow music.\nSaved.")
        self.expect(zip_named("word/document.xml"), "a.docx", ASKING, "", True, "a Word document.")

    def test_the_parent_decides_about_a_program(self):
        question = "Approval is needed for programs.\nAllow it? [y/N]\n"
        self.expect(PROGRAM, "approved", ASKING, "y\n", True, question + "Saved.")
        self.expect(PROGRAM, "denied", ASKING, "n\n", False, question + "Not saved.")
        self.expect(PROGRAM, "unanswered", ASKING, "", False, question + "Not saved.")

    def test_a_piped_download_cannot_approve_itself(self):
        script = "#!/bin/sh\n".ljust(1 << 16, "#") + "y\n"
        run = run_fetch("/dev/stdin", self.folder / "game", ASKING, script)
        self.assertEqual((run.returncode, (self.folder / "game").exists()), (1, False))

    def test_with_no_parent_only_allowed_files_are_saved_however_the_streams_are_set_up(self):
        saved = self.folder / "saved"
        inputs = ['fetch "$SOURCE" </dev/null', 'fetch "$SOURCE" <&-', 'fetch "$SOURCE" <"$SOURCE"',
                  'fetch /dev/stdin <"$SOURCE"', 'cat "$SOURCE" | fetch /dev/stdin',
                  'cat "$SOURCE" | fetch /dev/fd/3 3<&0']
        fetch = f'fetch() {{ "$FETCH" signatures.txt "$1" "$SAVED" {" ".join(ASKING)}; }}'
        names = {**os.environ, "SOURCE": self.source, "SAVED": saved}
        starts = [b"GIF89a", b"#!", b"#!\n", b""]
        for line, closed, start in itertools.product(inputs, ["", ">&-", "2>&-"], starts):
            with self.subTest(line=line, closed=closed, start=start):
                contents = start + b"y\n" * 100_000
                self.source.write_bytes(contents)
                saved.unlink(missing_ok=True)
                run = subprocess.run(f"{fetch}; {line} {closed}", shell=True, env=names, capture_output=True, timeout=60)
                self.assertEqual(run.returncode, 0 if start == b"GIF89a" else 1)
                self.assertEqual(saved.read_bytes() if saved.exists() else None, contents if start == b"GIF89a" else None)

    def test_no_name_gets_a_blocked_program_through(self):
        for name in ["cat.jpg", "song.mp3", "essay.docx", "plain", os.fsdecode(b"\xff.png")]:
            for contents in [PROGRAM, zip_named("META-INF/MANIFEST.MF", "word/document.xml")]:
                self.expect(contents, name, BLOCKING, "y\n", False, "The rules block programs.\nNot saved.")

    def test_an_archive_with_a_document_in_it_is_still_an_archive(self):
        contents = python_zip({"manual.docx": zip_named("word/document.xml"), "game": PROGRAM})
        for name in ["a.zip", "a.docx", "a"]:
            self.expect(contents, name, BLOCKING + ["archives=block"], "y\n", False, "looks like a ZIP archive.")

    def test_order_and_padding_never_change_a_zip_files_type_within_the_look_limit(self):
        entries = {
            "word/document.xml": ("a Word document", True),
            "xl/workbook.xml": ("an Excel workbook", True),
            "ppt/presentation.xml": ("a PowerPoint presentation", True),
            "META-INF/MANIFEST.MF": ("a Java program", False),
            "AndroidManifest.xml": ("an Android app", False),
            "AppxManifest.xml": ("a Windows app package", False),
            "xl/vbaProject.bin": ("an Office file with macros", False),
        }

        def padded(order, size):
            return python_zip({name: bytes(size if name == "docProps/padding" else 0) for name in order})

        for entry, (description, is_saved) in entries.items():
            for order in itertools.permutations([entry, "[Content_Types].xml", "docProps/padding"]):
                for size in [1 << 10, 1 << 17, 1 << 20, LOOK_LIMIT]:
                    with self.subTest(order=order, size=size):
                        contents = padded(order, size - len(padded(order, 0)))
                        self.expect(contents, "a", ALL_BUT_PROGRAMS, "", is_saved, f"This file looks like {description}.")

    def test_a_large_workbook_is_saved_unless_it_has_macros(self):
        def workbook(*last_parts):
            names = ["[Content_Types].xml", "xl/workbook.xml", "xl/worksheets/sheet1.xml", *last_parts]
            sheet = random.Random(1).randbytes(2 << 20)
            return python_zip({name: sheet if "sheet1" in name else b"" for name in names}, zipfile.ZIP_DEFLATED)

        self.expect(workbook(), "a.xlsx", BLOCKING, "", True, "This file looks like an Excel workbook.")
        self.expect(workbook("xl/vbaProject.bin"), "a.xls", BLOCKING, "y\n", False,
                    "This file looks like an Office file with macros.")

    def test_a_zip_file_past_the_look_limit_may_be_a_program(self):
        contents = zip_named("word/document.xml").ljust(LOOK_LIMIT + 1, b"\0")
        words = "What's in it couldn't all be checked, because it's too large."
        self.expect(contents, "refused.docx", BLOCKING, "y\n", False, words + " The rules block programs.")
        self.expect(contents, "approved.docx", ASKING, "y\n", True, words + " Approval is needed for archives and programs.")

    def test_a_file_of_two_types_gets_the_stricter_rule(self):
        self.expect(tar_of("GIF89a"), "a.gif", ASKING, "", False, "It also looks like a tar archive.")

    def test_a_category_with_no_rule_waits(self):
        self.expect(gzip.compress(NOISE), "a.gz", ASKING, "", False, "Approval is needed for archives.")

    def test_an_unknown_or_empty_file_waits(self):
        self.expect(NOISE, "noise.jpg", ASKING, "", False, "Approval is needed for unknown types.")
        self.expect(b"", "empty", ASKING, "y\n", True, "Approval is needed for unknown types.")

    def test_a_large_file_streams_through(self):
        with self.source.open("wb") as file:
            file.write(recording())
            file.truncate(256 << 20)
        self.assertEqual(run_fetch(self.source, self.folder / "long.wav", ASKING).returncode, 0)
        self.assertTrue(filecmp.cmp(self.source, self.folder / "long.wav", shallow=False))

    def test_an_existing_file_is_left_alone(self):
        self.source.write_bytes(recording())
        (self.folder / "a.wav").write_text("mine")
        self.assertEqual(run_fetch(self.source, self.folder / "a.wav", ASKING).returncode, 2)
        self.assertEqual((self.folder / "a.wav").read_text(), "mine")

    def test_a_bad_rule_or_table_is_reported(self):
        run = run_fetch(self.source, self.folder / "a", ["program=block"])
        self.assertEqual((run.returncode, run.stderr), (2, "rule 1 names a category that isn't in the table\n"))
        self.source.write_text("nonsense")
        run = run_fetch(self.source, self.folder / "a", [], table=self.source)
        self.assertEqual((run.returncode, run.stderr), (2, "line 1 of the table: expected `type`\n"))


if __name__ == "__main__":
    unittest.main()

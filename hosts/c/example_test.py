"""Checks that README.md shows example.c as it is, and what it prints. EXAMPLE is the built program."""
import os
import pathlib
import subprocess
import unittest


class Example(unittest.TestCase):
    def test_the_example_runs_as_shown(self):
        readme = pathlib.Path("README.md").read_text()
        source = pathlib.Path("hosts/c/example.c").read_text()
        printed = subprocess.check_output([os.environ["EXAMPLE"]], text=True, timeout=60)
        self.assertIn(f"```c\n{source}```", readme)
        self.assertIn(f"```text\n{printed}```", readme)


if __name__ == "__main__":
    unittest.main()

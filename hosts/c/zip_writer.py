"""Writes ZIP files for the tests, with Python's zipfile, or by hand where it wouldn't write them so."""
import dataclasses
import io
import itertools
import struct
import zipfile
import zlib

DOS, UNIX = 0, 3
SEE_ZIP64 = 0xFFFFFFFF


class Pipe(io.BytesIO):
    """Makes zipfile write each entry's sizes after its data."""

    def seek(self, *_):
        raise OSError


def python_zip(entries, method=zipfile.ZIP_STORED, output=io.BytesIO, is_zip64=False, comment=b""):
    """Has zipfile write a dict of names and contents."""
    file = output()
    with zipfile.ZipFile(file, "w", method) as archive:
        archive.comment = comment
        for name, contents in entries.items():
            with archive.open(name, "w", force_zip64=is_zip64) as entry:
                entry.write(contents)
    return file.getvalue()


def deflate(contents, level=9, strategy=zlib.Z_DEFAULT_STRATEGY, ending=zlib.Z_FINISH):
    packer = zlib.compressobj(level, wbits=-15, strategy=strategy)
    return packer.compress(contents) + packer.flush(ending)


@dataclasses.dataclass
class Entry:
    name: bytes
    contents: bytes
    system: int = UNIX
    stream: bytes = b""  # If there is one, the entry is deflated.
    is_late: bool = False
    sizes: tuple = ()  # The packed and unpacked sizes to state, if not the real ones.
    extra: bytes = b""

    def but(self, **changes):
        return dataclasses.replace(self, **changes)

    def data(self):
        return self.stream or self.contents

    def checksum_and_sizes(self):
        return struct.pack("<3I", zlib.crc32(self.contents), *(self.sizes or (len(self.data()), len(self.contents))))

    def fields(self, sizes):
        start = struct.pack("<5H", 20, 8 * self.is_late, 8 if self.stream else 0, 0, 33)
        return start + sizes + struct.pack("<2H", len(self.name), len(self.extra))

    def header(self):
        sizes = bytes(12) if self.is_late else self.checksum_and_sizes()
        return b"PK\3\4" + self.fields(sizes) + self.name + self.extra

    def late_sizes(self):
        return b"PK\7\x08" + self.checksum_and_sizes() if self.is_late else b""

    def written(self):
        return self.header() + self.data() + self.late_sizes()

    def listing(self, at=0, comment=b""):
        fields = self.fields(self.checksum_and_sizes()) + struct.pack("<H8xI", len(comment), at)
        return b"PK\1\2" + bytes([20, self.system]) + fields + self.name + self.extra + comment


def zip64_field(*numbers):
    return struct.pack(f"<2H{len(numbers)}Q", 1, 8 * len(numbers), *numbers)


def end(count, size, at):
    return b"PK\5\6" + struct.pack("<4x2H2I2x", count, count, size, at)


def zip64_end(count, size, at, disks=1):
    record = b"PK\6\6" + struct.pack("<Q2H8x4Q", 44, 45, 45, count, count, size, at)
    return record + b"PK\6\7" + struct.pack("<4xQI", at + size, disks)


def listed(body, *lines):
    return body + b"".join(lines) + end(len(lines), sum(map(len, lines)), len(body))


def handwritten_zip(*entries):
    parts = [entry.written() for entry in entries]
    starts = itertools.accumulate(map(len, parts), initial=0)
    return listed(b"".join(parts), *map(Entry.listing, entries, starts))

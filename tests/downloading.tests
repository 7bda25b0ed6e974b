// Puts a file through the gate, as a download manager would.

import ../gate { Download, Status }
import ../src/policy { Policy }

// Returns the decision and its explanation, and expects just a passing file to come out, unchanged.
pub fn decide(policy: Policy, name: Str, file: [u8], chunk_size: Size = 1 << 16) -> (Status, Text) {
  var download = Download.new(policy, name), written = List<u8>()
  for chunk in file.chunks(chunk_size) {
    if download.status() is :paused | :refused { break }
    written.append(download.push(chunk))
  }

  written.append(download.finish())
  expect if download.status() is :passing { written == file } else { written.is_empty() }
  (download.status(), download.explanation())
}

// Pushes a file in chunks of these sizes and then the rest, and approves if that's asked for.
pub fn expect_outcome(fresh: Download, file: [u8], sizes: [Int], expected: Status) -> Download {
  var download = copy fresh, written = List<u8>(), at = 0
  for size in sizes + [file.size] {
    if download.status() is :paused | :refused { break }
    chunk = file[at..].first_items(size)
    at += chunk.size
    written.append(download.push(chunk))

    // It's as far along, and says the same, as if everything so far had come in one chunk.
    var at_once = copy fresh
    expect at_once.push(file[..at]) == written
    expect at_once.status() == download.status()
    expect at_once.explanation() == download.explanation()
  }

  if download.status() is :checking { written.append(download.finish()) }
  expect download.status() == expected
  if download.status() is not :passing { expect written.is_empty() }
  if download.status() is :paused {
    written.append(download.approve())
    if at < file.size { written.append(download.push(file[at..])) }
  }

  if download.status() is :passing { expect written == file }
  download
}

// Compares the gate with a plain model of the small table, which sees each file all at once.

import ../gate { Download, Status }
import ../src/helpers { rule, small_policy, small_table }
import ../src/policy { Action, Policy }
import ./downloading { expect_outcome }

// Files are made of the bytes that the table looks for, and of offsets on both sides of the limit.
table Piece | bytes: Str {
  picture   | "P"
  song      | "S"
  script    | "$"
  stub      | "M"
  header    | "X"
  headers   | "XXXXXXX"
  filler    | "......."
  near      | "\u{4}"
  last      | "\u{f}"
  too_far   | "\u{10}"
}

type Named = pic | song | script | run | other
type ChunkSize = Int where 0 <= it <= 20
data Rules { pictures: Action, music: Action, scripts: Action, programs: Action }

const limit = 16

fn expected_status(rules: Rules, named: Named, file: [u8]) -> Status {
  var actions = List<Action>()
  seen = file.first_items(limit)
  if seen.get(0) == some('P') { actions.push(rules.pictures) }
  if seen.get(1) == some('S') { actions.push(rules.music) }
  if seen.first_items(4).has('$') { actions.push(rules.scripts) }

  var may_be_program = false
  if seen.first_items(2).has('M') and seen.get(2) is some(offset) {
    if seen.get(offset) == some('X') { actions.push(rules.programs) }
    may_be_program = offset >= limit and file.size > limit
  }

  if actions.is_empty() { actions.push(:ask) }
  if may_be_program { actions.push(rules.programs) }
  match named {
    :pic => actions.push(rules.pictures)
    :song => actions.push(rules.music)
    :script => actions.push(rules.scripts)
    :run => actions.push(rules.programs)
    :other => {}
  }

  if actions.has(:block) { :refused } else if actions.has(:ask) { :paused } else { :passing }
}

fn start(rules: Rules, named: Named) -> Download {
  listed = [
    rule("pictures", rules.pictures),
    rule("music", rules.music),
    rule("scripts", rules.scripts),
    rule("programs", rules.programs),
  ]

  Download.new(Policy.new(small_table, listed, limit), "file.{named.name}")
}

fn expect_agreement(rules: Rules, named: Named, file: [u8], sizes: [ChunkSize]) {
  expected = expected_status(rules, named, file)
  _ = expect_outcome(start(rules, named), file, sizes.map(size => Int(size)), expected)
}

test "the gate agrees with the model" (
  rules: Rules,
  named: Named,
  pieces: List<Piece>,
  sizes: List<ChunkSize>,
) {
  expect_agreement(rules, named, pieces.map(piece => piece.bytes).join(""), sizes)
}

test "every short start agrees with the model, at each length around the limit" {
  set_time_limit(120s)
  rules = Rules { pictures: :allow, music: :allow, scripts: :ask, programs: :block }
  start = each("P", "M", "$", ".") + each("S", "M", ".") + each("\u{4}", "\u{f}", "\u{10}", "X")
  file = start.pad_end(each(3, 4, 5, 15, 16, 17, 18), each('X', '.'))
  expect_agreement(rules, :other, file, List.filled(each(0, 18), 1))
}

test "downloads that take turns don't affect each other" {
  policy = small_policy()
  files = ["P.........", "M.\u{7}....X..", "$........."]
  var downloads = files.map(_ => Download.new(policy, "a")), written = files.map(_ => List<u8>())
  for at in 0..10 {
    for index, file in files {
      if downloads[index].status() is :paused | :refused { continue }
      written[index].append(downloads[index].push(file[at..at + 1]))
    }
  }

  expect downloads.map(download => download.status()) == [:passing, :refused, :paused]
  expect written[0] == files[0] and written[1].is_empty() and written[2].is_empty()
}

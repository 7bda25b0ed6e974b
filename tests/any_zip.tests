// Compares the gate with a plain model on generated ZIP files. The model never reads a ZIP file,
// and goes by what was put in it.

import random { Rng }
import ../gate { Status }
import ../src/policy { Action }
import ../src/zip_writer { Form, Item, deflated, item, split_marker, stored, zip_of }
import ./downloading { decide }
import ./drawing { pick }
import ./known_types { KnownType, known_types }
import ./sample_files { file_of, whole }
import ./supplied_table { allowing_all_but, categories, draw_actions, policy_of }

// What went into a download, at any depth. `size` is the total of its ZIP files' lengths.
data Packed { categories: Set<Text> = Set(), reasons: Set<Text> = Set(), size: Int = 0 }

fn draw_form(edit rng: Rng) -> Form {
  Form {
    method: pick(edit rng, [u16(stored), deflated]),
    is_zip64: rng.below(2) == 0,
    has_late_sizes: rng.below(2) == 0,
  }
}

fn draw_zip(edit rng: Rng, edit packed: Packed, types: [KnownType], depth: Int) -> List<u8> {
  packed.categories.add("archives")
  if depth > 3 { packed.reasons.add("it's too large") }
  items = List.filled_by(1 + rng.below(3), _ => draw_item(edit rng, edit packed, types, depth))
  file = zip_of(items, pick(edit rng, ["", "a comment"]), pick(edit rng, ["", split_marker]))
  packed.size += file.size
  file
}

fn draw_item(edit rng: Rng, edit packed: Packed, types: [KnownType], depth: Int) -> Item {
  var bytes = List.filled(pick(edit rng, [0, 9, 70_000]), u8('x'))
  known = pick(edit rng, types)
  if rng.below(3) == 0 and depth < 5 {
    bytes = draw_zip(edit rng, edit packed, types, depth + 1)
  } else if rng.below(2) == 0
      and rng.choice(known.samples) is some(marks)
      and not file_of(marks).starts_with("PK") {
    bytes = file_of(marks) + bytes
    packed.categories.add(known.category)
  }

  var entry = item("a", bytes, draw_form(edit rng))
  if rng.below(4) == 0 {
    named = pick(edit rng, types)
    entry.name = concat(["folder/a.", pick(edit rng, named.extensions)])
    packed.categories.add(named.category)
  }

  if spoil(edit rng, edit entry) is some(reason) { packed.reasons.add(reason) }
  entry
}

// Now and then makes an entry that can't be checked, and returns why.
fn spoil(edit rng: Rng, edit entry: Item) -> Text? {
  match rng.below(50) {
    0 => {
      entry.is_encrypted = true
      "it's locked with a password"
    }
    1 => {
      entry.form.method = 14
      "it's packed in an unfamiliar way"
    }
    2 => {
      entry.is_listed = false
      "it's damaged"
    }
    3 => {
      entry.header_sizes = [entry.unpacked_size + 1, entry.packed_size + rng.below(2)]
      "it's damaged"
    }
    else => none
  }
}

test "a ZIP file gets the strictest rule of all that's in it, and the parent hears each one" (
  seed: u64,
) {
  var rng = random.new(seed), packed = Packed {}
  file = draw_zip(edit rng, edit packed, known_types(), 1)
  limit = max(32_774, packed.size + pick(edit rng, [-1, 0, 0, 1 << 20]))
  if packed.size > limit { packed.reasons.add("it's too large") }

  actions = draw_actions(edit rng)
  counted = categories.filter(name => packed.categories.has(name) or not packed.reasons.is_empty())
  blocked = counted.filter(name => actions[name] is :block)
  stopping = if blocked.is_empty() {
    counted.filter(name => actions[name] is :ask)
  } else {
    blocked
  }

  policy = policy_of(actions, u32(limit))
  (status, words) = decide(policy, "a.zip", file, pick(edit rng, [Size(3), 1500, 1 << 20]))
  if stopping.is_empty() {
    expect (status, words)
      == (:passing, "This file looks like a ZIP archive. The rules allow archives.")
    return
  }

  expect status == if blocked.is_empty() { Status.paused } else { :refused }
  expect words.ends_with(" {stopping.sorted_by(name => name != "archives").join(" and ")}.")
  if packed.reasons.is_empty() {
    expect words.count("It contains") == stopping.count(name => name != "archives")
    expect not words.contains("couldn't all be checked")
  } else {
    expect packed.reasons.count(reason => words.contains("because {reason}.")) == 1
  }
}

// Packs a file this many times over, each time with a drawn name, neighbors and padding.
fn draw_packing(edit rng: Rng, take file: List<u8>, depth: Int) -> List<u8> {
  for _ in 0..depth {
    name = pick(edit rng, ["", "a", "a/", "a.txt", "a\0", "mimetype", "word/document.xml"])
    var items = List.filled_by(
      rng.below(3),
      _ => item(name, "x".repeat(rng.below(100_000)), draw_form(edit rng)),
    )
    items.push(Item { ..item(name, file, draw_form(edit rng)), padding: rng.bytes(rng.below(30)) })
    rng.shuffle(edit items)
    file = zip_of(items, front: pick(edit rng, ["", split_marker]))
  }

  file
}

// Expects a rule for just this category to stop the file, and returns the explanation.
fn expect_stopped(edit rng: Rng, file: [u8], category: Str, limit: u32) -> Text {
  (action, expected) = pick(edit rng, [(Action.block, Status.refused), (:ask, :paused)])
  (status, words) = decide(allowing_all_but(category, action, limit), "a", file)
  expect status == expected and words.ends_with(" {category}.")
  words
}

test "no name, order, padding or depth gets a packed file past its rule" (seed: u64) {
  var rng = random.new(seed)
  known = pick(edit rng, known_types().filter(known => not known.samples.is_empty()))
  sample = file_of(pick(edit rng, known.samples))
  (depth, limit) = (1 + rng.below(5), u32(32_774 + rng.below(1 << 20)))
  with_fragment = draw_packing(edit rng, sample, depth)
  _ = expect_stopped(edit rng, with_fragment, known.category, limit)

  // A ZIP type's sample is only a fragment, so its damage alone is enough to stop the file above.
  with_whole = draw_packing(edit rng, whole(sample), depth)
  expect not expect_stopped(edit rng, with_whole, known.category, limit).contains("it's damaged")
}

test "each ZIP type that's packed whole, within the limits, is stopped for what it is" {
  var rng = random.new(1)
  depth = each(1, 2)
  for known in known_types() {
    for sample in known.samples.map(file_of).filter(file => file.starts_with("PK")) {
      file = draw_packing(edit rng, whole(sample), depth)
      words = expect_stopped(edit rng, file, known.category, 64 << 20)
      expect not words.contains("couldn't all be checked")
    }
  }
}

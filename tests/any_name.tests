// Compares the gate with a plain model of the names that an entry may be unpacked under.

import random
import ../src/contents { look_inside }
import ../src/helpers { small_table }
import ../src/name { Name }
import ../src/policy { Policy }
import ../src/zip_writer { Item, item, unicode_name, zip_of }
import ./drawing { pick }

fn without_controls(name: Str) -> Text { name.replace("\u{1}", "").replace("\u{7f}", "") }

fn without_version(name: Str) -> Text {
  (stem, version) = name.cut_last(';')
  if version is some(digits) and digits.bytes.all(byte => byte.is_digit()) { stem } else { name }
}

// A doubled slash counts as one.
fn without_dot_parts(name: Str) -> Text {
  var parts = name.replace(`\`, "/").split('/').map(part => copy part)
  while parts.size > 1 and parts[parts.size - 1] is "." | ".." {
    parts.pop()
    while parts.last() is some("") { parts.pop() }
  }

  parts.join("/")
}

// Takes each step or leaves it out. The dot parts may be on either side of the version.
fn spellings(name: Str) -> List<Text> {
  var names: List<Text> = [name.cut('\0').0]
  names += names.map(spelling => without_controls(spelling))
  names += names.map(spelling => without_dot_parts(spelling))
  names += names.map(spelling => without_version(spelling))
  names + names.map(spelling => without_dot_parts(spelling))
}

const pieces = ";|;12|1|/.|/..|\\.|/|\\|.| |\u{1}|\u{7f}|\0|x|::$DATA"

test "an entry's name brings in a type just when some way of tidying it does" (seed: u64) {
  var rng = random.new(seed)
  policy = Policy.new(small_table, [], 1000)
  for _ in 0..50 {
    name = pick(edit rng, ["a.run", "a.R\u{1}un", ".run"])
      + List.filled_by(rng.below(5), _ => pick(edit rng, pieces.split('|').list())).join("")
    entry = pick(edit rng, [item(name), Item { ..item("a"), extra: unicode_name(name) }])
    expect look_inside(policy, zip_of([entry])).clues.has("programs")
      == spellings(name).any(spelling => Name.new(spelling, policy.types).suggests(policy.types[3]))
  }
}

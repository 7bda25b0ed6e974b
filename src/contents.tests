import ./helpers { small_table }
import ./zip_writer {
  Form, Item, bzip2, each_form, item, stored, stored_item, unicode_name, zip_of,
}

const program = "M.\u{3}X"

const far_types = """

  type late "a late mark" .late
    signature 1 at 0 "L" and at 1 onward "!"
  type apps "an app"
    signature 1 at 0 "PK" and at 0 onward "manifest"
  """

fn inside(items: [Item], limit: u32 = 1 << 20) -> Contents {
  look_inside(Policy.new(small_table + far_types, [], limit), zip_of(items))
}

fn evidence_of(contents: Contents, category: Str) -> Evidence? {
  contents.clues.get(category)?.evidence
}

test "an entry gets its types from its bytes and its name, and an unknown one has none" {
  form = each_form()
  contents =
    inside([item("a/b.SONG", program, form), item("c", "?", form), item("d.pic/", "", form)])
  expect contents.clues.size == 2 and contents.obstacle is none
  expect contents.clues["music"] == Clue { description: "a song", evidence: :named("song") }
  expect contents.clues["programs"] == Clue { description: "a program", evidence: :matched(5) }
}

test "a Unicode name counts as well as the plain one" {
  contents = inside([Item { ..item("a.pic"), extra: unicode_name("a.run") }])
  expect contents.clues.keys() == ["pictures", "programs"]
}

test "a category's clue is its heaviest match, or else a name, in either order" {
  (weaker, stronger, category, evidence) = each(
    (item("a", ".S"), item("b", ".Song"), "music", Evidence.matched(90)),
    (item("a.song"), item("b", ".S"), "music", Evidence.matched(10)),
    (item("a", "L".repeat(70_000)), item("b.late"), "late", Evidence.named("late")),
  )

  expect evidence_of(inside([weaker, stronger]), category) == evidence
  expect evidence_of(inside([stronger, weaker]), category) == evidence
}

test "an entry is seen as far as 65,536 bytes, or the policy's limit if that's smaller" {
  (limit, seen, form) = each(
    (1 << 20, 65_536, Form {}),
    (1 << 20, 65_536, Form { method: stored }),
    (1000, 1000, Form {}),
  )

  (ending, evidence) = each(("!.", some(Evidence.matched(1))), (".!", some(:possible)), (".", none))
  expect evidence_of(inside([item("a", "L".repeat(seen - 1) + ending, form)], u32(limit)), "late")
    == evidence
}

test "an inner ZIP file is judged by all of it, and opened" {
  padding = stored_item("a", ".".repeat(100_000))
  contents = inside([item("b", zip_of([padding, item("manifest", program)]), each_form())])
  expect evidence_of(contents, "apps") == :matched(1)
    and evidence_of(contents, "programs") == :matched(5)
  expect inside([item("b", zip_of([padding]))]).clues.keys() == ["pictures"]
}

test "what really unpacks counts, though a wrong size is stated" {
  form = each_form()
  size = each(u32(0), 1, 1 << 30)
  for bytes in [copy program.bytes, zip_of([item("a", program)])] {
    contents = inside([Item { ..item("a", bytes, form), unpacked_size: size }])
    expect evidence_of(contents, "programs") == :matched(5) and contents.obstacle == :damaged
  }
}

test "a stored entry can't hide behind an understated size" {
  entry = Item { ..stored_item("a", program), packed_size: u32(each(0..4)) }
  expect evidence_of(inside([entry]), "programs") == :matched(5)
}

test "an empty entry's late sizes and padding aren't taken for a ZIP file" {
  expect inside([Item { ..item("a", "", each_form()), padding: [0] }]) == Contents {}
}

fn cut_short(take entry: Item) -> Item {
  entry.data.pop()
  entry.packed_size -= 1
  entry
}

test "only the bytes that are needed have to unpack" {
  long = "?".repeat(100_000)
  expect inside([cut_short(item("a", long))]).obstacle is none
  expect inside([cut_short(item("a", long[..65_536]))]).obstacle == :damaged

  inner = zip_of([stored_item("a", long)])
  expect inside([cut_short(item("a", inner))]).obstacle == :damaged
}

test "an entry that can't be checked hides neither its name nor the other entries, at any depth" {
  (entry, obstacle) = each(
    (Item { ..item("a.song"), is_encrypted: true }, Obstacle.locked),
    (item("a.song", "", Form { method: bzip2 }), Obstacle.unfamiliar),
    (cut_short(item("a.song")), Obstacle.damaged),
  )

  var items: List<Item> = [entry, item("b", program)]
  for _ in 0..each(0..3) { items = [item("c", zip_of(items))] }
  contents = inside(items)
  expect contents.obstacle == obstacle
  expect contents.clues.has("music") and contents.clues.has("programs")
}

test "nor does an unlisted entry, or an inner ZIP file with no directory, hide the others" {
  entry = each(Item { ..item("a"), padding: item("b").written() }, item("a", zip.magic))
  contents = inside([entry, item("c", program)])
  expect contents.obstacle == :damaged and contents.clues.has("programs")
}

test "every inner ZIP file's length counts toward the limit, beside another or inside it" {
  form = each_form()
  small = zip_of([item("a")])
  middle = zip_of([item("b", small, form)])
  items = [item("c", middle, form), item("d", small, form)]
  total = u32(zip_of(items).size + middle.size + 2 * small.size)
  expect inside(items, total).obstacle is none
  expect inside(items, total - 1).obstacle == :too_large
}

test "the entries of all the ZIP files are counted together, with folders" {
  half = item("a", zip_of(List.filled(9999, item("b/"))))
  expect inside([half, half], 4 << 20).obstacle is none
  expect inside([half, half, item("c")], 4 << 20).obstacle == :too_large
}

type Statement = header | listing | late | everywhere

// Adds to the unpacked and packed sizes that are stated in one place, or in all three.
fn misstated(take entry: Item, statement: Statement, errors: (Int, Int)) -> Item {
  right: List<Int> = [entry.unpacked_size, entry.packed_size]
  wrong: List<Int> = [right[0] + errors.0, right[1] + errors.1]
  listed = if statement is :listing | :everywhere { wrong } else { right }
  Item {
    ..entry,
    header_sizes: if statement is :header | :everywhere { wrong } else { right },
    late_sizes: if statement is :late | :everywhere { wrong } else { right },
    unpacked_size: u32(listed[0]),
    packed_size: u32(listed[1]),
  }
}

test "any size that's misstated anywhere is damage" {
  (form, statement, error) = (each_form(), each(Statement.all), each(-1, 1))
  if statement is :late and not form.has_late_sizes { return }

  for bytes in [copy "some text".bytes, zip_of([item("b")])] {
    entry = item("a", bytes, form)
    expect inside([misstated(entry, statement, (0, 0))]).obstacle is none
    for errors in [(error, 0), (0, error), (error, error)] {
      // This one is just a shorter text, with a byte of padding.
      is_sound = (statement, errors) == (:everywhere, (-1, -1))
        and form.method == stored
        and not (form.has_late_sizes or is_zip(bytes))
      expect inside([misstated(entry, statement, errors)]).obstacle
        == if is_sound { none } else { some(Obstacle.damaged) }
    }
  }
}

test "a large entry's size is checked only as far as it's unpacked" {
  entry = item("a", "?".repeat(100_000))
  expect inside([Item { ..entry, unpacked_size: 65_536 }]).obstacle == :damaged
  expect inside([Item { ..entry, unpacked_size: 90_000 }]).obstacle is none
}

test "a size that both headers agree on hides no entry, if the deflated data ends before it" {
  var first = item("a", "?".repeat(each(5, 100_000)), Form { has_late_sizes: each(false, true) })
  first.data.append(item("b").written())
  first.packed_size = u32(first.data.size)
  expect inside([first]).obstacle == :damaged
}

test "a large entry's data has to end where it's said to, if a stray header comes anywhere later" {
  (entry, stray) = (item("a", "?".repeat(100_000)), Item { ..item("c"), comment: zip.magic })
  expect inside([entry, item("b"), stray]).obstacle is none
  expect inside([cut_short(entry), item("b"), stray]).obstacle == :damaged
}

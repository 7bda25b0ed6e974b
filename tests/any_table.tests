// Compares the gate with a plain model on generated tables, which have `not`, nested offsets and
// every format. The gate gets a table's text, and the model gets what that was written from.

import random { Rng }
import ../gate { Download, Rejection, Status }
import ../src/catalog { FileType }
import ../src/helpers { rule }
import ../src/policy { Action, Policy, Rule }
import ../src/signature { Check, Format, Signature }
import ./downloading { expect_outcome }
import ./drawing { Scale, draw_file, draw_table, extensions, pick, write_table }

type Outcome = met | unmet | too_far

fn number_at(format: Format, seen: [u8], at: Int) -> Int? {
  width = match format {
    :byte => 1
    :le16 | :be16 => 2
    :le32 | :be32 => 4
  }

  var digits = copy try seen.slice(at, at + width)
  if format is :le16 | :le32 { digits.reverse() }
  var number = 0
  for digit in digits { number = 256 * number + digit }
  number
}

fn check_outcome(check: Check, seen: [u8], has_more: Bool) -> Outcome {
  (if_found, if_missing) = if check.is_negated {
    (Outcome.unmet, Outcome.met)
  } else {
    (:met, :unmet)
  }

  var at = Int(check.offset.start)
  for hop in check.offset.hops {
    number = number_at(hop.format, seen, at)
      else return if has_more { :too_far } else { if_missing }
    at = number + hop.add
  }

  last = if check.is_onward { seen.size } else { at + check.slack }
  if has_more and not check.is_onward and last + check.pattern.size > seen.size { return :too_far }
  for start in at..=last {
    if seen.slice(start, start + check.pattern.size) is some(bytes) and bytes == check.pattern {
      return if_found
    }
  }

  if has_more and check.is_onward { :too_far } else { if_missing }
}

fn signature_outcome(signature: Signature, file: [u8], limit: Size) -> Outcome {
  outcomes =
    signature.checks.map(check => check_outcome(check, file.first_items(limit), file.size > limit))
  if outcomes.has(:unmet) { :unmet } else if outcomes.has(:too_far) { :too_far } else { :met }
}

data Case { types: List<FileType>, rules: List<Rule>, limit: Size, name: Text, file: List<u8> }

fn names(name: Str, file_type: FileType) -> Bool {
  file_type.extensions.any(extension => name.ends_with(".{extension}"))
}

fn Case.actions_for(self, file_type: FileType) -> List<Action> {
  applied = @rules.filter(listed => listed.category == file_type.category.bytes)
  if applied.is_empty() { [:ask] } else { applied.map(listed => listed.action) }
}

// Returns the status once the file is decided, and how the explanation begins.
fn Case.expected(self) -> (Status, Text) {
  var actions = List<Action>(), heaviest = -1, words = "This file's type wasn't recognized."
  for file_type in @types {
    var counts = names(@name, file_type)
    for signature in file_type.signatures {
      outcome = signature_outcome(signature, @file, @limit)
      if outcome is not :unmet { counts = true }
      if outcome is :met and signature.weight > heaviest {
        heaviest = signature.weight
        words = "This file looks like {file_type.description}."
      }
    }

    if counts { actions.append(@actions_for(file_type)) }
  }

  if heaviest < 0 { actions.push(:ask) }
  (
    if actions.has(:block) { :refused } else if actions.has(:ask) { :paused } else { :passing },
    words,
  )
}

// Why the download, once it's decided, turns down this name.
fn Case.rejection_of(self, name: Str, status: Status) -> Rejection? {
  if status is :refused { return :is_refused }
  counted = @types.filter(
    file_type => names(@name, file_type)
      or file_type.signatures.any(
        signature => signature_outcome(signature, @file, @limit) is not :unmet
      )
  )

  added = @types
    .filter(named => names(name, named) and counted.all(other => other.category != named.category))
    .flat_map(named => @actions_for(named))
  if added.has(:block) {
    :name_is_blocked
  } else if added.has(:ask) {
    :name_needs_approval
  } else {
    none
  }
}

fn draw_name(edit rng: Rng) -> Text {
  "file{pick(edit rng, [".", ""])}{pick(edit rng, extensions)}"
}

fn draw_case(edit rng: Rng) -> Case {
  scale = Scale { numbers: 12, bytes: [0, 0, 0, 1, 2, 'x'] }
  types = draw_table(edit rng, scale)
  rules = List.filled_by(
    if types.is_empty() { 0 } else { rng.below(7) },
    _ => rule(pick(edit rng, types).category, pick(edit rng, [
      Action.allow,
      :allow,
      :allow,
      :allow,
      :ask,
      :block,
    ])),
  )

  // The larger limit lets a stored offset need its second byte.
  limit = pick(edit rng, [Size(26), 40, 400])
  size = pick(edit rng, [rng.below(limit), limit - 1, limit, limit + 1, 2 * limit])
  name = draw_name(edit rng)
  Case { types, rules, limit, name, file: draw_file(edit rng, types, size, scale) }
}

test "the gate agrees with the model, whatever the table" (seed: u64) {
  var rng = random.new(seed)
  for _ in 0..10 {
    case = draw_case(edit rng)
    policy = Policy.new(write_table(edit rng, case.types), case.rules, u32(case.limit))
    (status, words) = case.expected()
    largest = pick(edit rng, [2, 5, 100])
    sizes = List.filled_by(rng.below(40), _ => rng.below(largest))
    download = expect_outcome(Download.new(policy, case.name), case.file, sizes, status)
    expect download.explanation().starts_with(words)
  }
}

type Call = push(Size) | finish | approve | deny

// A download of a file, with what each call other than a rename has given.
data Run { download: Download, at: Size = 0, answers: List<(List<u8>?, Status, Text)> = [] }

fn Run.make(edit self, call: Call, file: [u8]) {
  released: List<u8>? = some(@released_by(call, file)) catch _ { none }
  @answers.push((released, @download.status(), @download.explanation()))
}

fn Run.released_by(edit self, call: Call, file: [u8]) -> List<u8> {
  match call {
    :push(size) => {
      chunk = file[@at..].first_items(size)
      released = @download.push(chunk)
      @at += chunk.size
      released
    }
    :finish => @download.finish()
    :approve => @download.approve()
    :deny => {
      @download.deny()
      []
    }
  }
}

// Renames a drawn download around each of its other calls, and returns how those renames went.
fn expect_renames_agree(edit rng: Rng) -> Set<(Status, Rejection?)> {
  var case = draw_case(edit rng), reached = Set<(Status, Rejection?)>()
  policy = Policy.new(write_table(edit rng, case.types), case.rules, u32(case.limit))
  (rest, answer) = (Call.push(case.file.size), pick(edit rng, [Call.approve, :approve, :deny]))
  var calls = List.filled_by(rng.below(6), _ => pick(edit rng, [Call.push(1), :push(20), answer]))
  calls.extend([rest, answer, rest, :finish, answer, rest])

  var renamed = Run { download: Download.new(policy, case.name) }
  for call in calls {
    for _ in 0..rng.below(3) {
      (name, status) = (draw_name(edit rng), renamed.download.status())
      var rejection: Rejection? = none
      renamed.download.rename(name) catch reason { rejection = reason }
      expect rejection == if status is :checking { none } else { case.rejection_of(name, status) }
      if status is :checking { case.name = name }
      reached.add((status, rejection))
    }

    renamed.make(call, case.file)
  }

  // It all goes as for a download that always had the name which was judged.
  var plain = Run { download: Download.new(policy, case.name) }
  for call in calls { plain.make(call, case.file) }
  expect renamed.answers == plain.answers
  written = renamed.answers.flat_map(((released, _, _)) => released else [])
  expect written == if renamed.download.status() is :passing { case.file } else { [] }
  reached
}

test "renames agree with the model, and change no other call's answer" (seed: u64) {
  var rng = random.new(seed)
  for _ in 0..10 { _ = expect_renames_agree(edit rng) }
}

test "the generated renames reach each answer that each status can give" {
  var rng = random.new(1), reached = Set<(Status, Rejection?)>()
  for _ in 0..2000 { reached.add_all(expect_renames_agree(edit rng)) }

  // Checking and refused have one each, and paused and passing have three.
  expect reached.size == 8
}

test "the generated cases reach every status, and every outcome of each kind of check" {
  var rng = random.new(1), statuses = Set<Status>(), reached = Set<(Format, Int, Bool, Outcome)>()
  var reached_onward = Set<(Bool, Bool, Outcome)>()
  for _ in 0..2000 {
    case = draw_case(edit rng)
    statuses.add(case.expected().0)
    for check in case.types
        .flat_map(file_type => file_type.signatures)
        .flat_map(signature => signature.checks) {
      has_more = case.file.size > case.limit
      outcome = check_outcome(check, case.file.first_items(case.limit), has_more)
      if check.is_onward { reached_onward.add((has_more, check.is_negated, outcome)) }
      hop = check.offset.hops.last() else continue
      reached.add((hop.format, check.offset.hops.size, check.is_negated, outcome))
    }
  }

  expect statuses.size == 3
  expect reached.size == Format.all.size * 3 * 2 * Outcome.all.size

  // An onward search finds its pattern or doesn't, in a file that fits and in one that's longer.
  expect reached_onward.size == 2 * 2 * 2
}

// Holds back the start of a download until its real type is known, and then passes or stops it by
// a parent's rules. Make one Policy, and from it a Download for each file.

must not panic

import ./src/catalog { FileType }
import ./src/contents { contents_of, is_zip, look_inside, may_become_zip }
import ./src/explanation { asks_for, explain }
import ./src/name { Name, is_named_as }
import ./src/policy { Action, Policy }
import ./src/signature { Sample }
import ./src/verdict {
  has_type, is_allowed, is_blocked, is_settled, judge, ruling, ruling_is_final, size_needed,
}

// A download is `checking` until it's decided. It's then `passing` or `refused` for good, or
// `paused` until the parent answers.
pub type Status = checking | paused | passing | refused

// Why a call was turned down. It has then changed nothing, and taken none of its bytes. The last
// two are for a new name that would get a decided download past a rule.
pub type Rejection =
  | is_paused
  | is_refused
  | has_ended
  | is_not_paused
  | name_is_blocked
  | name_needs_approval

// One file on its way through the gate. Write out what each call returns, in order, and nothing
// else.
pub type Download {
  policy: Policy,
  name: Name,
  state: Status = :checking,
  held: List<u8> = [],
  // The file isn't worth another look until this much is held.
  needed: Int = 0,
  has_ended: Bool = false,
  reason: Text = "",
  // The categories that the explanation asks the parent to approve.
  asked_about: List<Text> = [],
  // The latest name as it was given, the last one that it had while checking, every byte that was
  // taken, every byte that was returned, and whether the parent has answered.
  claimed_name: ProofOnly<List<u8>>,
  judged_name: ProofOnly<Name>,
  pushed: ProofOnly<List<u8>> = proof_only([]),
  released: ProofOnly<List<u8>> = proof_only([]),
  is_answered: ProofOnly<Bool> = proof_only(false),
}
  // **Nothing early.** No byte is released unless the download is passing.
  claim if @state is not :passing { @released.is_empty() }
  // **Unchanged.** A passing download has released exactly what was pushed.
  claim if @state is :passing { @released == @pushed }
  claim @held == if @state is :checking | :paused { @pushed } else { [] }
  claim if @state is :checking | :paused { not @is_answered }
  // **Bounded.** The chunk that takes it past the limit also decides it. Under a limit of 0 to 2,
  // that may wait for the four bytes that show a ZIP file.
  claim if @state is :checking { @held.size <= @policy.look_limit or may_become_zip(@held) }
  claim @name.is_short(@policy.types)
  claim @needed <= Int(@policy.look_limit) + 1
  claim every longer: [u8] {
    if @state is :checking and is_start_of(@pushed, false, longer) and longer.size < @needed {
      not is_enough(@policy, longer)
    }
  }
  // Every decision comes with an explanation.
  claim @reason.is_empty() == (@state is :checking)
  // **Informed.** A parent who's asked is told each category that they would be approving.
  claim every file: [u8] {
    every file_type in @policy.types {
      if (@state is :paused or @is_answered)
          and is_start_of(@pushed, @has_ended, file)
          and (involves(@policy, @claimed_name, file, file_type)
            or @judged_name.suggests(file_type))
          and @policy.action_for(file_type) is :ask {
        @asked_about.has(file_type.category)
      }
    }
  }
  claim every category in @asked_about { @reason.contains(category) }
  claim @asked_about.is_empty() or asks_for(@reason, @asked_about)
  claim @state is :paused or @is_answered or @asked_about.is_empty()
  // **The name.** It suggests just the types whose extension it would be saved with.
  claim every file_type in @policy.types {
    @name.suggests(file_type) == is_named_as(@claimed_name, file_type)
  }
  claim if @state is :checking { identical(@judged_name, @name) }
  // **Renamed.** Its latest name is allowed, or is of a category that the parent was asked about.
  claim every file_type in @policy.types {
    if @state is :paused | :passing and is_named_as(@claimed_name, file_type) {
      match @policy.action_for(file_type) {
        :block => false
        :ask => @asked_about.has(file_type.category)
        :allow => true
      }
    }
  }
  // **The rules.** The decision is right, however the file goes on.
  claim every file: [u8] {
    if is_start_of(@pushed, @has_ended, file) {
      obeys(@state, @is_answered, @policy, @judged_name, file)
    }
  }
  // **However it's split.** The decision depends on the file, and not on the chunks that it came
  // in.
  claim every file: [u8] {
    if is_start_of(@pushed, @has_ended, file) and @state is not :checking {
      decision(@state, @is_answered)
        == ruling(@policy, @judged_name, visible_part(@policy, file), contents_of(@policy, file))
    }
  }
  // Proved for each call, though the header lists any `every method` claim as not proved. README.md
  // says why.
  claim every method { identical(@policy, old @policy) }
  claim every pub method except [rename] {
    identical(@name, old @name)
      and identical(@judged_name, old @judged_name)
      and @claimed_name == old @claimed_name
  }
  // **Final.** Proved for each call. See also each call's own claims.
  claim every method {
    if old @state is :passing | :refused { @state == old @state }
  }
  // Proved for each call. Only `approve` and `deny` count as the parent's answer.
  claim every pub method except [approve, deny] { @is_answered == old @is_answered }

spec fn is_start_of(pushed: [u8], has_ended: Bool, file: [u8]) -> Bool {
  pushed.size <= file.size
    and file[..pushed.size] == pushed
    and if has_ended { pushed.size == file.size }
}

spec fn involves(policy: Policy, claimed_name: [u8], file: [u8], file_type: FileType) -> Bool {
  contents = contents_of(policy, file)
  has_type(file, file_type)
    or is_named_as(claimed_name, file_type)
    or contents.clues.has(file_type.category)
    or contents.obstacle is not none
}

spec fn obeys(state: Status, is_answered: Bool, policy: Policy, name: Name, file: [u8]) -> Bool {
  contents = contents_of(policy, file)
  match state {
    :checking => true
    :passing => not is_blocked(policy, name, file, contents)
      and (is_answered or is_allowed(policy, name, file, contents))
    :paused => not is_blocked(policy, name, file, contents)
      and not (can_tell(policy, file) and is_allowed(policy, name, file, contents))
    :refused => if can_tell(policy, file) {
      not is_allowed(policy, name, file, contents)
        and (is_answered or is_blocked(policy, name, file, contents))
    }
  }
}

// Whether every signature can be answered within the look limit.
spec fn can_tell(policy: Policy, file: [u8]) -> Bool {
  is_settled(policy, visible_part(policy, file))
}

// Whether this start of a file calls for a decision, even if more is to come.
spec fn is_enough(policy: Policy, start: [u8]) -> Bool {
  if may_become_zip(start) { return false }
  start.size > policy.look_limit
    or (not is_zip(start) and is_settled(policy, Sample { bytes: start, is_whole: false }))
}

// What the gate decided, before any answer from the parent.
spec fn decision(state: Status, is_answered: Bool) -> Action {
  if is_answered or state is :paused { :ask } else if state is :passing { :allow } else { :block }
}

spec fn visible_part(policy: Policy, file: [u8]) -> Sample {
  if file.size <= policy.look_limit { return Sample { bytes: file, is_whole: true } }
  Sample { bytes: file[..policy.look_limit], is_whole: false, is_at_limit: true }
}

// Starts a download, with the name that the file would be saved under. It keeps its own copy of the
// policy, so it can outlive that, and be used on another thread.
export fn Download.new(policy: Policy, claimed_name: [u8]) -> Download {
  claim result.state is :checking and result.pushed.is_empty() and not result.has_ended
  claim identical(result.policy, policy) and result.claimed_name == claimed_name
  claim identical(result.judged_name, result.name)

  name = Name.new(claimed_name, policy.types)
  Download { policy, judged_name: proof_only(name), name, claimed_name: proof_only(claimed_name) }
}

export fn Download.status(self) -> Status {
  claim result == @state

  @state
}

// Says what the file is and which rule applies, in words for the parent. It's empty while the
// download is `checking`.
export fn Download.explanation(self) -> Str {
  claim result == @reason and result.is_empty() == (@state is :checking)

  @reason
}

// Takes the file's next bytes, and returns those that may be written now. A paused download takes
// none, so keep the chunk, and push it again once the parent has approved.
export fn Download.push(edit self, chunk: [u8]) -> List<u8> fails Rejection {
  claim fails == old (@has_ended or @state is :paused | :refused)
  claim if fails { identical(self, old self) }
  claim if succeeds {
    @pushed == old @pushed + chunk and @released == old @released + result
  }

  claim @has_ended == old @has_ended

  // **Final.** More bytes never change a decision.
  claim if old @state is not :checking { @state == old @state and @reason == old @reason }

  // **Bounded.** It never holds more than the limit, plus one chunk.
  claim if succeeds { @held.size <= max(@policy.look_limit, 3) + chunk.size }

  // **Prompt.** It's decided as soon as the limit is passed, or every signature is answered and it
  // isn't a ZIP file.
  claim if succeeds and old @state is :checking {
    (@state is :checking) == not is_enough(@policy, @pushed)
  }

  if @has_ended { fail :has_ended }
  match @state {
    :paused => fail :is_paused
    :refused => fail :is_refused
    :passing => {
      @pushed = proof_only(@pushed + chunk)
      @released = proof_only(@released + chunk)
      copy chunk
    }
    :checking => @examine(chunk)
  }
}

// Says that the whole file has been pushed, and returns the bytes that may be written now. A short
// file, or a ZIP file, may only be decided here. If the transfer broke off, just drop the download.
export fn Download.finish(edit self) -> List<u8> fails Rejection {
  claim fails == old @has_ended
  claim if fails { identical(self, old self) }
  claim if succeeds {
    @state is not :checking and @released == old @released + result
  }

  claim @pushed == old @pushed and @has_ended

  // **Final.** The end of the file never changes a decision, or answers for the parent.
  claim if old @state is not :checking { @state == old @state and @reason == old @reason }

  if @has_ended { fail :has_ended }
  @has_ended = true
  if @state is :checking { @examine([]) } else { [] }
}

// Lets a paused download go on, and returns the bytes that were held.
export fn Download.approve(edit self) -> List<u8> fails Rejection {
  claim fails == (old @state is not :paused)
  claim if fails { identical(self, old self) }
  claim if succeeds { @state is :passing and @released == old @released + result }
  claim @pushed == old @pushed and @has_ended == old @has_ended and @reason == old @reason

  if @state is not :paused { fail :is_not_paused }
  @is_answered = proof_only(true)
  @state = :passing
  @released = proof_only(@held)
  replace(edit @held, [])
}

// Refuses a paused download, and discards the bytes that were held.
export fn Download.deny(edit self) fails Rejection {
  claim fails == (old @state is not :paused)
  claim if fails { identical(self, old self) } else { @state is :refused }
  claim @pushed == old @pushed and @has_ended == old @has_ended and @reason == old @reason

  if @state is not :paused { fail :is_not_paused }
  @is_answered = proof_only(true)
  @state = :refused
  @held = []
}

// Gives the download the name that it will now be saved under, at any point. It releases nothing,
// and never changes a decision or its words. So once the download is paused or passing, the name
// can't bring in a blocked type, or a category that needs approval and that the parent wasn't asked
// about. If the call is turned down, keep the old name.
export fn Download.rename(edit self, claimed_name: [u8]) fails Rejection {
  spec policy = old @policy
  spec is_blocked_name = any file_type in policy.types {
    is_named_as(claimed_name, file_type) and policy.action_for(file_type) is :block
  }

  spec is_new_question = any file_type in policy.types {
    is_named_as(claimed_name, file_type)
      and policy.action_for(file_type) is :ask
      and not (old @asked_about).has(file_type.category)
  }

  // **Never needlessly.** It's turned down for just these reasons.
  claim match old @state {
    :checking => succeeds
    :refused => fails :is_refused
    _ if is_blocked_name => fails :name_is_blocked
    _ if is_new_question => fails :name_needs_approval
    else => succeeds
  }

  claim if fails { identical(self, old self) } else { @claimed_name == claimed_name }

  // **Only the name.** The bytes, the decision and its words stay as they were.
  claim identical(self, Download {
    ..old self,
    name: @name,
    claimed_name: @claimed_name,
    judged_name: @judged_name,
  })

  claim if old @state is not :checking { identical(@judged_name, old @judged_name) }

  if @state is :refused { fail :is_refused }

  name = Name.new(claimed_name, @policy.types)
  if @state is :checking {
    @judged_name = proof_only(name)
  } else {
    if @policy.types.any(named => name.suggests(named) and @policy.action_for(named) is :block) {
      fail :name_is_blocked
    }

    if @policy.types.any(named => name.suggests(named) and @would_ask_anew(named)) {
      fail :name_needs_approval
    }
  }

  @name = name
  @claimed_name = proof_only(claimed_name)
}

// Whether this type needs an approval that the parent wasn't asked for.
fn Download.would_ask_anew(self, file_type: FileType) -> Bool {
  @policy.action_for(file_type) is :ask and not @asked_about.has(file_type.category)
}

// Holds a chunk, decides if enough has arrived, and returns what that releases. It and its helpers
// are inline, which is fastest for small chunks, since most get no further than its first test.
inline fn Download.examine(edit self, chunk: [u8]) -> List<u8> {
  proved require @state is :checking

  claim @pushed == old @pushed + chunk and @has_ended == old @has_ended and not @is_answered
  claim @released == result
  claim (@state is :checking) == not (@has_ended or is_enough(@policy, @pushed))

  @pushed = proof_only(@pushed + chunk)
  hold(edit @held, chunk, @policy.look_limit)
  if not @has_ended {
    if @held.size < @needed { return [] }
    if size_to_wait_for(@policy, @held) is some(size) {
      @needed = size
      return []
    }
  }

  // This can't be a method of its own, since Download's claims don't hold again until it's done.
  outcome = decide(@policy, @name, @held, @has_ended)
  @reason = outcome.reason
  match outcome.action {
    :allow => {
      @state = :passing
      @released = proof_only(@held)
      return replace(edit @held, [])
    }
    :ask => {
      @state = :paused
      @asked_about = outcome.categories
    }
    :block => {
      @state = :refused
      @held = []
    }
  }

  []
}

// Returns how much of an unfinished file has to be held before it's worth another look, or none if
// it can be decided now.
inline fn size_to_wait_for(policy: Policy, held: [u8]) -> Int? {
  claim (result is none) == is_enough(policy, held)
  claim if result is some(size) { size <= Int(policy.look_limit) + 1 }
  claim every longer: [u8] {
    if result is some(size) and is_start_of(held, false, longer) and longer.size < size {
      not is_enough(policy, longer)
    }
  }

  // One byte past the limit shows that the file doesn't end there.
  past_limit = Int(policy.look_limit) + 1
  if may_become_zip(held) { return min(held.size + 1, past_limit) }
  if held.size >= past_limit { return none }

  // A ZIP file's directory is at its end.
  if is_zip(held) { return past_limit }
  min(try size_needed(policy, Sample { bytes: held, is_whole: false }), past_limit)
}

data Outcome { action: Action, reason: Text, categories: List<Text> }

// Judges a file by the bytes that are held, and puts that into words.
inline fn decide(policy: Policy, name: Name, held: [u8], has_ended: Bool) -> Outcome {
  proved require has_ended or is_enough(policy, held)

  claim every file: [u8] {
    if is_start_of(held, has_ended, file) {
      result.action == ruling(policy, name, visible_part(policy, file), contents_of(policy, file))
    }
  }

  sample = Sample.new(held, policy.look_limit, has_ended)
  contents = look_inside(policy, held)
  verdict = judge(policy, name, sample, contents)
  prove every file: [u8] {
    if is_start_of(held, has_ended, file) {
      verdict.action == ruling(policy, name, visible_part(policy, file), contents_of(policy, file))
    }
  } by {
    if held.size <= policy.look_limit {
      ruling_is_final(policy, name, sample, visible_part(policy, file), contents)
    }
  }

  reason = explain(verdict, policy, name, contents)
  Outcome { action: verdict.action, reason, categories: verdict.categories }
}

const zip_room_step = 1 << 20

// Adds a chunk to the held bytes. A list that grows by itself doubles its room, so it could take
// twice the look limit, where the caller was promised the limit plus one chunk. So this chooses the
// room, and leaves none spare past the limit.
inline fn hold(edit held: List<u8>, chunk: [u8], limit: u32) {
  claim held == old held + chunk

  if chunk.is_empty() { return }

  // Doubling keeps small chunks from each moving the list. But the ZIP files that are unpacked from
  // a ZIP file may take all the rest of the limit, so its spare room comes on top of that, and
  // giving it back would copy the list. So a long one grows in steps, with at most a step to spare.
  room: Int = if held.size >= zip_room_step and is_zip(held) {
    (held.size + 1).round_up(zip_room_step)
  } else {
    1 << u32(min(held.size, limit)).bit_width()
  }

  held.reserve_exact(max(min(room, limit) - held.size, chunk.size))
  held.extend(chunk)
}

// The harms that a parent fears, stated without the weights, the limit or the strictest rule. The
// file is any that begins with what has been pushed.
pub proof fn nothing_unwanted_gets_out(download: Download, file: [u8]) {
  require is_start_of(download.pushed, download.has_ended, file)

  spec types = download.policy.types

  // No byte of a blocked type ever gets out, nor of one that needs approval until it's given. That
  // goes for a type that the file has, for one that its latest name would open it as, and for one
  // that's found in it or can't be ruled out there.
  claim every file_type in types {
    every rule in download.policy.rules {
      if involves(download.policy, download.claimed_name, file, file_type)
          and rule.category == file_type.category.bytes {
        match rule.action {
          :block => download.released.is_empty()
          :ask => download.released.is_empty() or download.is_answered
          :allow => true
        }
      }
    }
  }

  // A file of no known type only gets out through the parent.
  claim download.released.is_empty()
    or download.is_answered
    or any file_type in types { has_type(file, file_type) }
}

// Two downloads of one file get the same decision, whatever chunks each was pushed in, and however
// much of the file each had when it was decided. Only the types that each was then named as matter,
// and not its earlier or later names.
pub proof fn splitting_changes_nothing(a: Download, b: Download, file: [u8]) {
  require identical(a.policy, b.policy)
  require every file_type in a.policy.types {
    a.judged_name.suggests(file_type) == b.judged_name.suggests(file_type)
  }

  require is_start_of(a.pushed, a.has_ended, file), is_start_of(b.pushed, b.has_ended, file)
  require a.state is not :checking, b.state is not :checking

  claim a.is_answered or b.is_answered or a.state == b.state
  claim (a.is_answered or a.state is :paused) == (b.is_answered or b.state is :paused)
}

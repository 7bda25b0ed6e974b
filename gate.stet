// Holds back the start of a download until its real type is known, and then passes or stops it by
// a parent's rules. Make one Policy, and from it a Download for each file.

must not panic

import ./src/explanation { explain }
import ./src/name { Name }
import ./src/policy { Policy }
import ./src/signature { Sample }
import ./src/verdict { judge, size_needed }

// A download is `checking` until it's decided. It's then `passing` or `refused` for good, or
// `paused` until the parent answers.
pub type Status = checking | paused | passing | refused

// Why a call was turned down. It has then changed nothing, and taken none of its bytes.
pub type Rejection = is_paused | is_refused | has_ended | is_not_paused

// One file on its way through the gate. Write out what each call returns, in order, and nothing
// else.
pub type Download {
  policy: Policy,
  name: Name,
  state: Status = :checking,
  held: List<u8> = [],
  // The signatures aren't worth testing again until this much is held.
  needed: Int = 0,
  has_ended: Bool = false,
  reason: Text = "",
}

// Starts a download, with the name that the file would be saved under. It keeps its own copy of the
// policy, so it can outlive that, and be used on another thread.
export fn Download.new(policy: Policy, claimed_name: [u8]) -> Download {
  Download { policy, name: Name.new(claimed_name) }
}

export fn Download.status(self) -> Status { @state }

// Says what the file is and which rule applies, in words for the parent. It's empty while the
// download is `checking`.
export fn Download.explanation(self) -> Str { @reason }

// Takes the file's next bytes, and returns those that may be written now. A paused download takes
// none, so keep the chunk, and push it again once the parent has approved.
export fn Download.push(edit self, chunk: [u8]) -> List<u8> fails Rejection {
  if @has_ended { fail :has_ended }
  match @state {
    :paused => fail :is_paused
    :refused => fail :is_refused
    :passing => copy chunk
    :checking => {
      @held.extend(chunk)
      if @held.size >= @needed { @examine() } else { [] }
    }
  }
}

// Says that the whole file has been pushed, and returns the bytes that may be written now. A short
// file may only be decided here. If the transfer broke off, just drop the download.
export fn Download.finish(edit self) -> List<u8> fails Rejection {
  if @has_ended { fail :has_ended }
  @has_ended = true
  if @state is :checking { @examine() } else { [] }
}

// Lets a paused download go on, and returns the bytes that were held.
export fn Download.approve(edit self) -> List<u8> fails Rejection {
  if @state is not :paused { fail :is_not_paused }
  @enter(:passing)
}

// Refuses a paused download, and discards the bytes that were held.
export fn Download.deny(edit self) fails Rejection {
  if @state is not :paused { fail :is_not_paused }
  _ = @enter(:refused)
}

// Decides, if enough has arrived, and returns what that releases.
fn Download.examine(edit self) -> List<u8> {
  // Bytes past the limit are ignored even if they're here, or the size of a chunk could change the
  // decision.
  limit = Int(@policy.look_limit)
  sample = Sample { bytes: @held.first_items(limit), is_whole: @has_ended and @held.size <= limit }
  if @held.size <= limit and size_needed(@policy, sample) is some(size) {
    // One byte past the limit shows that the file doesn't end there.
    @needed = min(size, limit + 1)
    return []
  }

  verdict = judge(@policy, @name, sample)
  action = verdict.action
  @reason = explain(verdict, @policy, @name)
  @enter(match action {
    :allow => :passing
    :ask => :paused
    :block => :refused
  })
}

// Moves to a decided state, and returns what that releases.
fn Download.enter(edit self, state: Status) -> List<u8> {
  @state = state
  if state is :paused { return [] }
  held = replace(edit @held, [])
  if state is :passing { held } else { [] }
}

// Weighs the types that a file may have, and decides what's to be done with it.

must not panic

import ./catalog { FileType }
import ./name { Name }
import ./policy { Action, Policy }
import ./signature { Sample, stays_settled }

// Why a type's rule applies to a file. A type is `possible` if one of its signatures needs more of
// the file than the sample has.
pub type Evidence = matched(Int) | possible | named

pub data Finding { file_type: read FileType, action: Action, evidence: Evidence }

// `likeliest` is the heaviest match, and `cause` is the finding whose rule was applied. There's no
// cause if the parent is asked only because nothing matched.
pub data Verdict { action: Action, likeliest: Finding?, cause: Finding? }

// What the parent's rules say about a whole file. These know nothing of samples or weights.
pub spec fn has_type(file: [u8], file_type: FileType) -> Bool {
  any signature in file_type.signatures { signature.matches(file) }
}

pub spec fn is_blocked(policy: Policy, name: Name, file: [u8]) -> Bool {
  any file_type in policy.types {
    (has_type(file, file_type) or name.suggests(file_type))
      and policy.action_for(file_type) is :block
  }
}

pub spec fn is_allowed(policy: Policy, name: Name, file: [u8]) -> Bool {
  any file_type in policy.types { has_type(file, file_type) } and every file_type in policy.types {
    if has_type(file, file_type) or name.suggests(file_type) {
      policy.action_for(file_type) is :allow
    }
  }
}

// The action is never more lenient than the rules are for this file.
pub spec fn is_safe(action: Action, policy: Policy, name: Name, file: [u8]) -> Bool {
  (if is_blocked(policy, name, file) { action is :block })
    and (if action is :allow { is_allowed(policy, name, file) })
}

// The action is never stricter than the rules are for this file.
pub spec fn is_fair(action: Action, policy: Policy, name: Name, file: [u8]) -> Bool {
  (if action is :block { is_blocked(policy, name, file) })
    and (if is_allowed(policy, name, file) { action is :allow })
}

// What the rules say about a sample, even one that leaves some signatures open. An open signature
// counts against the file, and never for it.
pub spec fn ruling(policy: Policy, name: Name, sample: Sample) -> Action {
  if any file_type in policy.types {
    may_have(file_type, name, sample) and policy.action_for(file_type) is :block
  } {
    return :block
  }

  is_known = any file_type in policy.types { surely_has(file_type, sample) }
  is_harmless = every file_type in policy.types {
    if may_have(file_type, name, sample) { policy.action_for(file_type) is :allow }
  }

  if is_known and is_harmless { :allow } else { :ask }
}

spec fn surely_has(file_type: FileType, sample: Sample) -> Bool {
  any signature in file_type.signatures {
    not signature.is_open(sample) and signature.matches(sample.bytes)
  }
}

spec fn may_have(file_type: FileType, name: Name, sample: Sample) -> Bool {
  surely_has(file_type, sample) or not is_answered(file_type, sample) or name.suggests(file_type)
}

pub spec fn is_settled(policy: Policy, sample: Sample) -> Bool {
  every file_type in policy.types { is_answered(file_type, sample) }
}

spec fn is_answered(file_type: FileType, sample: Sample) -> Bool {
  every signature in file_type.signatures { not signature.is_open(sample) }
}

// Returns how long the sample has to be before any open signature can be answered, or none if they
// all have been.
pub fn size_needed(policy: Policy, sample: Sample) -> Int? {
  claim (result is none) == is_settled(policy, sample)
  claim if result is some(size) { not sample.is_whole and size > sample.bytes.size }
  claim every longer: [u8] {
    if sample.is_of(longer) and result is some(size) and longer.size < size {
      not is_settled(policy, Sample { bytes: longer, is_whole: false })
    }
  }

  var needed: Int? = none
  for file_type in policy.types {
    for signature in file_type.signatures {
      if signature.test(sample) is :needs(size) { needed = min(size, needed else size) }
    }
  }

  needed
}

// Applies the strictest rule of all the types that the file has, may have or is named as.
pub fn judge(policy: Policy, name: Name, sample: Sample) -> Verdict {
  claim result.action == ruling(policy, name, sample)
  claim every file: [u8] {
    if sample.is_of(file) { is_safe(result.action, policy, name, file) }
  }

  claim every file: [u8] {
    if sample.is_of(file) and is_settled(policy, sample) {
      is_fair(result.action, policy, name, file)
    }
  }

  var likeliest: Finding? = none, strictest: Finding? = none
  for index, file_type in policy.types {
    invariant (likeliest is not none)
      == any seen in policy.types[..index] { surely_has(seen, sample) }
    invariant every seen in policy.types[..index] {
      if may_have(seen, name, sample) {
        strictest is some(cause) and policy.action_for(seen).strictness <= cause.action.strictness
      }
    }

    invariant if strictest is some(cause) {
      any seen in policy.types {
        may_have(seen, name, sample) and policy.action_for(seen) == cause.action
      }
    }

    invariant every file: [u8] {
      every seen in policy.types[..index] {
        if sample.is_of(file) and (has_type(file, seen) or name.suggests(seen)) {
          strictest is some(cause) and policy.action_for(seen).strictness <= cause.action.strictness
        }
      }
    }

    evidence = evidence_for(file_type, name, sample) else continue
    finding = Finding { file_type, action: policy.action_for(file_type), evidence }
    if evidence is :matched(_) and finding.is_likelier_than(likeliest) { likeliest = finding }
    if finding.overrules(strictest) { strictest = finding }
  }

  // Only a match can let a file pass.
  if strictest is some(cause) and (likeliest is not none or cause.action is not :allow) {
    return Verdict { action: cause.action, likeliest, cause }
  }

  Verdict { action: :ask, likeliest: none, cause: none }
}

// Once every signature is answered, more of the file can't change the ruling.
pub proof fn ruling_is_final(policy: Policy, name: Name, sample: Sample, longer: Sample) {
  require sample.is_of(longer.bytes), if sample.is_whole { longer.is_whole }
  require is_settled(policy, sample)

  claim is_settled(policy, longer) and ruling(policy, name, longer) == ruling(policy, name, sample)

  prove every file_type in policy.types {
    is_answered(file_type, longer)
      and surely_has(file_type, longer) == surely_has(file_type, sample)
  } by {
    prove every signature in file_type.signatures {
      not signature.is_open(longer)
        and signature.matches(longer.bytes) == signature.matches(sample.bytes)
    } by {
      stays_settled(signature, sample, longer)
    }
  }
}

spec fn describes(evidence: Evidence?, file_type: FileType, name: Name, file: [u8]) -> Bool {
  match evidence {
    some(:matched(_)) => has_type(file, file_type)
    some(:possible) => true
    some(:named) => not has_type(file, file_type) and name.suggests(file_type)
    none => not has_type(file, file_type) and not name.suggests(file_type)
  }
}

// Returns the strongest evidence that the file has this type.
fn evidence_for(file_type: FileType, name: Name, sample: Sample) -> Evidence? {
  claim (result is not none) == may_have(file_type, name, sample)
  claim (result is some(:matched(_))) == surely_has(file_type, sample)
  claim if result is some(:possible) { not is_answered(file_type, sample) }
  claim every file: [u8] {
    if sample.is_of(file) { describes(result, file_type, name, file) }
  }

  var strongest: Evidence? = if name.suggests(file_type) { :named } else { none }
  for signature in file_type.signatures {
    evidence: Evidence = match signature.test(sample) {
      :yes => :matched(signature.weight)
      :needs(_) => :possible
      :no => continue
    }

    if strongest is some(other) and not evidence.outweighs(other) { continue }
    strongest = evidence
  }

  strongest
}

table Evidence.outweighs(self, other: Evidence) -> Bool {
  :matched(a) | :matched(b) => a > b
  :matched(_) | _           => true
  :possible   | :named      => true
  _           | _           => false
}

fn Finding.is_likelier_than(self, best: Finding?) -> Bool {
  other = best else return true
  @evidence.outweighs(other.evidence)
}

// Weights only choose among types whose rules are equally strict.
fn Finding.overrules(self, best: Finding?) -> Bool {
  other = best else return true
  if @action != other.action { return @action.strictness > other.action.strictness }
  @evidence.outweighs(other.evidence)
}

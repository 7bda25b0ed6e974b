// Weighs the types that a file may have, and decides what's to be done with it.

must not panic

import ./catalog { FileType }
import ./contents { Contents }
import ./evidence { Evidence, evidence_from }
import ./name { Name }
import ./policy { Action, Policy }
import ./signature { Sample, stays_settled }

pub data Finding { file_type: read FileType, action: Action, evidence: Evidence }

pub data Verdict {
  action: Action,
  // The heaviest match.
  likeliest: Finding?,
  // Each category that stopped the file. There are none if it's allowed, or if the parent is asked
  // only because nothing matched.
  categories: List<Text>,
  // The file's own strongest finding in each of those categories that has one, strongest first.
  causes: List<Finding>,
  // If the file is stopped by no category, a type that couldn't be ruled out.
  guess: Finding?,
  // Whether the name suggests the type of any of these findings, and so is no disguise.
  fits_name: Bool,
}

// What the parent's rules say about a whole file. These know nothing of samples or weights.
pub spec fn has_type(file: [u8], file_type: FileType) -> Bool {
  any signature in file_type.signatures { signature.matches(file) }
}

spec fn applies(file_type: FileType, name: Name, file: [u8], contents: Contents) -> Bool {
  has_type(file, file_type) or name.suggests(file_type) or contents.bring_in(file_type)
}

pub spec fn is_blocked(policy: Policy, name: Name, file: [u8], contents: Contents) -> Bool {
  any file_type in policy.types {
    applies(file_type, name, file, contents) and policy.action_for(file_type) is :block
  }
}

pub spec fn is_allowed(policy: Policy, name: Name, file: [u8], contents: Contents) -> Bool {
  any file_type in policy.types { has_type(file, file_type) } and every file_type in policy.types {
    if applies(file_type, name, file, contents) { policy.action_for(file_type) is :allow }
  }
}

// The action is never more lenient than the rules are for this file.
pub spec fn is_safe(
  action: Action,
  policy: Policy,
  name: Name,
  file: [u8],
  contents: Contents,
) -> Bool {
  (if is_blocked(policy, name, file, contents) { action is :block })
    and (if action is :allow { is_allowed(policy, name, file, contents) })
}

// The action is never stricter than the rules are for this file.
pub spec fn is_fair(
  action: Action,
  policy: Policy,
  name: Name,
  file: [u8],
  contents: Contents,
) -> Bool {
  (if action is :block { is_blocked(policy, name, file, contents) })
    and (if is_allowed(policy, name, file, contents) { action is :allow })
}

// What the rules say about a sample, even one that leaves some signatures open. An open signature
// counts against the file, and never for it.
pub spec fn ruling(policy: Policy, name: Name, sample: Sample, contents: Contents) -> Action {
  if any file_type in policy.types {
    (may_have(file_type, name, sample) or contents.bring_in(file_type))
      and policy.action_for(file_type) is :block
  } {
    return :block
  }

  is_known = any file_type in policy.types { surely_has(file_type, sample) }
  is_harmless = every file_type in policy.types {
    if may_have(file_type, name, sample) or contents.bring_in(file_type) {
      policy.action_for(file_type) is :allow
    }
  }

  if is_known and is_harmless { :allow } else { :ask }
}

spec fn surely_has(file_type: FileType, sample: Sample) -> Bool {
  any signature in file_type.signatures {
    not signature.is_open(sample) and signature.matches(sample.bytes)
  }
}

spec fn may_have(file_type: FileType, name: Name, sample: Sample) -> Bool {
  surely_has(file_type, sample)
    or not is_type_settled(file_type, sample)
    or name.suggests(file_type)
}

pub spec fn is_settled(policy: Policy, sample: Sample) -> Bool {
  every file_type in policy.types { is_type_settled(file_type, sample) }
}

spec fn is_type_settled(file_type: FileType, sample: Sample) -> Bool {
  every signature in file_type.signatures { not signature.is_open(sample) }
}

// Returns how long the sample has to be before any open signature can be answered, or none if they
// all have been.
pub fn size_needed(policy: Policy, sample: Sample) -> Int? {
  claim (result is none) == is_settled(policy, sample)
  claim if result is some(size) { not sample.is_whole and size > sample.bytes.size }
  claim every longer: [u8] {
    if sample.is_of(longer) and result is some(size) and longer.size < size {
      not is_settled(policy, Sample { bytes: longer, is_whole: false })
    }
  }

  var needed: Int? = none
  for file_type in policy.types {
    for signature in file_type.signatures {
      if signature.test(sample) is :needs(size) { needed = min(size, needed else size) }
    }
  }

  needed
}

// Applies the strictest rule of all the types that the file has, may have or is named as, and that
// its contents bring in.
pub fn judge(policy: Policy, name: Name, sample: Sample, contents: Contents) -> Verdict {
  claim result.action == ruling(policy, name, sample, contents)
  claim every file: [u8] {
    if sample.is_of(file) { is_safe(result.action, policy, name, file, contents) }
  }

  claim every file: [u8] {
    if sample.is_of(file) and is_settled(policy, sample) {
      is_fair(result.action, policy, name, file, contents)
    }
  }

  claim every file: [u8] {
    every file_type in policy.types {
      if result.action is not :allow
          and sample.is_of(file)
          and applies(file_type, name, file, contents)
          and policy.action_for(file_type) == result.action {
        result.categories.has(file_type.category)
      }
    }
  }

  prove every file: [u8] {
    every file_type in policy.types {
      if sample.is_of(file)
          and (surely_has(file_type, sample) or is_type_settled(file_type, sample)) {
        has_type(file, file_type) == surely_has(file_type, sample)
      }
    }
  } by {
    holds_for_the_file(file_type, sample, file)
  }

  findings = findings_for(policy, name, sample)
  likeliest = copy findings.first_where(finding => finding.evidence is :matched(_))
  (blocked, asked) = (brought_in(:block, policy, contents), brought_in(:ask, policy, contents))

  // Only a match can let a file pass.
  if likeliest is not none
      and findings.all(finding => finding.action is :allow)
      and blocked.is_empty()
      and asked.is_empty() {
    return Verdict.new(:allow, name, likeliest, causes: [], guess: none)
  }

  has_block = findings.any(finding => finding.action is :block) or not blocked.is_empty()
  action: Action = if has_block { :block } else { :ask }
  inner_categories = if has_block { blocked } else { asked }
  possible = copy findings.first_where(finding => finding.evidence is :possible)
  causes = causes_of(action, findings)
  guess = if causes.is_empty() and inner_categories.is_empty() { possible } else { none }

  var verdict = Verdict.new(action, name, likeliest, causes, guess)
  if contents.obstacle is not none { verdict.omit_possible_types(policy, name) }
  add_missing(edit verdict.categories, inner_categories)
  verdict
}

fn Verdict.new(
  action: Action,
  name: Name,
  take likeliest: Finding?,
  take causes: List<Finding>,
  take guess: Finding?,
) -> Verdict {
  claim every cause in result.causes { result.categories.has(cause.file_type.category) }

  categories = causes.map(cause => cause.file_type.category)
  fits_name = (likeliest is some(matched) and name.suggests(matched.file_type))
    or (guess is some(guessed) and name.suggests(guessed.file_type))
    or causes.any(cause => name.suggests(cause.file_type))
  Verdict { action, likeliest, categories, causes, guess, fits_name }
}

// A ZIP file that can't all be checked may hold any type, and its explanation says so once. So its
// merely possible types aren't mentioned, and their categories only count as its own if its name
// brings them in too. Its contents bring in every category, so none is lost. `fits_name` stays,
// since the file may well be what its name says.
fn Verdict.omit_possible_types(edit self, policy: Policy, name: Name) {
  own = @causes.filter(
    cause => cause.evidence is not :possible or cause.is_in_named_category(policy, name)
  )
  @categories = own.map(cause => cause.file_type.category)
  @causes.retain(cause => cause.evidence is not :possible)
  @guess = none
}

fn Finding.is_in_named_category(self, policy: Policy, name: Name) -> Bool {
  policy.types.any(other => other.category == @file_type.category and name.suggests(other))
}

// Returns the category of each type that the contents bring in and whose rule is this action, in
// the table's order.
fn brought_in(action: Action, policy: Policy, contents: Contents) -> List<Text> {
  claim every file_type in policy.types {
    if contents.bring_in(file_type) and policy.action_for(file_type) == action {
      result.has(file_type.category)
    }
  }

  claim result.is_empty() or any file_type in policy.types {
    contents.bring_in(file_type) and policy.action_for(file_type) == action
  }

  var categories = List<Text>()
  for file_type in policy.types {
    if contents.bring_in(file_type) and policy.action_for(file_type) == action {
      categories.push_unique(file_type.category)
    }
  }

  categories
}

fn add_missing(edit categories: List<Text>, more: [Text]) {
  claim every category in old categories { categories.has(category) }
  claim every category in more { categories.has(category) }

  for category in more { categories.push_unique(category) }
}

spec fn are_findings(
  findings: [Finding],
  types: [FileType],
  policy: Policy,
  name: Name,
  sample: Sample,
) -> Bool {
  every file_type in types {
    if may_have(file_type, name, sample) {
      any finding in findings { finding.is_for(file_type, policy, sample) }
    }
  }
    and every finding in findings {
      any file_type in types {
        may_have(file_type, name, sample) and finding.is_for(file_type, policy, sample)
      }
    }
}

spec fn Finding.is_for(self, file_type: FileType, policy: Policy, sample: Sample) -> Bool {
  @file_type.category == file_type.category
    and @action == policy.action_for(file_type)
    and (@evidence is :matched(_)) == surely_has(file_type, sample)
}

// Whatever a sample settles about a type is true of the whole file.
proof fn holds_for_the_file(file_type: FileType, sample: Sample, file: [u8]) {
  require sample.is_of(file)

  claim if surely_has(file_type, sample) or is_type_settled(file_type, sample) {
    has_type(file, file_type) == surely_has(file_type, sample)
  }

  prove every signature in file_type.signatures {
    if not signature.is_open(sample) { signature.matches(file) == signature.matches(sample.bytes) }
  } by {
    stays_settled(signature, sample, Sample { bytes: file, is_whole: true })
  }
}

// Returns a finding for each type that the file has, may have or is named as, strongest first.
fn findings_for(policy: Policy, name: Name, sample: Sample) -> List<Finding> {
  claim are_findings(result, policy.types, policy, name, sample)

  var findings = List<Finding>()
  for index, file_type in policy.types {
    invariant are_findings(findings, policy.types[..index], policy, name, sample)

    evidence = evidence_for(file_type, name, sample) else continue
    findings.push(Finding { file_type, action: policy.action_for(file_type), evidence })
  }

  findings.sort_with((a, b) => a.evidence.outweighs(b.evidence, :download))
  findings
}

// Returns the first finding in each category whose rule is this action.
fn causes_of(action: Action, take findings: List<Finding>) -> List<Finding> {
  claim every finding in old findings {
    if finding.action == action {
      any cause in result { cause.file_type.category == finding.file_type.category }
    }
  }

  var causes = List<Finding>()
  for finding in take findings {
    if finding.action == action and not causes.any(cause => cause.shares_category(finding)) {
      causes.push(finding)
    }
  }

  causes
}

pub fn Finding.shares_category(self, other: Finding) -> Bool {
  @file_type.category == other.file_type.category
}

// Once every signature is answered, more of the file can't change the ruling.
pub proof fn ruling_is_final(
  policy: Policy,
  name: Name,
  sample: Sample,
  longer: Sample,
  contents: Contents,
) {
  require sample.leads_to(longer)
  require is_settled(policy, sample)

  claim is_settled(policy, longer)
    and ruling(policy, name, longer, contents) == ruling(policy, name, sample, contents)

  prove every file_type in policy.types {
    is_type_settled(file_type, longer)
      and surely_has(file_type, longer) == surely_has(file_type, sample)
  } by {
    prove every signature in file_type.signatures {
      not signature.is_open(longer)
        and signature.matches(longer.bytes) == signature.matches(sample.bytes)
    } by {
      stays_settled(signature, sample, longer)
    }
  }
}

spec fn describes(evidence: Evidence?, file_type: FileType, name: Name, file: [u8]) -> Bool {
  match evidence {
    some(:matched(_)) => has_type(file, file_type)
    some(:possible) => true
    some(:named(_)) => not has_type(file, file_type) and name.suggests(file_type)
    none => not has_type(file, file_type) and not name.suggests(file_type)
  }
}

// Returns the strongest evidence that the file has this type.
fn evidence_for(file_type: FileType, name: Name, sample: Sample) -> Evidence? {
  claim (result is not none) == may_have(file_type, name, sample)
  claim (result is some(:matched(_))) == surely_has(file_type, sample)
  claim if result is some(:possible) { not is_type_settled(file_type, sample) }
  claim every file: [u8] {
    if sample.is_of(file) { describes(result, file_type, name, file) }
  }

  var strongest = name.extension_for(file_type).map(extension => Evidence.named(extension))
  for signature in file_type.signatures {
    evidence = evidence_from(signature, sample) else continue
    if strongest is some(other) and not evidence.outweighs(other, :download) { continue }
    strongest = evidence
  }

  strongest
}

// Keeps the old warnings of the rules that weren't run.
import ./following { Leads }
import ./identity
import ./options { Options }
import ./snapshot { InputError, Snapshot, Warning, content_under, fits, fits_either }
import ./staying
import ./texts { Texts }

// If several of the rules did run, the first by name is given, whatever the order of the input.
pub fn check_not_run(skipped_rules: Set<Text>, current: Snapshot) fails InputError {
  claim succeeds == current.warnings.all(warning => not skipped_rules.has(warning.rule))

  reported = current.warnings.filter(warning => skipped_rules.has(warning.rule))
  if reported.map(warning => warning.rule).min() is some(rule) { fail :not_skipped(rule) }
}

// The old warnings that excuse no current one.
pub data Unmatched {
  fixed: List<Warning> = [],
  skipped: List<Warning> = [],
  // The skipped warnings again, each at the path and the line that it has now.
  carried: List<Warning> = [],
  // Those of them whose lines have been edited since their rules last ran.
  on_edited_lines: Set<Warning> = Set(),
  // The baseline's contents for those of their texts that the current snapshot only lists.
  listed: Map<Text, Text> = Map(),
}

// A skipped rule's warning is only fixed if its line is gone. No run would match it then, and on
// any other line it could excuse a fresh warning.
pub fn set_aside(warnings: [Warning], texts: Texts, options: Options) -> Unmatched {
  claim every warning: Warning {
    result.fixed.count_of(warning) + result.skipped.count_of(warning) == warnings.count_of(warning)
  }

  claim every warning in result.skipped { options.skipped_rules.has(warning.rule) }
  claim differ_only_in_place(result.skipped, result.carried)
  claim are_edits_noted(
    result.skipped, result.carried, result.on_edited_lines, texts.baseline, texts.current,
  )
  claim every warning in result.fixed {
    not options.skipped_rules.has(warning.rule)
      or not is_as_it_was(warning.path, texts.baseline, texts.current, texts.successors)
  }

  claim every at, was in result.skipped {
    if is_as_it_was(was.path, texts.baseline, texts.current, texts.successors) {
      result.carried.get(at) is some(now)
        and texts.successors.get(was.path) == now.path
        and now.line == was.line
    }
  }

  claim if identity.is_one_to_one(texts.successors)
      and every warning in warnings { fits(warning, texts.baseline.texts) } {
    every warning in result.carried { fits_either(warning, texts.current, result.listed) }
  }

  waiting = warnings.filter(warning => options.skipped_rules.has(warning.rule))
  unchanged = unchanged_texts(Set.of(waiting.map(warning => warning.path)), texts)
  leads = Leads(waiting.filter(warning => not unchanged.has(warning.path)), texts, options)

  var unmatched = Unmatched { listed: listed_contents(unchanged, texts) }
  for warning in warnings {
    carried = if not options.skipped_rules.has(warning.rule) {
      none
    } else if unchanged.get(warning.path) is some(path) {
      some(Warning { ..warning, path })
    } else {
      leads.follow(warning)
    }

    if carried is some(now) {
      unmatched.skipped.push(warning)
      unmatched.carried.push(now)
      if leads.is_edited(warning) or texts.baseline.on_edited_lines.has(warning) {
        unmatched.on_edited_lines.add(now)
      }
    } else {
      unmatched.fixed.push(warning)
    }
  }

  unmatched
}

// The current path of each of these old texts that's as it was, as far as the snapshot tells.
fn unchanged_texts(old_paths: Set<Text>, texts: Texts) -> Map<Text, Text> {
  Texts { baseline, current, successors } = texts
  successors.filter(
    (old_path, path) => old_paths.has(old_path)
      and staying.is_unchanged(path, baseline.texts[old_path], current)
  )
}

fn listed_contents(unchanged: Map<Text, Text>, texts: Texts) -> Map<Text, Text> {
  claim if identity.is_one_to_one(unchanged) {
    every old_path, path in unchanged {
      texts.current.texts.has(path) or result.get(path) == texts.baseline.texts.get(old_path)
    }
  }

  var listed = Map<Text, Text>()
  for old_path, path in unchanged {
    if not texts.current.texts.has(path) { listed[path] = texts.baseline.texts[old_path] }
  }

  listed
}

// The rest is for the proofs.

pub spec fn differ_only_in_place(before: [Warning], after: [Warning]) -> Bool {
  before.size == after.size and every at, was in before {
    after[at] == Warning { ..was, path: after[at].path, line: after[at].line }
  }
}

// Whether each warning that's kept is among `noted` if its line reads otherwise now, or if the
// baseline had it on an edited line. A text that's only listed keeps the baseline's contents.
pub spec fn are_edits_noted(
  before: [Warning],
  after: [Warning],
  noted: Set<Warning>,
  baseline: Snapshot,
  current: Snapshot,
) -> Bool {
  before.size == after.size and every at, was in before {
    noted.has(after[at])
      or (not baseline.on_edited_lines.has(was)
        and (not current.texts.has(after[at].path)
          or content_under(current, after[at]) == content_under(baseline, was)))
  }
}

// Whether what an old text became has the same contents, or is only listed.
pub spec fn is_as_it_was(
  old_path: Text,
  baseline: Snapshot,
  current: Snapshot,
  successors: Map<Text, Text>,
) -> Bool {
  text = baseline.texts.get(old_path) else return false
  path = successors.get(old_path) else return false
  if current.texts.get(path) is some(now) { now == text } else { current.other_paths.has(path) }
}

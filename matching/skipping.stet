// Keeps the old warnings of the rules that weren't run.
import ./following { Leads }
import ./options { Options }
import ./renames
import ./snapshot { InputError, Snapshot, Warning }
import ./witnesses { Texts }

// If several of the rules did run, the first by name is given, whatever the order of the input.
pub fn check_not_run(skipped_rules: Set<Text>, current: Snapshot) fails InputError {
  claim succeeds == current.warnings.all(warning => not skipped_rules.has(warning.rule))

  reported = current.warnings.filter(warning => skipped_rules.has(warning.rule))
  if reported.map(warning => warning.rule).min() is some(rule) { fail :not_skipped(rule) }
}

// The old warnings that excuse no current one.
pub data Unmatched {
  fixed: List<Warning> = [],
  skipped: List<Warning> = [],
  // The skipped warnings again, each at the path and the line that it has now.
  carried: List<Warning> = [],
  // The baseline's contents for those of their texts that the current snapshot only lists.
  listed: Map<Text, Text> = Map(),
}

// A skipped rule's warning is only fixed if its line is gone. No run would match it then, and on
// any other line it could excuse a fresh warning.
pub fn set_aside(warnings: [Warning], texts: Texts, options: Options) -> Unmatched {
  waiting = warnings.filter(warning => options.skipped_rules.has(warning.rule))
  unchanged = unchanged_texts(Set.of(waiting.map(warning => warning.path)), texts)
  leads = Leads(waiting.filter(warning => not unchanged.has(warning.path)), texts, options)

  var unmatched = Unmatched { listed: listed_contents(unchanged, texts) }
  for warning in warnings {
    carried = if not options.skipped_rules.has(warning.rule) {
      none
    } else if unchanged.get(warning.path) is some(path) {
      some(Warning { ..warning, path })
    } else {
      leads.follow(warning)
    }

    if carried is some(now) {
      unmatched.skipped.push(warning)
      unmatched.carried.push(now)
    } else {
      unmatched.fixed.push(warning)
    }
  }

  unmatched
}

// The current path of each of these old texts that's as it was, as far as the snapshot tells.
fn unchanged_texts(old_paths: Set<Text>, texts: Texts) -> Map<Text, Text> {
  Texts { baseline, current, successors } = texts
  successors.filter(
    (old_path, path) => old_paths.has(old_path)
      and renames.is_unchanged(path, baseline.texts[old_path], current)
  )
}

fn listed_contents(unchanged: Map<Text, Text>, texts: Texts) -> Map<Text, Text> {
  var listed = Map<Text, Text>()
  for old_path, path in unchanged {
    if not texts.current.texts.has(path) { listed[path] = texts.baseline.texts[old_path] }
  }

  listed
}

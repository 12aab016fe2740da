// Keeps the old warnings of the rules that weren't run.
import ./snapshot { InputError, Snapshot }

// If several of the rules did run, the first by name is given, whatever the order of the input.
pub fn check_not_run(skipped_rules: Set<Text>, current: Snapshot) fails InputError {
  claim succeeds == current.warnings.all(warning => not skipped_rules.has(warning.rule))

  reported = current.warnings.filter(warning => skipped_rules.has(warning.rule))
  if reported.map(warning => warning.rule).min() is some(rule) { fail :not_skipped(rule) }
}

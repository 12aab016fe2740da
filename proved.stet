// Laws that span several calls. This file is only here for its proofs.
import ./findings { Options, Snapshot, Warning }

// A refresh leaves out exactly the new warnings that the caller doesn't pick. Any choice of
// warnings can be given as a list, so this also covers any function that picks them.
pub fn compare_then_refresh(
  baseline: Snapshot,
  current: Snapshot,
  options: Options,
  picked: [Warning],
) -> (findings.Report, Snapshot) {
  claim if succeeds {
    every warning: Warning {
      result.1.warnings.count_of(warning)
        == current.warnings.count_of(warning)
          - if picked.has(warning) { 0 } else { result.0.new.count_of(warning) }
    }
  }

  report = findings.compare(baseline, current, options)
  refreshed = report.refreshed_admitting(warning => picked.has(warning))
  (report, refreshed)
}

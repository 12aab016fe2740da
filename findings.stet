// Matches a checker's warnings against an accepted baseline, across edited and renamed texts, and
// sorts them into new, persisting and fixed.

pub module

import ./matching/entry
import ./matching/evidence
import ./matching/pairing
import ./matching/passes
import ./matching/snapshot

pub type Warning = snapshot.Warning
pub type Snapshot = snapshot.Snapshot
pub type Side = snapshot.Side
pub type InputError = snapshot.InputError
pub type Match = evidence.Match
pub type Evidence = evidence.Evidence

// Each group is sorted by path and line, and `persisting` by those of its current warnings.
pub type Report {
  // The current warnings that no old one excuses.
  pub readonly new: List<Warning>,
  pub readonly persisting: List<Match>,
  // The old warnings that excuse no current one.
  pub readonly fixed: List<Warning>,
}

pub fn compare(baseline: Snapshot, current: Snapshot) -> Report fails InputError {
  paired = passes.run(entry.locate(baseline, current))
  Report {
    new: pairing.unmatched(paired.current),
    persisting: paired.matches.sorted_by(found => found.after),
    fixed: pairing.unmatched(paired.baseline),
  }
}

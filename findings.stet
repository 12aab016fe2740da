// Matches a checker's warnings against an accepted baseline, across edited and renamed texts, and
// sorts them into new, persisting and fixed.

pub module

import ./matching/snapshot

pub type Warning = snapshot.Warning
pub type Snapshot = snapshot.Snapshot

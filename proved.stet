// Laws that span several calls. This file is only here for its proofs.
import ./findings { Options, Snapshot, Warning }
import ./matching/entry { is_like }
import ./matching/identity { has_every_line, may_have_become, plainly_became }
import ./matching/snapshot { content_under }
import ./matching/words { without_numbers }

// What must never happen, in terms of the caller's input alone. These don't rely on the report's
// own account of which text became which.
pub fn compare_without_harm(
  baseline: Snapshot,
  current: Snapshot,
  options: Options,
) -> findings.Report {
  // An old warning doesn't look new, wherever its line now is and whatever lines are around it. One
  // that was kept on an edited line only vouches for its own wording.
  claim if succeeds {
    every warning in result.new {
      every old_path: Text {
        if plainly_became(old_path, warning.path, baseline, current, options) {
          result.new.count(other => is_like(other, warning, current))
            <= current.warnings.count(other => is_like(other, warning, current))
              - baseline.warnings.count(
                other => other.path == old_path and vouches_for(other, baseline, warning, current)
              )
        }
      }
    }
  }

  // If lines were only inserted or moved, and any renames were stated, no warning is new.
  claim if succeeds and are_carried_over(baseline, current, options) { result.new.is_empty() }

  // Unless it moved, a warning is never excused by one in a text that has nothing to do with its
  // own.
  claim if succeeds {
    every found in result.persisting {
      (found.evidence is :move(_, _) and options.min_moved_witnesses is not none)
        or may_have_become(found.before.path, found.after.path, baseline, current, options)
    }
  }

  // Copying isn't moving: a text that still has all of its lines excuses no warning elsewhere.
  claim if succeeds {
    every found in result.persisting {
      every path, now in current.texts {
        if plainly_became(found.before.path, path, baseline, current, options)
            and baseline.texts.get(found.before.path) is some(text)
            and has_every_line(now, text) {
          found.after.path == path
        }
      }
    }
  }

  report = findings.compare(baseline, current, options)
  prove if are_carried_over(baseline, current, options) { report.new.is_empty() } by {
    if report.new.first() is some(warning) {
      prove report.new.count_of(warning) <= current.warnings.count_of(warning)
      prove current.warnings.has(warning)
      if current.warnings.find(warning) is some(at) {
        spec old_path = baseline.warnings[at].path
        prove plainly_became(old_path, warning.path, baseline, current, options)
        prove every other, after in current.warnings {
          after.path != warning.path or baseline.warnings[other].path == old_path
        }

        count_side_by_side(
          current.warnings,
          baseline.warnings,
          other => is_like(other, warning, current),
          other => other.path == old_path and vouches_for(other, baseline, warning, current),
        )
        prove report.new.count(other => is_like(other, warning, current)) > 0
        prove report.new.count(other => is_like(other, warning, current))
          <= current.warnings.count(other => is_like(other, warning, current))
            - baseline.warnings.count(
              other => other.path == old_path and vouches_for(other, baseline, warning, current)
            )
      }
    }
  }

  report
}

proof fn count_side_by_side(
  xs: [Warning],
  ys: [Warning],
  f: fn(Warning) -> Bool,
  g: fn(Warning) -> Bool,
) {
  require xs.size == ys.size, every at, x in xs { not f(x) or g(ys[at]) }
  claim xs.count(f) <= ys.count(g)

  if xs.size > 0 { count_side_by_side(xs[1..], ys[1..], f, g) }
}

spec fn reads_like(before: Warning, baseline: Snapshot, after: Warning, current: Snapshot) -> Bool {
  before.rule == after.rule and content_under(baseline, before) == content_under(current, after)
}

spec fn vouches_for(
  before: Warning,
  baseline: Snapshot,
  after: Warning,
  current: Snapshot,
) -> Bool {
  reads_like(before, baseline, after, current) and baseline.allows_wording(before, after)
}

// Whether the checker reported the same warnings again, each on a line that reads the same. If one
// was kept on an edited line, the warnings that are like it have to have its wording.
spec fn are_carried_over(baseline: Snapshot, current: Snapshot, options: Options) -> Bool {
  baseline.warnings.size == current.warnings.size and every at, before in baseline.warnings {
    plainly_became(before.path, current.warnings[at].path, baseline, current, options)
      and reads_like(before, baseline, current.warnings[at], current)
      and every after in current.warnings {
        not is_like(current.warnings[at], after, current) or baseline.allows_wording(before, after)
      }
  }
}

// A refresh leaves out exactly the new warnings that the caller doesn't pick. Any choice of
// warnings can be given as a list, so this also covers any function that picks them.
pub fn compare_then_refresh(
  baseline: Snapshot,
  current: Snapshot,
  options: Options,
  picked: [Warning],
) -> (findings.Report, Snapshot) {
  claim if succeeds {
    every warning: Warning {
      options.skipped_rules.has(warning.rule)
        or result.1.warnings.count_of(warning)
          == current.warnings.count_of(warning)
            - if picked.has(warning) { 0 } else { result.0.new.count_of(warning) }
    }
  }

  // No skipped warning is dropped.
  claim if succeeds {
    every was in result.0.skipped {
      any kept in result.1.warnings { kept == Warning { ..was, path: kept.path, line: kept.line } }
    }
  }

  // Each warning is saved with the text that it's about, so the next comparison accepts it.
  claim if succeeds {
    result.1.has_given_texts_from(current) and result.1.fits_its_texts()
  }

  report = findings.compare(baseline, current, options)
  refreshed = report.refreshed_admitting(warning => picked.has(warning))
  (report, refreshed)
}

// A quick run, its refresh, and then any later run.
pub fn compare_again(
  baseline: Snapshot,
  current: Snapshot,
  options: Options,
  later: Snapshot,
  later_options: Options,
) -> (findings.Report, Snapshot, findings.Report) {
  // Each skipped warning is kept. If its line was edited, or had been, it excuses no other wording.
  claim if succeeds {
    every was in result.0.skipped {
      any kept in result.1.warnings {
        kept == Warning { ..was, path: kept.path, line: kept.line }
          and every found in result.2.persisting {
            if found.before == kept and is_edited(was, baseline, kept, current) {
              without_numbers(found.after.message) == without_numbers(was.message)
            }
          }
      }
    }
  }

  report = findings.compare(baseline, current, options)
  refreshed = report.refreshed()
  prove every was in report.skipped {
    any kept in refreshed.warnings {
      kept == Warning { ..was, path: kept.path, line: kept.line }
        and (refreshed.on_edited_lines.has(kept) or not is_edited(was, baseline, kept, current))
    }
  }

  (report, refreshed, findings.compare(refreshed, later, later_options))
}

spec fn is_edited(was: Warning, baseline: Snapshot, kept: Warning, current: Snapshot) -> Bool {
  baseline.on_edited_lines.has(was)
    or (current.texts.has(kept.path) and not reads_like(was, baseline, kept, current))
}

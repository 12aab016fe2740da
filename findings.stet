// Matches a checker's warnings against an accepted baseline, across edited and renamed texts and
// moved code, and sorts them into new, persisting, fixed and skipped.

pub module

import ./matching/entry
import ./matching/evidence
import ./matching/identity
import ./matching/moves
import ./matching/options as settings
import ./matching/pairing
import ./matching/passes
import ./matching/renames
import ./matching/skipping { Unmatched }
import ./matching/snapshot
import ./matching/texts { Texts }

pub type Warning = snapshot.Warning
pub type Snapshot = snapshot.Snapshot
pub type Options = settings.Options
pub type Percent = settings.Percent
pub type WitnessCount = settings.WitnessCount
pub type Side = snapshot.Side
pub type InputError = snapshot.InputError
pub type Match = evidence.Match
pub type Evidence = evidence.Evidence
pub type EditedLine = evidence.EditedLine
pub type Move = moves.Move

// Each group is sorted by path and line, and `persisting` by those of its current warnings.
pub type Report {
  // The current warnings that no old one excuses.
  pub readonly new: List<Warning>,
  pub readonly persisting: List<Match>,
  // The old warnings that excuse no current one, apart from the skipped ones.
  pub readonly fixed: List<Warning>,
  // The old warnings from rules that weren't run, whose lines are still there.
  pub readonly skipped: List<Warning>,
  // The same warnings, each at the path and the line that it has now.
  carried: List<Warning>,
  // The current path of each of the baseline's texts that still exists.
  successors: Map<Text, Text>,
  // The texts that have a current or a skipped warning, from which a baseline can be refreshed.
  checked: Snapshot,
}

// Sorts the warnings of two runs of a checker into new, persisting, fixed and skipped. Both
// snapshots have to cover the whole project, since the warnings of a text that's left out count as
// fixed.
pub fn compare(baseline: Snapshot, current: Snapshot, options: Options = Options {}) -> Report
    fails InputError {
  claim succeeds
    == (baseline.fits_its_texts()
      and current.fits_its_texts()
      and identity.is_one_to_one(options.renames)
      and current.warnings.all(warning => not options.skipped_rules.has(warning.rule)))

  // Each old warning is fixed, skipped or in one match, so it excuses at most one current warning.
  // These count, since a checker may report the very same warning twice.
  claim if succeeds {
    every warning: Warning {
      result.fixed.count_of(warning)
          + result.skipped.count_of(warning)
          + result.persisting.count(found => found.before == warning)
        == baseline.warnings.count_of(warning)
    }
  }

  // Each current warning is either new or in one match.
  claim if succeeds {
    every warning: Warning {
      result.new.count_of(warning) + result.persisting.count(found => found.after == warning)
        == current.warnings.count_of(warning)
    }
  }

  claim if succeeds {
    every found in result.persisting { found.before.rule == found.after.rule }
  }

  // A warning that was kept on an edited line never excuses one with other wording.
  claim if succeeds {
    every found in result.persisting { baseline.allows_wording(found.before, found.after) }
  }

  // A match is between an old text and the one that it became, unless it's a move, which never is.
  // Its evidence is true.
  claim if succeeds {
    every found in result.persisting {
      (result.successors.get(found.before.path) == found.after.path)
          != (found.evidence is :move(_, _))
        and found.is_borne_out(baseline, current, options.min_line_likeness)
    }
  }

  // A move has enough witnesses, and is from a text that has lost a line. So a copy isn't one.
  claim if succeeds {
    every found in result.persisting {
      moves.is_allowed(found, baseline, current, result.successors, options)
    }
  }

  // No more warnings are new than their text has gained, from the same rule and on lines that read
  // the same. Unrelated lines change neither count, wherever they're inserted. An old warning that
  // was kept on an edited line only counts for those with its wording.
  claim if succeeds {
    every warning in result.new {
      result.new.count(other => entry.is_like(other, warning, current))
        <= entry.growth(warning, baseline, current, result.successors)
    }
  }

  // Only a skipped rule's warning is skipped, and it's kept with its rule, message and column.
  claim if succeeds {
    every warning in result.skipped { options.skipped_rules.has(warning.rule) }
  }

  claim if succeeds {
    skipping.differ_only_in_place(result.skipped, result.carried)
  }

  // If its line has been edited, in this run or an earlier one, the next baseline says so.
  claim if succeeds {
    skipping.are_edits_noted(
      result.skipped, result.carried, result.checked.on_edited_lines, baseline, current,
    )
  }

  // Such a warning isn't fixed while its text is as it was, as far as the current snapshot tells.
  claim if succeeds {
    every warning in result.fixed {
      not options.skipped_rules.has(warning.rule)
        or not skipping.is_as_it_was(warning.path, baseline, current, result.successors)
    }
  }

  // And then it's kept on the same line.
  claim if succeeds {
    every at, was in result.skipped {
      if skipping.is_as_it_was(was.path, baseline, current, result.successors) {
        result.carried.get(at) is some(now)
          and result.successors.get(was.path) == now.path
          and now.line == was.line
      }
    }
  }

  // No two old texts become one. Stated renames are followed, and so is a text that plainly stayed.
  claim if succeeds { identity.is_one_to_one(result.successors) }
  claim if succeeds {
    every old_path: Text {
      every path: Text {
        if identity.plainly_became(old_path, path, baseline, current, options) {
          result.successors.get(old_path) == path
        }
      }
    }
  }

  // A text is only taken for renamed if the caller says so, or if enough of its lines are there.
  claim if succeeds {
    every old_path, path in result.successors {
      identity.may_have_become(old_path, path, baseline, current, options)
    }
  }

  claim if succeeds {
    result.checked.warnings == current.warnings + result.carried
      and result.checked.has_given_texts_from(current)
      and result.checked.fits_its_texts()
  }

  skipping.check_not_run(options.skipped_rules, current)
  successors = renames.successors(baseline, current, options)
  located = entry.locate(baseline, current, successors)
  spec contents = located.contents
  texts = Texts { baseline, current, successors }
  paired = passes.run(located, texts, options)
  proof pairing.left_over_is_growth(paired, baseline, current, successors, contents)
  prove every found in paired.matches { baseline.allows_wording(found.before, found.after) }

  // The skipped warnings are only set aside now, so that they can't change any other's verdict.
  unmatched = paired.fixed()
  prove every warning in unmatched { snapshot.fits(warning, baseline.texts) } by {
    prove unmatched.count_of(warning) > 0
    prove baseline.warnings.count_of(warning) > 0
    prove baseline.warnings.has(warning)
  }

  Unmatched { fixed, skipped, carried, on_edited_lines, listed } =
    skipping.set_aside(unmatched, texts, options)
  prove every warning in current.warnings + carried {
    snapshot.fits_either(warning, current, listed)
  }

  Report {
    new: paired.unexcused(),
    persisting: paired.persisting(),
    fixed,
    skipped,
    carried,
    successors,
    checked: snapshot.with_warnings(current, current.warnings + carried, on_edited_lines, listed),
  }
}

// The texts of the baseline that are under another path now, from the old path to the new.
pub fn Report.renames(self) -> Map<Text, Text> {
  claim every path: Text {
    result.get(path) == if @successors.get(path) == path { none } else { @successors.get(path) }
  }

  renames.changed(@successors)
}

// How many warnings moved from each old text to each current one, sorted by those two paths.
pub fn Report.moves(self) -> List<Move> { moves.between_texts(@persisting) }

// The baseline to use next time: the persisting and the skipped warnings where they are now, and
// their texts. The fixed ones are left out, so that they can't come back unnoticed, and so are the
// new ones.
pub fn Report.refreshed(self) -> Snapshot {
  claim every warning: Warning {
    result.warnings.count_of(warning)
      == @persisting.count(found => found.after == warning) + @carried.count_of(warning)
  }

  claim result.has_texts_from(@checked)
  claim every warning: Warning {
    result.on_edited_lines.has(warning) == @checked.on_edited_lines.has(warning)
  }

  @refreshed_admitting(_ => false)
}

// The same, but it also accepts each new warning for which `admits` returns true.
pub fn Report.refreshed_admitting(self, admits: pure fn(Warning) -> Bool) -> Snapshot {
  claim every warning: Warning {
    result.warnings.count_of(warning)
      == @persisting.count(found => found.after == warning)
        + @carried.count_of(warning)
        + if admits(warning) { @new.count_of(warning) } else { 0 }
  }

  claim result.has_texts_from(@checked)
  claim every warning: Warning {
    result.on_edited_lines.has(warning) == @checked.on_edited_lines.has(warning)
  }

  accepted = @persisting.map(found => found.after) + @new.filter(admits)
  prove every warning: Warning {
    accepted.count_of(warning)
      == @persisting.count(found => found.after == warning)
        + if admits(warning) { @new.count_of(warning) } else { 0 }
  }

  on_edited_lines = Set.of(@checked.on_edited_lines.keys().sorted())
  snapshot.with_warnings(@checked, (accepted + @carried).sorted(), on_edited_lines)
}

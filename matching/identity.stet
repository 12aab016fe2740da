// What the claims mean by an old text and a current one being the same. This is only for proofs.
import ./lines { content_at }
import ./options { Options }
import ./snapshot { Snapshot, Warning, content_under }
import ./words { is_worded }

// Whether an old text is plainly the one at a current path. Either the caller says so, or it kept
// its path, and has every line that it had, or enough of them and one of its warnings, or can't be
// confused with another text.
pub spec fn plainly_became(
  old_path: Text,
  path: Text,
  baseline: Snapshot,
  current: Snapshot,
  options: Options,
) -> Bool {
  opaque

  text = baseline.texts.get(old_path) else return false
  now = current.texts.get(path) else return false
  if stated_path(old_path, baseline, current, options) is some(stated) { return path == stated }
  path == old_path
    and not is_stated_target(path, baseline, current, options)
    and (has_every_line(now, text)
      or (has_enough_lines(now, text, options.min_text_likeness)
        and keeps_a_warning(path, baseline, current))
      or has_no_rival(path, baseline, current, options))
}

// Whether an old text can have become the one at a current path. Either the caller says so, or it's
// the same path, or enough of its lines are there. If it had no word, the other can't have one.
pub spec fn may_have_become(
  old_path: Text,
  path: Text,
  baseline: Snapshot,
  current: Snapshot,
  options: Options,
) -> Bool {
  opaque

  if stated_path(old_path, baseline, current, options) is some(stated) { return path == stated }
  not is_stated_target(path, baseline, current, options)
    and (path == old_path or resembles(old_path, path, baseline, current, options))
}

// Whether the caller says that a text that the baseline knows of was renamed to this path.
pub spec fn is_stated_target(
  path: Text,
  baseline: Snapshot,
  current: Snapshot,
  options: Options,
) -> Bool {
  any old_path, _ in options.renames {
    stated_path(old_path, baseline, current, options) == path and baseline.has_path(old_path)
  }
}

// Where the caller says that a text went, in one step or in several.
pub spec fn stated_path(
  old_path: Text,
  baseline: Snapshot,
  current: Snapshot,
  options: Options,
) -> Text? {
  first = try options.renames.get(old_path)
  after_steps(first, options.renames.size, baseline, current, options)
}

// Goes on by the stated renames, at most this many times, while neither snapshot has the path.
pub spec fn after_steps(
  first: Text,
  steps: Int,
  baseline: Snapshot,
  current: Snapshot,
  options: Options,
) -> Text {
  decreases steps

  if steps <= 0 { return first }
  path = after_steps(first, steps - 1, baseline, current, options)
  if is_known(path, baseline) or is_known(path, current) { return path }
  options.renames.get(path) else path
}

pub spec fn is_known(path: Text, snapshot: Snapshot) -> Bool {
  snapshot.texts.has(path) or snapshot.other_paths.has(path)
}

pub spec fn has_every_line(now: Str, text: Str) -> Bool {
  opaque

  every line in distinct_lines(text) { distinct_lines(now).has(line) }
}

// Whether an old text is gone, or what it became is known to lack one of its lines.
pub spec fn has_lost_a_line(
  old_path: Text,
  baseline: Snapshot,
  current: Snapshot,
  successors: Map<Text, Text>,
) -> Bool {
  opaque

  text = baseline.texts.get(old_path) else return false
  path = successors.get(old_path) else return true
  current.texts.get(path) is some(now) and not has_every_line(now, text)
}

// Whether a path still has a warning from the same rule as before, on a line that reads the same.
pub spec fn keeps_a_warning(path: Text, baseline: Snapshot, current: Snapshot) -> Bool {
  opaque

  any before in baseline.warnings {
    before.path == path and is_on_a_line(before, baseline) and any after in current.warnings {
      after.path == path
        and is_on_a_line(after, current)
        and after.rule == before.rule
        and content_under(current, after) == content_under(baseline, before)
    }
  }
}

// Whether a warning is on one of its text's lines, and not on the whole text or its end.
pub spec fn is_on_a_line(warning: Warning, snapshot: Snapshot) -> Bool {
  snapshot.texts.get(warning.path) is some(text) and 1 <= warning.line <= text.lines().size
}

// Whether neither version of the text at a path resembles a text at another path.
pub spec fn has_no_rival(
  path: Text,
  baseline: Snapshot,
  current: Snapshot,
  options: Options,
) -> Bool {
  every other: Text {
    other == path
      or not (resembles(path, other, baseline, current, options)
        or resembles(other, path, baseline, current, options))
  }
}

pub spec fn resembles(
  old_path: Text,
  path: Text,
  baseline: Snapshot,
  current: Snapshot,
  options: Options,
) -> Bool {
  text = baseline.texts.get(old_path) else return false
  now = current.texts.get(path) else return false
  has_enough_lines(now, text, options.min_text_likeness)
    and (has_a_word(text) or not has_a_word(now))
}

pub spec fn has_a_word(text: Str) -> Bool {
  opaque

  distinct_lines(text).filter(line => is_worded(line)).size > 0
}

pub spec fn has_enough_lines(now: Str, text: Str, percent: Int) -> Bool {
  opaque

  100 * telling_lines(text).count(line => distinct_lines(now).has(line))
    >= percent * telling_lines(text).size
}

// The lines that have a word, or all of them if none has.
pub spec fn telling_lines(text: Str) -> [[u8]] {
  opaque

  worded = distinct_lines(text).filter(line => is_worded(line))
  if worded.size == 0 { distinct_lines(text) } else { worded }
}

pub spec fn distinct_lines(text: Str) -> [[u8]] {
  opaque

  distinct_up_to(text.lines(), text.lines().size)
}

pub spec fn distinct_up_to(lines: [Str], last: Int) -> [[u8]] {
  decreases last

  if last <= 0 { return [] }
  earlier = distinct_up_to(lines, last - 1)
  if earlier.has(content_at(lines, last)) { earlier } else { earlier + [content_at(lines, last)] }
}

pub spec fn is_one_to_one(paths: Map<Text, Text>) -> Bool {
  every a, first in paths {
    every b, second in paths { a == b or first != second }
  }
}

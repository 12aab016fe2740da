// Says which texts hold their paths, so that detection leaves those paths alone. Unless a rename is
// stated from a path or to it, its text holds it for the first of these reasons that applies:
// 1. It's unchanged, or is only listed.
// 2. It still has every line.
// 3. It still has enough of its lines, and one of its warnings.
// 4. It still has enough of its lines, and doesn't seem to have traded places with another.
// Only the last depends on the other texts, so README.md leaves it out of what it calls holding a
// path. Any other text is a candidate for a rename. It only keeps its path if detection takes it
// nowhere else, and finds no text with more lines there.
import ./identity { has_enough_lines, has_every_line, keeps_a_warning }
import ./options { Options, Percent }
import ./profile { Index, Profile, by_path, profiles }
import ./snapshot { Snapshot }

// The old texts that may have been renamed, and the current ones that they may have become.
pub data Candidates { edited: List<Profile> = [], arrived: List<Profile> = [] }

// The paths that stated renames lead to are `claimed`.
pub fn candidates(
  baseline: Snapshot,
  current: Snapshot,
  options: Options,
  claimed: Set<Text>,
) -> Candidates {
  claim result.arrived.all_distinct(now => now.path)
  claim result.are_from(baseline, current)
  claim every text in result.edited {
    not options.renames.has(text.path)
      and (claimed.has(text.path) or not is_firmly_held(text.path, baseline, current, options))
  }

  claim every now in result.arrived {
    not claimed.has(now.path) and not is_firmly_held(now.path, baseline, current, options)
  }

  var found = changed_texts(baseline, current, options, claimed)
  holds = found.holds(options.min_text_likeness)
  proof firm_holds_are_found(found, holds, baseline, current, options)
  found.remove_held(holds)
  found
}

// Leaves out the paths that are held for reason 1. That needs no profile, so a comparison in which
// no text changed makes none.
fn changed_texts(
  baseline: Snapshot,
  current: Snapshot,
  options: Options,
  claimed: Set<Text>,
) -> Candidates {
  claim result.edited.all_distinct(text => text.path)
  claim result.arrived.all_distinct(now => now.path)
  claim result.are_from(baseline, current)
  claim every text in result.edited {
    not options.renames.has(text.path)
      and (claimed.has(text.path)
        or not current.texts.has(text.path)
        or any now in result.arrived { now.path == text.path })
  }

  claim every now in result.arrived {
    not claimed.has(now.path)
      and (options.renames.has(now.path)
        or not baseline.texts.has(now.path)
        or any text in result.edited { text.path == now.path })
  }

  var changed = Set<Text>()
  for path, text in baseline.texts {
    if options.renames.has(path) { continue }
    if claimed.has(path) or not is_unchanged(path, text, current) { changed.add(path) }
  }

  if changed.is_empty() { return Candidates {} }

  // Any other path that the baseline knows is still its old text's, even if that was only listed.
  free = current.texts.keys().filter(
    path => not claimed.has(path)
      and (changed.has(path) or options.renames.has(path) or not baseline.has_path(path))
  )

  prove changed.keys().all_distinct(path => path) and free.all_distinct(path => path)
  prove every path in changed.keys() {
    not options.renames.has(path)
      and (claimed.has(path) or not current.texts.has(path) or free.has(path))
  }

  Candidates { edited: profiles(changed.keys(), baseline), arrived: profiles(free, current) }
}

// Whether an old text is still under a path, as far as the snapshot tells.
pub fn is_unchanged(path: Str, text: Str, current: Snapshot) -> Bool {
  if current.texts.get(path) is some(now) { now == text } else { current.other_paths.has(path) }
}

// What a changed text still has at its path. These are reasons 2 to 4.
type Hold = every_line | lines_and_a_warning | lines_alone

fn hold(text: Profile, now: Profile, min_likeness: Percent) -> Hold? {
  claim is_firm(result) == keeps_plenty(text, now, min_likeness)

  if now.lines.has_all(text.lines) { return :every_line }
  if text.shared_with(now) < text.lines_needed(min_likeness) { return none }
  if text.shares_line_warning(now) { :lines_and_a_warning } else { :lines_alone }
}

fn Candidates.holds(self, min_likeness: Percent) -> Map<Text, Hold> {
  proved require @edited.all_distinct(text => text.path), @arrived.all_distinct(now => now.path)
  claim @has_firm_holds_in(result, min_likeness)

  at_path = by_path(@arrived)
  var holds = Map<Text, Hold>()
  for text in @edited {
    at = at_path.get(text.path) else continue
    holds[text.path] = hold(text, @arrived[at], min_likeness) else continue
  }

  holds
}

// A text that has every line is out first, so that no other can seem to have traded with it.
fn Candidates.remove_held(edit self, holds: Map<Text, Hold>) {
  claim if (old @arrived).all_distinct(now => now.path) { @arrived.all_distinct(now => now.path) }
  claim are_left_of(@edited, old @edited, holds) and are_left_of(@arrived, old @arrived, holds)

  @remove(path => holds.get(path) == :every_line)
  untraded = @untraded_paths(holds)
  @remove(path => holds.get(path) == :lines_and_a_warning or untraded.has(path))
}

fn Candidates.remove(edit self, is_held: pure fn(Text) -> Bool) {
  @edited.retain(text => not is_held(text.path))
  @arrived.retain(now => not is_held(now.path))
}

// The paths that are held by their lines alone. But texts that are much alike can take each other's
// paths, so if all of a text's lines and some of its warnings are under another path, neither is.
fn Candidates.untraded_paths(self, holds: Map<Text, Hold>) -> Set<Text> {
  var untraded = Set.of(holds.keys().filter(path => holds[path] == :lines_alone))
  if untraded.is_empty() { return untraded }

  (index, at_path) = (Index(@arrived), by_path(@arrived))
  for text in @edited {
    if untraded.is_empty() or text.warnings.is_empty() { continue }
    kept_warnings = if holds.has(text.path) {
      text.shared_warnings(@arrived[at_path[text.path]])
    } else {
      0
    }

    for at in index.holders_by_rarity(text)[0] {
      other = @arrived[at]
      is_at_stake = untraded.has(text.path) or untraded.has(other.path)
      if other.path == text.path or not is_at_stake or not text.is_comparable(other) { continue }

      // A text that was copied and then edited isn't taken for its copy, if it kept its warnings.
      to_beat = if holds.has(other.path) { 0 } else { kept_warnings }
      if text.shared_warnings(other) > to_beat and text.shared_with(other) == text.telling.size {
        untraded.swap_remove(text.path)
        untraded.swap_remove(other.path)
      }
    }
  }

  untraded
}

// The rest is for the proofs.

pub spec fn Candidates.are_from(self, baseline: Snapshot, current: Snapshot) -> Bool {
  (every text in @edited { text.is_of(baseline) }) and every now in @arrived { now.is_of(current) }
}

// Whether reason 2 or 3 applies to a path, and no rename is stated from it.
pub spec fn is_firmly_held(
  path: Text,
  baseline: Snapshot,
  current: Snapshot,
  options: Options,
) -> Bool {
  text = baseline.texts.get(path) else return false
  now = current.texts.get(path) else return false
  not options.renames.has(path)
    and (has_every_line(now, text)
      or (has_enough_lines(now, text, options.min_text_likeness)
        and keeps_a_warning(path, baseline, current)))
}

spec fn is_firm(held: Hold?) -> Bool { held == :every_line or held == :lines_and_a_warning }

spec fn are_left_of(left: [Profile], all: [Profile], holds: Map<Text, Hold>) -> Bool {
  every text in left {
    not is_firm(holds.get(text.path)) and any other in all { identical(other, text) }
  }
}

spec fn keeps_plenty(text: Profile, now: Profile, min_likeness: Int) -> Bool {
  now.lines.has_all(text.lines) or (text.fits(now, min_likeness) and text.has_line_warning_in(now))
}

spec fn Candidates.has_firm_holds_in(self, holds: Map<Text, Hold>, min_likeness: Int) -> Bool {
  every text in @edited {
    every now in @arrived {
      if now.path == text.path and keeps_plenty(text, now, min_likeness) {
        is_firm(holds.get(text.path))
      }
    }
  }
}

proof fn firm_holds_are_found(
  found: Candidates,
  holds: Map<Text, Hold>,
  baseline: Snapshot,
  current: Snapshot,
  options: Options,
) {
  require found.are_from(baseline, current),
    found.has_firm_holds_in(holds, options.min_text_likeness)
  claim every text in found.edited {
    every now in found.arrived {
      if now.path == text.path and is_firmly_held(text.path, baseline, current, options) {
        is_firm(holds.get(text.path))
      }
    }
  } by {
    profile.fits_means_enough(text, now, baseline, current, options.min_text_likeness)
    profile.kept_warning_is_shared(text, now, baseline, current)
  }
}

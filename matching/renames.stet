// Works out which current text each of the baseline's texts became. Stated renames come first, then
// those that are detected, and any other text stays. staying.stet says which texts detection has to
// leave alone, and in what order that's decided.
import ./detection
import ./identity { after_steps, is_known, is_one_to_one, is_stated_target, stated_path }
import ./options { Options }
import ./snapshot { InputError, Snapshot }

// The successors that are known so far, and the current paths that are spoken for.
type Known { paths: Map<Text, Text> = Map(), claimed: Set<Text> = Set() }
  claim is_one_to_one(@paths)
  claim every _, path in @paths { @claimed.has(path) }

fn Known.add(edit self, old_path: Text, path: Text) {
  proved require not @claimed.has(path)
  claim every other: Text {
    @paths.get(other) == if other == old_path { some(path) } else { (old @paths).get(other) }
  }

  claim every other: Text {
    @claimed.has(other) == (other == path or (old @claimed).has(other))
  }

  @paths[old_path] = path
  @claimed.add(path)
}

// Maps the path of each old text that still exists to its current path.
pub fn successors(baseline: Snapshot, current: Snapshot, options: Options) -> Map<Text, Text> {
  claim fails == not is_one_to_one(options.renames)
  claim if succeeds { is_one_to_one(result) }
  claim if succeeds {
    every old_path: Text {
      every path: Text {
        if identity.plainly_became(old_path, path, baseline, current, options) {
          result.get(old_path) == path
        }
      }
    }
  }

  claim if succeeds {
    every old_path, path in result {
      identity.may_have_become(old_path, path, baseline, current, options)
    }
  }

  var known = stated(baseline, current, options)
  add_detected(edit known, detection.detect(baseline, current, options, known.claimed))
  keep_the_rest(edit known, baseline, current, options)
  known.paths
}

fn stated(baseline: Snapshot, current: Snapshot, options: Options) -> Known {
  claim fails == not is_one_to_one(options.renames)
  claim if succeeds {
    every path: Text {
      result.claimed.has(path) == is_stated_target(path, baseline, current, options)
    }
  }

  claim if succeeds {
    every old_path: Text {
      result.paths.get(old_path)
        == if stated_path(old_path, baseline, current, options) is some(path)
            and baseline.texts.has(old_path)
            and current.has_path(path) {
              some(path)
            } else {
              none
            }
    }
  }

  check_one_to_one(options.renames)
  var known = Known {}
  for old_path, first in options.renames {
    invariant every target: Text {
      known.claimed.has(target) == any source, _ in options.renames {
        not _rest.has(source)
          and stated_path(source, baseline, current, options) == target
          and baseline.has_path(source)
      }
    }

    // The rename may be from before the last refresh, and then it has overwritten nothing since.
    if not baseline.has_path(old_path) { continue }

    path = last_step(first, baseline, current, options)
    prove every source, _ in options.renames {
      source == old_path
        or not baseline.has_path(source)
        or stated_path(source, baseline, current, options) != path
    } by {
      if source != old_path and baseline.has_path(source) {
        steps_never_meet(
          source, options.renames.size, old_path, options.renames.size, baseline, current, options,
        )
      }
    }

    if baseline.texts.has(old_path) and current.has_path(path) {
      known.add(old_path, path)
    } else {
      known.claimed.add(path)
    }
  }

  known
}

fn check_one_to_one(renames: Map<Text, Text>) {
  claim fails == not is_one_to_one(renames)

  var targets = Set<Text>()
  for _, path in renames {
    invariant every target: Text {
      targets.has(target)
        == any source, other in renames { not _rest.has(source) and other == target }
    }

    invariant every a, first in renames {
      every b, second in renames { _rest.has(a) or _rest.has(b) or a == b or first != second }
    }

    if not targets.add(path) { fail InputError.renamed_twice(path) }
  }
}

// Goes on by the stated renames while neither snapshot has the path. No two lead to one path, so
// the steps from a path that the baseline has can only repeat by coming back to it, which ends
// them.
fn last_step(first: Text, baseline: Snapshot, current: Snapshot, options: Options) -> Text {
  claim result == after_steps(first, options.renames.size, baseline, current, options)

  var path = first
  for steps in 0..options.renames.size {
    invariant path == after_steps(first, steps, baseline, current, options)

    if baseline.has_path(path) or current.has_path(path) or not options.renames.has(path) {
      proof steps_have_ended(first, steps, options.renames.size, baseline, current, options)
      return path
    }

    path = options.renames[path]
  }

  path
}

fn add_detected(edit known: Known, detected: Map<Text, Text>) {
  proved require is_one_to_one(detected)
  proved require every _, path in detected { not known.claimed.has(path) }
  claim every old_path: Text {
    known.paths.get(old_path)
      == if detected.has(old_path) {
        detected.get(old_path)
      } else {
        (old known).paths.get(old_path)
      }
  }

  claim every path: Text {
    known.claimed.has(path)
      == ((old known).claimed.has(path) or any _, other in detected { other == path })
  }

  for old_path, path in detected { known.add(old_path, path) }
}

// A text stays at its path, unless it was renamed or another was renamed onto it.
fn keep_the_rest(edit known: Known, baseline: Snapshot, current: Snapshot, options: Options) {
  claim every path: Text {
    known.paths.get(path)
      == if baseline.texts.has(path) and is_left(path, old known, current, options) {
        some(path)
      } else {
        (old known).paths.get(path)
      }
  }

  for path, _ in baseline.texts {
    invariant every other: Text {
      if baseline.texts.has(other)
          and not _rest.has(other)
          and is_left(other, old known, current, options) {
        known.paths.get(other) == other
      } else {
        known.paths.get(other) == (old known).paths.get(other)
          and known.claimed.has(other) == (old known).claimed.has(other)
      }
    }

    if is_left(path, known, current, options) { known.add(path, path) }
  }
}

fn is_left(path: Text, known: Known, current: Snapshot, options: Options) -> Bool {
  is_renamed = options.renames.has(path) or known.paths.has(path)
  not is_renamed and not known.claimed.has(path) and current.has_path(path)
}

// Returns the successors that have another path, in order.
pub fn changed(successors: Map<Text, Text>) -> Map<Text, Text> {
  claim every path: Text {
    result.get(path) == if successors.get(path) == path { none } else { successors.get(path) }
  }

  moved = successors.keys().filter(path => successors[path] != path)
  Map.of(moved.sorted(), path => (path, successors[path]))
}

// The rest is for the proofs.

proof fn steps_have_ended(
  first: Text,
  steps: Int,
  more: Int,
  baseline: Snapshot,
  current: Snapshot,
  options: Options,
) {
  spec path = after_steps(first, steps, baseline, current, options)

  require 0 <= steps <= more
  require is_known(path, baseline) or is_known(path, current) or not options.renames.has(path)

  claim after_steps(first, more, baseline, current, options) == path

  decreases more

  if more > steps {
    steps_have_ended(first, steps, more - 1, baseline, current, options)
  }
}

// Two of the baseline's texts are never at one path, however many steps each has taken.
proof fn steps_never_meet(
  a: Text,
  a_steps: Int,
  b: Text,
  b_steps: Int,
  baseline: Snapshot,
  current: Snapshot,
  options: Options,
) {
  require is_one_to_one(options.renames), a != b, a_steps >= 0, b_steps >= 0
  require is_known(a, baseline),
    is_known(b, baseline),
    options.renames.has(a),
    options.renames.has(b)
  claim after_steps(options.renames[a], a_steps, baseline, current, options)
    != after_steps(options.renames[b], b_steps, baseline, current, options)
  decreases a_steps + b_steps

  if a_steps > 0 {
    steps_never_meet(a, a_steps - 1, b, b_steps, baseline, current, options)
  }

  if b_steps > 0 {
    steps_never_meet(a, a_steps, b, b_steps - 1, baseline, current, options)
  }

  if a_steps > 0 and b_steps > 0 {
    steps_never_meet(a, a_steps - 1, b, b_steps - 1, baseline, current, options)
  }
}

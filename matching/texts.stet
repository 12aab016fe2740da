// The two versions of a project, once it's known which text became which.
import ./identity { has_lost_a_line, is_on_a_line }
import ./snapshot { Snapshot, Warning }

// Both snapshots, and the current path of each old text that still exists.
pub data Texts { baseline: read Snapshot, current: read Snapshot, successors: read Map<Text, Text> }

// The old path of each current text that was one of the baseline's.
pub fn Texts.predecessors(self) -> Map<Text, Text> {
  Map.of(@successors.keys(), old_path => (@successors[old_path], old_path))
}

// What an old text became. It's empty if the text is gone, and none if its contents weren't given.
pub fn Texts.remains_of(self, old_path: Text) -> Str? {
  path = @successors.get(old_path) else return ""
  (try @current.texts.get(path))[..]
}

pub spec fn Texts.may_have_left(self, warning: Warning) -> Bool {
  is_on_a_line(warning, @baseline)
    and has_lost_a_line(warning.path, @baseline, @current, @successors)
}

// What a caller can say about a comparison.

pub type Percent = Int where 0 <= it <= 100

// A warned line has at most five witnesses above it and five below, and may be one itself.
pub type WitnessCount = Int where 1 <= it <= 11

pub data Options {
  // Renames that the caller knows of, from the old path to the current one. They overrule
  // detection. One is ignored if the baseline doesn't know its old path. Renames through a path
  // that neither snapshot has count as one.
  renames: Map<Text, Text> = Map(),
  // How many of an old text's distinct lines a text must have to be taken for it under a new path.
  min_text_likeness: Percent = 50,
  // How many of their words an edited line and the old one in its surroundings must have in common.
  min_line_likeness: Percent = 50,
  // How many of a warned line's witnesses must have moved with it to another text. With none, moves
  // aren't followed.
  min_moved_witnesses: WitnessCount? = 3,
  // The rules that weren't run for the current snapshot. Their old warnings are kept.
  skipped_rules: Set<Text> = Set(),
}

type LineId = Int where 0 <= it < 6

fn profile(ids: [LineId]) -> Profile { Profile("a", ids.map(id => "line {id}\n").join("")) }

test "the index misses no text that shares enough lines" (
  lost: List<LineId>,
  arrived: List<List<LineId>>,
  min_likeness: Percent,
) {
  text = profile(lost)
  needed = text.lines_needed(min_likeness)
  candidates = Index(arrived.map(ids => profile(ids))).candidates(text, needed)
  for at, ids in arrived {
    shared = Set.of(ids).intersection(Set.of(lost)).size
    if shared > 0 and shared * 100 >= Set.of(lost).size * min_likeness { expect candidates.has(at) }
  }
}

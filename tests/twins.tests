// Rule 4 for an edited line, when other lines read like its old or its new version.
import findings { Report }
import random
import ./projects { Line, Mark, Project, pick }

const old_line = "run(a)"
const new_line = "run(a, b)"
const warned = [Mark { rule: "r", message: "", column: 0 }]

type Function = List<Line>

// Each has a name of its own, and the rest of its lines are often in the others too.
fn some_functions(edit rng: random.Rng) -> List<Function> {
  List.filled_by(2 + rng.below(3), name => {
    body = List.filled_by(rng.below(4), _ => Line {
      text: pick(edit rng, [old_line, old_line, new_line, "", "}", "step {rng.below(3)}"]),
    })

    [Line { text: "def f{name}" }] + body
  })
}

// Puts some lines in the first function, and then the functions in any order.
fn with_lines(
  edit rng: random.Rng,
  take functions: List<Function>,
  at: Size,
  lines: [Line],
) -> List<Line> {
  functions[0] = functions[0][..at] + lines + functions[0][at..]
  rng.shuffle(edit functions)
  functions.flat_map(function => function)
}

// Inserts blank lines, fresh ones and copies of those that are there, but not the old line.
fn padded(edit rng: random.Rng, take lines: List<Line>) -> List<Line> {
  texts = lines.map(line => line.text).filter(text => text != old_line) + ["", "}", "inserted"]
  for _ in 0..=rng.below(3) {
    lines.insert(rng.below(lines.size + 1), Line { text: pick(edit rng, texts) })
  }

  lines
}

fn compared(before: List<Line>, after: List<Line>) -> Report {
  projects.compared(Project.of_pairs([("a", before)]), Project.of_pairs([("a", after)]))
}

test "an edited line keeps its warning, wherever its function goes and whatever is inserted" (
  seed: u32,
) {
  var rng = random.new(seed)
  for _ in 0..10 {
    functions = some_functions(edit rng)
    at = 1 + rng.below(functions[0].size)
    before = with_lines(edit rng, functions, at, [Line { text: old_line, marks: warned }])
    after = with_lines(edit rng, functions, at, [Line { text: new_line, marks: warned }])
    expect compared(before, after).new == []
    expect compared(before, padded(edit rng, after)).new == []
  }
}

test "if it does in any two versions of a text, no insertion makes it look new" (seed: u32) {
  var rng = random.new(seed)
  for _ in 0..10 {
    (was, now) = (some_functions(edit rng), some_functions(edit rng))
    before = with_lines(edit rng, was, 1, [Line { text: old_line, marks: warned }])
    after = with_lines(edit rng, now, 1, [Line { text: new_line, marks: warned }])
    if compared(before, after).new != [] { continue }
    expect compared(before, padded(edit rng, after)).new == []
  }
}

test "a line that's still in its function wasn't edited into one that's added beside it" (
  seed: u32,
) {
  var rng = random.new(seed)
  for _ in 0..10 {
    functions = some_functions(edit rng)
    at = 1 + rng.below(functions[0].size)
    before = with_lines(edit rng, functions, at, [Line { text: old_line, marks: warned }])
    var after = with_lines(edit rng, functions, at, [
      Line { text: old_line },
      Line { text: "run(a, c)", marks: warned },
    ])
    after.insert(rng.below(after.size + 1), Line { text: "" })
    expect compared(before, after).persisting == []
  }
}

// The rule goes by how a line reads, so it warns about the twins too.
fn checked(lines: [Line]) -> List<Line> {
  lines.map(line => Line { ..line, marks: if line.text.starts_with("run") { warned } else { [] } })
}

test "a blank line changes no verdict if the twins have warnings too" (seed: u32) {
  var rng = random.new(seed)
  for _ in 0..10 {
    functions = some_functions(edit rng)
    at = 1 + rng.below(functions[0].size)
    before = checked(with_lines(edit rng, functions, at, [Line { text: old_line }]))
    var after = checked(with_lines(edit rng, functions, at, [Line { text: new_line }]))
    plain = compared(before, after)
    after.insert(rng.below(after.size + 1), Line { text: "" })
    expect compared(before, after).new.size == plain.new.size
  }
}

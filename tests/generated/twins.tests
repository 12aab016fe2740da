// Rule 4 for an edited line, when other lines read like its old or its new version.
import random
import ./projects { Line, Mark, Project, compared, pick, with_inserted }

const old_line = "run(a)"
const new_line = "run(a, b)"
const warned = [Mark { rule: "r", message: "", column: 0 }]

type Function = List<Line>

// Each has a name of its own, and the rest of its lines are often in the others too.
fn some_functions(edit rng: random.Rng) -> List<Function> {
  List.filled_by(2 + rng.below(3), name => {
    body = List.filled_by(rng.below(4), _ => Line {
      text: pick(edit rng, [old_line, old_line, new_line, "", "}", "step {rng.below(3)}"]),
    })

    [Line { text: "def f{name}" }] + body
  })
}

// Puts some lines in the first function, and then the functions in any order in the text a.
fn with_lines(
  edit rng: random.Rng,
  take functions: List<Function>,
  at: Size,
  lines: [Line],
) -> Project {
  functions[0] = functions[0][..at] + lines + functions[0][at..]
  rng.shuffle(edit functions)
  Project.of_pairs([("a", functions.flat_map(function => function))])
}

// A blank line, a fresh one or a copy of one that's there, but not the old line.
fn unrelated_line(edit rng: random.Rng, text: [Line]) -> Line {
  copies = text.map(line => line.text).filter(line => line != old_line)
  Line { text: pick(edit rng, copies + ["", "}", "inserted"]) }
}

test "an edited line keeps its warning, wherever its function goes and whatever is inserted" (
  seed: u32,
) {
  var rng = random.new(seed)
  for _ in 0..10 {
    functions = some_functions(edit rng)
    at = 1 + rng.below(functions[0].size)
    before = with_lines(edit rng, functions, at, [Line { text: old_line, marks: warned }])
    after = with_lines(edit rng, functions, at, [Line { text: new_line, marks: warned }])
    expect compared(before, after).new == []
    padded = with_inserted(edit rng, after, unrelated_line, fewest: 1, most: 3)
    expect compared(before, padded).new == []
  }
}

test "if it does in any two versions of a text, no insertion makes it look new" (seed: u32) {
  var rng = random.new(seed)
  for _ in 0..10 {
    (was, now) = (some_functions(edit rng), some_functions(edit rng))
    before = with_lines(edit rng, was, 1, [Line { text: old_line, marks: warned }])
    after = with_lines(edit rng, now, 1, [Line { text: new_line, marks: warned }])
    if compared(before, after).new != [] { continue }
    padded = with_inserted(edit rng, after, unrelated_line, fewest: 1, most: 3)
    expect compared(before, padded).new == []
  }
}

test "a line that's still in its function wasn't edited into one that's added beside it" (
  seed: u32,
) {
  var rng = random.new(seed)
  for _ in 0..10 {
    functions = some_functions(edit rng)
    at = 1 + rng.below(functions[0].size)
    before = with_lines(edit rng, functions, at, [Line { text: old_line, marks: warned }])
    var after = with_lines(edit rng, functions, at, [
      Line { text: old_line },
      Line { text: "run(a, c)", marks: warned },
    ])
    after["a"].insert(rng.below(after["a"].size + 1), Line { text: "" })
    expect compared(before, after).persisting == []
  }
}

// The rule goes by how a line reads, so it warns about the twins too.
fn checked(take project: Project) -> Project {
  for edit line in project["a"] {
    line.marks = if line.text.starts_with("run") { warned } else { [] }
  }

  project
}

test "a blank line changes no verdict if the twins have warnings too" (seed: u32) {
  var rng = random.new(seed)
  for _ in 0..10 {
    functions = some_functions(edit rng)
    at = 1 + rng.below(functions[0].size)
    before = checked(with_lines(edit rng, functions, at, [Line { text: old_line }]))
    var after = checked(with_lines(edit rng, functions, at, [Line { text: new_line }]))
    plain = compared(before, after)
    after["a"].insert(rng.below(after["a"].size + 1), Line { text: "" })
    expect compared(before, after).new.size == plain.new.size
  }
}

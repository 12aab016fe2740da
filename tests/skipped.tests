// Rules that weren't run. The rule s is the slow one, and q the quick one.
import findings { InputError, Options, Snapshot }
import ./helpers { marked_texts, summary }

// Texts whose lines are separated by commas, as in "one!q, two!s, three".
fn project(texts: [(Str, Str)]) -> Snapshot {
  spelled_out = texts.map(((_, lines)) => lines.replace(", ", "\n").replace("!", " !"))
  marked_texts(List.filled_by(texts.size, at => (texts[at].0, spelled_out[at][..])))
}

fn just_a(lines: Str) -> Snapshot { project([("a", lines)]) }

fn skipping(rules: [Text]) -> Options { Options { skipped_rules: Set.of(rules) } }

test "a current warning from a skipped rule is refused" {
  run = just_a("one!q, two!s, three")
  expect findings.compare(run, run, skipping(["s"])) fails :not_skipped("s")
  expect findings.compare(Snapshot {}, run, skipping(["s", "q"])) fails :not_skipped("q")
  expect "{InputError.not_skipped("slow")}"
    == "the rule slow is said to be skipped, but has a current warning"
}

test "names are compared exactly, and one that no warning has does nothing" {
  run = just_a("one!q, two!s, three")
  expect summary(findings.compare(run, run, skipping(["S", "t"]))) == "1->1 position, 2->2 position"
}

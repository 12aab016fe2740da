// Compares one long line with many short ones, and checks the answer and how long that took.
import findings { Options, Percent, Snapshot, Warning }
import ./common { TooSlow, WrongGroups, script }

// A text with a warning on each line.
fn warned(text: Text) -> Snapshot {
  Snapshot {
    warnings: List.filled_by(text.lines().size, at => Warning {
      path: "a.js",
      line: at + 1,
      rule: "r",
    }),
    texts: Map.of_pairs([("a.js", text)]),
  }
}

// This leaves room for a slow machine, but not for reading a long line again for each short one.
const time_per_statement = 250us

// A script is reformatted or minified, with its rule run or skipped.
fn measure(count: Size) {
  (long, short) = (warned(script(count)), warned(script(count, "\n")))
  for (change, baseline, full) in [("reformatted", long, short), ("minified", short, long)] {
    for is_skipped in [true, false] {
      for likeness in [Percent(50), 0] {
        scenario = "{count} statements {change}, at a likeness of {likeness}, skipped: {is_skipped}"
        var current = copy full, options = Options { min_line_likeness: likeness }
        if is_skipped {
          current.warnings.clear()
          options.skipped_rules.add("r")
        }

        start = Clock.monotonic()
        report = findings.compare(baseline, current, options)
        elapsed = Clock.monotonic() - start
        Console.print("{scenario}: {elapsed}")
        if elapsed > time_per_statement * count { fail TooSlow { scenario } }

        // At a likeness of 0, the long line is taken for an edit of one short one.
        kept = report.persisting.size + report.skipped.size
        if kept != if likeness == 0 { 1 } else { 0 } {
          fail WrongGroups { scenario, sizes: (report.new.size, kept, report.fixed.size) }
        }
      }
    }
  }
}

fn main() {
  for count in [20_000, 40_000, 160_000] { measure(count) }
}

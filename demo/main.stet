// A team adopts a small checker, accepts what it finds, and then edits and renames a file.
import findings { Snapshot, Warning }
import json

const first_draft = """
  def total(items):
      print(items)
      result = sum(items)  # TODO: handle discounts
      return result

  def ship(order):
      print(order)
      send(order)  # TODO: retry
  """

const second_draft = """
  import tax

  def total(items):
      print(items)
      result = sum(items) + tax.due(items)  # TODO: handle discounts
      print(result)
      return result

  def ship(order):
      send(order)  # TODO: retry
  """

// This stands in for a real checker, whose output you'd turn into Warnings.
fn run_checker(path: Str, text: Str) -> Snapshot {
  var snapshot = Snapshot {}
  snapshot.texts[path] = text
  for index, line in text.lines() {
    for (rule, banned) in [("no-print", "print("), ("no-todo", "TODO")] {
      if line.contains(banned) {
        snapshot.warnings.push(Warning { path, line: index + 1, rule })
      }
    }
  }

  snapshot
}

fn describe(warning: Warning) -> Text { "{warning.path}:{warning.line} {warning.rule}" }

fn main() {
  // The first baseline is just a snapshot. A real program would keep this in a file.
  saved = json.encode(run_checker("cart.py", first_draft))

  report = findings.compare(json.decode<Snapshot>(saved), run_checker("orders.py", second_draft))
  for old_path, path in report.renames() { Console.print("renamed     {old_path} to {path}") }
  for warning in report.new { Console.print("new         {describe(warning)}") }
  for found in report.persisting {
    Console.print("persisting  {describe(found.after)}: {found.evidence}")
  }

  for warning in report.fixed { Console.print("fixed       {describe(warning)}") }

  Console.print("The next baseline has {report.refreshed().warnings.size} warnings.")
}

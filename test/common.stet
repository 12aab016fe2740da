// What the timing scripts share. It has no main, so it isn't run as one.

// The sizes are those of the new, the persisting or skipped, and the fixed groups.
pub data WrongGroups { scenario: Text, sizes: (Size, Size, Size) }
pub data TooSlow { scenario: Text }

// A script whose statements are joined by this. With no separator, it's as a minifier writes it.
pub fn script(statements: Size, separator: Str = "") -> Text {
  List.filled_by(statements, at => "var v{at}=f(a,b{at % 7})==null?c{at}:d;").join(separator)
}

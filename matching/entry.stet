// A warning, with all that the passes need to know about its line.
import ./snapshot { Warning }

pub data Entry { warning: Warning, content: Text }

// Warnings of one kind are from the same rule, in the same text, on lines that read the same.
pub data Kind { path: Text, rule: Text, content: Text }

pub fn Entry.kind(self) -> Kind {
  Kind { path: @warning.path, rule: @warning.rule, content: @content }
}

// What a checker reported at one time, with the texts that it read.
import json { Json }

// Warnings are ordered by their fields, so a sorted list goes through each text from its top.
pub data Warning {
  path: Text,
  // Lines count from 1. Line 0 stands for the whole text, and the one after the last for its end.
  line: Size,
  column: Size = 0,
  rule: Text,
  message: Text = "",
}

pub Warning is Ordered

pub data Snapshot {
  warnings: List<Warning> = [],
  // The contents of each text, by its path. Every text that has a warning has to be here.
  texts: Map<Text, Text> = Map(),
}

pub Snapshot is Json

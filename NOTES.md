# Notes

## Open questions about the spec
None.

## Rules that must always hold
README.md gives the limits of rules 4 and 6, under "If an old warning looks new".

1. No warning is lost or made up. Each current one is new or persisting, and each old one is persisting, fixed or skipped.
2. Each old warning excuses at most one current warning.
3. An old warning only excuses one from the same rule.
4. Inserting unrelated lines, even inside moved code or around an edited line, never makes an old warning look new. An unrelated line is any but a copy of a warned line that the same rule warns about too, or a witness that's put back or copied beside a rival warning.
5. Refreshing the baseline never admits a new warning unless I ask.
6. Renaming a text doesn't make its warnings look new, though a rename that looks like another change has to be stated. Stating it in steps, through paths that neither snapshot has, gives the same report as stating it in one.
7. Unless I state a rename, a text that keeps its path, enough of its lines and one of its warnings is taken for itself, even if inserted lines made it so. Any other text that isn't taken to have gone elsewhere only loses its path to one that has more lines there than it has itself, counting distinct lines that have a word.
8. Copying isn't moving: if the text that an old one became still has all of its lines, its warnings excuse none elsewhere.
9. Skipping a rule changes no verdict or evidence for the other rules' warnings.
10. A refresh keeps every skipped warning, with its text, and at the line that its own is taken to have become.
11. A warning that was carried across an edit while its rule was skipped never excuses one with other wording.

## Other rules that a user would notice
### Input
- Paths are compared exactly as they're spelled. Lines end with LF or CR LF, and a leading byte order mark is ignored. The order of the input decides nothing.
- Of several errors, a skipped rule's is given first, then a rename's, then the baseline's and last the current snapshot's. Of several skipped rules that have current warnings, it names the first by name.

### Position and content
- A position settles a match only if the line is between the same landmarks, and no identical line came or went there. The ends of a text count as landmarks.
- Among other lines that read the same, a message that's the same apart from numbers counts most. Then come the landmarks, the column and the exact message, the diff's guess, and last the earliest with the earliest.
- The diff's guess among like warnings doesn't count across a landmark if they may be half of an edit or a move. That's where their text has both lost and gained warnings from their rule, or where a text has lost one of them, and enough of its witnesses are in a text that gained one.

### Edited lines
- Sharing both landmarks is tried first, and then either. Last, a line that would be a landmark, had it not been copied, counts at each of its copies. Among the lines that share them, the most alike wins, then the same message, the same column and the earliest.
- A line isn't an edit of another if either is still there, which goes by counting and not by the diff. It's still there if it's a landmark, or if the other's surroundings have as many lines like it as its own do. It also is if as many are right beside one of its own landmarks in the other version, and that version has no fewer in all. For those counts, a copied landmark ends the other version's surroundings.

### Moves
- A text only gives a warning to a move, or gets one, if it has lost or gained one of that rule on such a line. Where that's between two landmarks, position and content leave the ones that make the best moves, so witnesses outrank the diff's guess. They don't outrank the messages, the columns or the landmarks.
- Where moves compete, the one with the most moved witnesses wins, then the same message, then the same column. Last comes the earliest current warning, by path and line, and then the earliest old one.

### Renames
- A text that doesn't hold its path still stays there while enough of its lines do, unless alike texts seem to have taken each other's paths. That's when a text has lost a line, and all its lines and some of its warnings are under another path, which if it's new needs more of the warnings than the text kept. Both paths then go to the texts that fit them best, apart from one that's held.
- Any other text follows its lines to one new or rewritten text, and if there's none, it counts as rewritten in place. The one with the most of the old lines wins, then the one with the most of the old warnings, then the one whose path ends the same way, and then the one that differs least. The warnings in other copies are new. An old text without a word goes by all of its lines and chooses last, and an empty one is only taken for another empty one.

### Skipped rules
- A skipped warning's text and line are followed as if its rule had warned about every line that reads the same, and about any edit of one. If its line can't be followed, but its text still has one that reads the same, it's kept on the first of those.
- Rule 11 still applies if a later edit puts the old line back. It doesn't apply after a change of white space.

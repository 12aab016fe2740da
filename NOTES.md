# Notes

## Open questions about the spec
None.

## Rules that must always hold
1. No warning is lost or made up. Each current one is new or persisting, and each old one is persisting, fixed or skipped.
2. Each old warning excuses at most one current warning.
3. An old warning only excuses one from the same rule.
4. Inserting unrelated lines, even inside moved code, never makes an old warning look new. An unrelated line is any but a copy of a warned line that the same rule warns about too, or a witness that's put back or copied beside a rival warning. The limits are below.
5. Refreshing the baseline never admits a new warning unless I ask.
6. Renaming a text doesn't make its warnings look new. A rename that looks like another change has to be stated, as listed below.
7. Unless I state a rename, a text that keeps its path, enough of its lines and one of its warnings is taken for itself, even if inserted lines made it so.
8. Copying isn't moving: if the text that an old one became still has all of its lines, its warnings excuse none elsewhere.
9. Skipping a rule changes no verdict or evidence for the other rules' warnings.
10. A refresh keeps every skipped warning, with its text, and at the line that its own is taken to have become.
11. A warning that was carried across an edit while its rule was skipped never excuses one with other wording.
12. Unless I state a rename, a text that isn't taken to have gone elsewhere only loses its path to one that has more lines there than it has itself, counting distinct lines that have a word.
13. Stating a rename in steps, through paths that neither snapshot has, gives the same report as stating it in one.

## Other rules that a user would notice
- A warning whose own line was edited may look new if an insertion puts back its old line or another that was removed, or if the edited line can be confused with another warned line. Other insertions, including copies of lines that are still there, have to leave it matched.
- A rename has to be stated when the old path still has all the old lines, is kept by rule 7, or is only in `other_paths`; when the new path was only in the baseline's `other_paths`, is kept by rule 7, or still has all of its own old lines, as an empty text does; when the text that had the new path is kept by rule 12; when the renamed text lost lines and a similar one took its path; when it had no word and has gained one, even by an insertion; and when too few of its lines are left.
- Copying an old text's lines into another text can change which one it's taken for. So a text that lost a line, and that rule 7 doesn't keep, can lose its path to one that's merged into it and has more lines there.
- Each old text has at most one successor. If most of a text is split off, it follows that part, and the warnings that stayed behind persist only as moves.
- Where moves compete, the one with the most moved witnesses wins, then the same message, then the same column. Last comes the earliest current warning, by path and line, and then the earliest old one.
- Witnesses count at any distance. So if neighbors with like warnings go to different places, one can take the other's match, and leave a warning that looks new.
- A text only gives a warning to a move, or gets one, if it has lost or gained one of that rule on such a line. If one leaves and a like one arrives, content pairs those two unless rule 11 forbids it, and the one that left looks new where it went.
- Where a text has lost or gained like warnings between two landmarks, position and content leave the ones that make the best moves, unless a message or a column says otherwise. And once enough witnesses of such a warning are in a text that gained one, the diff's guess doesn't count across a landmark.
- Witnesses outrank a diff's guess, but not the messages, columns or landmarks. So where a text's like warnings were also reordered, or both came and went, an insertion such as a copy of a landmark can change which one is left to move, and make the moved one look new.
- A skipped warning's text and line are followed as if its rule had warned about every line that reads the same, and about any edit of one. If the rule tells such lines apart, the warning can be kept on the wrong one and look new, as when its line moves away and a like one arrives, or is edited and a more alike one is inserted beside it. So edited texts that are alike, and take each other's paths, need their renames stated if both have such a line.
- If a skipped warning's line can't be followed, but its text still has one that reads the same, it's kept on the first of those. An edited line only takes the skipped warnings of one old line.
- Rule 11 still applies if a later edit puts the old line back. It doesn't apply after a change of white space, or to a warning that's kept on another line that reads like its old one.
- A skipped warning can't be followed into or out of a text that's only in `other_paths`, unless a rename is stated. So it can look new when its rule next runs.
- If several skipped rules have current warnings, the error names the first by name.
- A warning about a whole text that's given line 1 is taken to be about that line, so it looks new once a line is inserted above.
- A position settles a match only if the line is in the same surroundings, and no identical line came or went there. Among other lines that read the same, a message that's the same apart from numbers counts most. Then come the surroundings, the column and the exact message, the diff's guess, and last the earliest with the earliest.
- A line isn't an edit of another if either is still there, which goes by counting and not by the diff. It is if it's a landmark, or if the other's surroundings have as many lines like it as its own do. It also is if as many are right beside one of its own landmarks in the other version, and that version has no fewer in all. For those counts, a copied landmark ends the other version's surroundings.
- Where a text has both lost and gained warnings from one rule, the diff's guess among those on like lines doesn't count across a landmark.
- Among edited lines in the same surroundings, the most alike wins, then the same message, the same column and the earliest. The order of the input decides nothing.
- A line's surroundings are its landmarks: the nearest lines above and below that have a word and occur exactly once in each version, or else the ends of the text. Sharing both is tried first, and then either. Last, a line that would be one of those, had it not been copied, counts at each of its copies.
- Rename detection counts only the lines that have a word, unless the text has none. An empty text is only taken for another empty one, so one that's renamed and filled needs a stated rename.
- Of several possible renames, the one with the most of the old lines wins, then the one with the most of the old warnings, then the one whose path ends the same way, and then the one that differs least. An old text without a word chooses last. The warnings in other copies are new.
- Where rule 7 doesn't decide, a text stays under its own path while enough of its lines do. Otherwise it follows them to a new or rewritten text, and if there's none, it counts as rewritten in place.
- The exception is for texts that are much alike and take each other's paths. If a text has lost a line, and all its lines and some of its warnings are under another path, both paths go to the texts that fit them best, apart from one that rule 7 keeps. A new path only counts if it has more of the warnings than the text kept.
- Paths are compared exactly as they're spelled. Lines end with LF or CR LF, and a leading byte order mark is ignored.

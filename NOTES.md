# Notes

## Open questions about the spec
- **Which lines are "unrelated"?** Taken to mean any line, except a copy of a warned line that the same rule warns about too. Such a copy adds one new warning, and if the two have the same message and column, either may be the one that's reported. Using the inserted lines beside them would guess better, but then an unrelated line could change the verdict.
- **Can rule 4 hold in full for a warning whose own line was also edited?** Not with "unrelated" taken that widely. If `f(a, b)` is edited to `f(a, c)` and then inserted again without its warning, that's the same input as a warning that was fixed and a new one on a new line. It's reported as new, since hiding a new warning is the greater harm. The same can happen when an insertion puts back another line that was removed, or when the edited line can be confused with another warned line. Other insertions, including copies of lines that are still there, have to leave it matched.
- **Which renames have to be found without being stated?** Some look just like another change, so rule 6 needs them stated. That's when the old path still has all the old lines, or is only in `other_paths`; when the new path was only in the baseline's `other_paths`, or still has all of its own old lines, as an empty text does; when the renamed text lost lines and a similar one took its path; and when too few of its lines are left. Copying an old text's lines into another text can also change which one it's taken for.
- **Does the message have to match?** The spec names only the rule, and messages quote line numbers and counts. So on a line that reads the same, the message only breaks ties. On an edited line it has to be the same apart from its numbers, or swapping one unused import for another would go unreported.
- **Should a fix excuse a new warning on an identical line?** It does, anywhere in the text and whatever the message, since that looks like a moved line. So cleaning one blank line and leaving spaces on another reports nothing, and nor does `import a, b` when the unused one changes from `a` to `b`. A refresh then keeps the new warning. Requiring the same message would report it, but also every warning whose message names a renamed function.
- **Is a shared header enough for a rename?** It is, if it's half of a deleted text's lines. An unrelated new text with that header then inherits the warnings that match, including those on the whole text. Discounting lines that many texts have would stop that, but lose texts that have nothing else.
- **What are words outside ASCII?** Every such character counts as a letter, even punctuation. So a line of Chinese is one word, and its warnings look new after any edit.
- **What about a warning on a whole text, which a checker pins to line 1?** It can't be told from a warning about that line, so the caller has to give it line 0. At line 1, it looks new once a line is inserted above.
- **Is code that moves to another text followed?** No. The spec speaks of edited and renamed texts, so each old text has at most one successor. If most of a text is split off, it follows that part, and the warnings that stayed behind look new.

## Rules that must always hold
1. No warning is lost or made up. Each current one is new or persisting, and each old one is persisting or fixed.
2. Each old warning excuses at most one current warning.
3. An old warning only excuses one from the same rule.
4. Inserting unrelated lines never makes an old warning look new.
5. Refreshing the baseline never admits a new warning unless I ask.
6. Renaming a text doesn't make its warnings look new. A rename that looks like another change has to be stated.
7. Unless I state a rename, a text that keeps its path, enough of its lines and one of its warnings is taken for itself.

## Other rules that a user would notice
- If a warning is fixed and the same one appears on an identical line of the same text, it counts as moved, and persists.
- A position settles a match only if the line is in the same surroundings, and no identical line came or went there. Among other lines that read the same, a message that's the same apart from numbers counts most. Then come the surroundings, the column and the exact message, the diff's guess, and last the earliest with the earliest.
- Among edited lines in the same surroundings, the most alike wins, then the same message, the same column and the earliest. The order of the input decides nothing.
- A line's surroundings are its landmarks: the nearest lines above and below that have a word and occur exactly once in each version, or else the ends of the text. Sharing both is tried first, and then either. Last, a line that would be one of those, had it not been copied, counts at each of its copies.
- Rename detection counts only the lines that have a word, unless the text has none. An empty text is only taken for another empty one, so one that's renamed and filled needs a stated rename.
- Of several possible renames, the one with the most of the old lines wins, then the one with the most of the old warnings, then the one whose path ends the same way, and then the one that differs least. An old text without a word chooses last. The warnings in other copies are new.
- Where rule 7 doesn't decide, a text stays under its own path while enough of its lines do. Otherwise it follows them to a new or rewritten text, and if there's none, it counts as rewritten in place.
- The exception is for texts that are much alike and take each other's paths. If a text has lost a line, and all its lines and some of its warnings are under another path, both paths go to the texts that fit them best, apart from one that rule 7 keeps. A new path only counts if it has more of the warnings than the text kept.
- Paths are compared exactly as they're spelled. Lines end with LF or CR LF, and a leading byte order mark is ignored.

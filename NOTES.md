# Notes

## Open questions about the spec
- **Which lines are "unrelated"?** Taken to mean any line, except a copy of a warned line that the same rule warns about too. Such a copy adds one new warning, and where the two can't be told apart, either may be the one that's reported.
- **Does the message have to match?** The spec names only the rule, and messages quote line numbers and counts. So on a line that reads the same, the message only breaks ties. On an edited line it has to be the same apart from its numbers, or swapping one unused import for another would go unreported.
- **What about a warning on a whole text, which a checker pins to line 1?** It can't be told from a warning about that line, so the caller has to give it line 0. At line 1, it looks new once a line is inserted above.
- **Is code that moves to another text followed?** No. The spec speaks of edited and renamed texts, so each old text has at most one successor.

## Rules that must always hold
1. No warning is lost or made up. Each current one is new or persisting, and each old one is persisting or fixed.
2. Each old warning excuses at most one current warning.
3. An old warning only excuses one from the same rule.
4. Inserting unrelated lines never makes an old warning look new.
5. Refreshing the baseline never admits a new warning unless I ask.
6. Renaming a text doesn't make its warnings look new.

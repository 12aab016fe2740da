# Reviews

## 2027-01-07, at 1de95c6
Four bugs, all with `skipped_rules`. None was found without that option.

**What I tried,** through a caller that isn't committed:
- Nine releases of Python's standard library, each against the next, with seven pattern rules and about 5,000 warnings, five of the rules skipped.
- One release with known answers: inserted lines, a moved folder, a copy of the project inside itself, CR LF with a byte order mark, and shuffled input. Those were all right. With a fifth of the functions split off, two warnings looked new, with the option or without.
- 40,000 small random projects with twins, copies and swapped paths. Nothing panicked.
- Times for minified, reformatted, split and moved texts, and the gaps that are listed last.

Below, `!s` marks a warning from the skipped rule, with any message after a colon, and `!q` one from a rule that ran. A *quick run* compares Before with Now less its s warnings, skips s, and refreshes. The *night run* compares that baseline with all of Now. A *direct run* compares Before with all of Now. The options are otherwise the defaults.

### 1. A skipped warning goes to a neighbor's edited line, and hides a new warning there
The warned line is deleted, and the clean line below it is edited.
```
Before                                   Now
def f():                                 def f():
user = load(cfg, "user")  !s:bad type    path = load(cfg, "folder")  !s:unsafe call
path = load(cfg, "dir")                  return path
return path
```
- **Right:** "bad type" is fixed, since README.md says so of a deleted line, and "unsafe call" is new at night, by rule 5. A direct run says both. Now's line 2 is plainly the old line 3, with 75% of its words against 50%.
- **Seen:** the quick run calls "bad type" skipped, and keeps it on the `path` line. The night run has nothing new, and says that "unsafe call" persists by position. The gap that README.md admits is for an edit of the warning's own line.

It also makes an old warning look new. Before is `top`, `log(user)`, `log(token) !s`, `end`, and Now is `top`, `log(account)`, `log(secret) !s`, `end`. A direct run matches line 3 with line 3. The quick run keeps the warning on line 2, and at night line 3 is new.

Real edits do this. From Python 3.8.18 to 3.9.18, a warning on line 685 of collections/\_\_init\_\_.py is kept on line 724, which is what the neighboring `return '%s()' % …` became.

### 2. A quick run takes minutes if a minified text is reformatted
Before is one line that joins `var v{i}=f(a,b{i % 7})==null?c{i}:d;` for each i below n, with a single s warning. Now has the same statements on a line each, and no warning.

| Text | Without the option | With s skipped |
|-|-|-|
| n = 20,000 (0.7 MB) | 0.01 s | 35 s |
| n = 40,000 (1.3 MB) | 0.02 s | 118 s |
| botocore's sagemaker service-2.json, from one line (2 MB) to 55,163 indented ones | 0.03 s | 86 s |

- **Right:** a second or so. README.md says "up to about three times as long", and its one exception is for many lines that read like the warned one. Here there are none.
- **Seen:** the times above, which grow with the square of the text's size.

### 3. A skipped warning is dropped if its edited line reads like one that's deleted elsewhere
```
Before           Now
def f():         def f():
run(a)  !s       run(a, b)  !s
def g():         def g():
run(a, b)        run(a, b)
def h():
run(a, b)
```
- **Right:** it's skipped and kept on line 2. README.md says that it's followed through edits, and is only fixed if its line is gone. A direct run matches it by surroundings, and the quick run does keep it if `h` isn't deleted.
- **Seen:** the quick run calls it fixed, the refresh drops it, and it's new at night.

### 4. A skipped warning leaves its text for an exact copy
Before, a is `h1`, `h2`, `h3`, `x !q`, `y !s`. Now b is an exact copy of that, and a is `h1`, `h2`, `h3`, `z`, `y !s`. That's a text that was saved under another name, and then had its q warning mended.
- **Right:** the s warning stays in a, and b's is new at night, as in a direct run. NOTES.md says that its text is followed as if its rule had warned about every line that reads the same, and then rule 7 keeps a. It does stay in a if b has one more line.
- **Seen:** the refresh keeps it in b. At night a's untouched warning is new, and the copy's is accepted.

### Known gaps, for the owner to decide
README.md or NOTES.md names each of these. I saw each happen, and each could hurt a user.

These hide a new warning:
- **Any message is accepted on a line that was edited while its rule was skipped.** `f(a, b) !s:slow` becomes `f(a, c) !s:unsafe`. A direct run calls that new, and the night run doesn't. This also makes bug 1 worse.
- **A quick run can accept what a full run wouldn't, for the rules that ran too.** In bug 4 it accepts the copy's q warning, which a direct run calls new. The ticket asks for that, since the answer is the same as without the option.
- **A fix on an identical line.** On `import a, b`, a warning about `a` excuses one about `b`.
- **A shared header.** A deleted text's warning on `import db` excuses one in an unrelated new text that has the same first two lines of four.
- **Moves.** A warning that's mended as its code moves excuses a like one further down the receiving text. Deleted code also excuses warnings in a copy of it that the baseline only listed.
- **A line of Chinese.** `say(今天天气很好)` excuses `say(我们去学校)`.

These make an old warning look new:
- **An edit removes an everyday word that the message happens to have.** `# this line does the real work !s:line too long` has `line` changed to `call`. A direct run matches it, but the quick run drops it.
- **A quick run guesses the wrong line or text.** That happened to 0 to 6 of about 5,000 warnings in each Python release, often where a warned line was split in two. It also happens if only one of two identical texts has an s warning, and that one is renamed as the other is deleted.
- **A text is renamed to a path that the quick run only lists,** and the rename isn't stated. Its skipped warnings are dropped.
- **A line is both moved and edited,** or two alike texts that share a warning swap paths without a stated rename.

## 2027-01-07, at 77656af
Four more bugs, and none needs `skipped_rules`. The code is the same as in the review above, so its four are still open.

**What I tried,** through a caller that isn't committed, and mostly with every rule run:
- 270,000 small random changes, each compared with and without inserted lines: blank ones, fresh ones, and copies of lines that are still there. That found bugs 1 and 2.
- 40,000 small projects with the options at their limits, listed texts and random stated renames. Nothing panicked, the order of the input changed nothing, and what was new was still new after a refresh.
- The renames that are detected between nine releases of Python's standard library, and a change of quotes in four of its files.
- Saving and loading a baseline with NUL, a lone CR, U+2028, odd paths and the largest column. It came back the same.
- Times for shuffled, regenerated, split and merged texts.

Below, `!r` marks a warning from the rule r. The options are the defaults, unless I give them.

### 1. A deleted blank text takes the path of an edited one, whose warnings all look new
The baseline also has `old/__init__.py`, which is a single newline, and is now deleted. conf.py has its quotes changed, and gains a blank line.
```
conf.py before            conf.py now
import os  !u             import os  !u
HOST = 'a'
print('x', HOST)  !p      HOST = "a"
                          print("x", HOST)  !p
```
- **Right:** both persist, by rule 4. NOTES.md says that such a text "counts as rewritten in place", and its limit for a text that another is merged into can hardly mean one blank line. Both do persist without the blank line, or without `old/__init__.py`.
- **Seen:** `renames()` says that `old/__init__.py` became conf.py. Both warnings are new, even the one on the untouched line, and a refresh drops the old ones. If u and p are skipped, both are called fixed.

With Python 3.11's html/entities.py, a rule on the spaces before a comment, and every `'` changed to `"`, all 287 warnings persist. With that blank text deleted too, all 287 are new.

It can hide a new warning as well. A blank `pkg/__init__.py` has a warning on the whole text, and its one line is then replaced by `VERSION = 1`. An unrelated new text, `import os`, a blank line and `run()`, has a like warning. That one is accepted, and the old one is called new.

### 2. An inserted blank line makes an edited line's warning look new
Two functions change places, and the warned line is edited. The other function has a line like its old version, with no warning.
```
Before          Now                Now, with one more blank line
def f():        def g():           def g():
run(a)          run(a, b)  !r      run(a, b)  !r
(blank)         def f():           def f():
def g():        run(a)             (blank)
run(a)  !r      (blank)            run(a)
                                   (blank)
```
- **Right:** it persists in both, since it's still just below `def g():`. Rule 4's limits in NOTES.md don't apply: no removed line is put back, and no other line is warned. "Other insertions … have to leave it matched."
- **Seen:** it persists by surroundings in the first. In the second it's new, and the old one is fixed.

Inserting a copy of a line that's still there can do the same. So can such a move and edit with no insertion, as in about 5% of the random ones.

### 3. Stating that a text was renamed twice makes its warnings look new
Before, a is `import os !u`, `run()`. Since the baseline it was renamed to b, and then to c, and it's unchanged. `renames` has both steps, a to b and b to c, as a version control system's log gives them.
- **Right:** the warning persists in c, as it does with no rename stated, or else the input is refused. README.md says that "you can pass a version control system's whole list", and neither of its two limits is this.
- **Seen:** it's new and the old one is fixed, with no error, and `renames()` is empty. The same happens if a was renamed to b and back, though the two snapshots are then identical. In a longer text, moves save only the unedited lines that have enough witnesses.

### 4. Splitting a large text into many takes time that grows with the square
Before is one text of n classes, as a code generator writes it. Class i is `class M{i}:` and 39 lines `f{i}_{j} = field({j})`, one of them warned. Now each class is in a text of its own.

| n | Lines | Split | With a rename to the first part stated | Merged back |
|-|-|-|-|-|
| 2,000 | 80,000 | 1.1 s | 0.08 s | 0.1 s |
| 8,000 | 320,000 | 19 s | 0.3 s | 0.5 s |
| 16,000 | 640,000 | 84 s | 0.7 s | not tried |

- **Right:** about a second for the largest. README.md lists three cases that grow with the square, and this is none of them, since no two lines read the same.
- **Seen:** the times above. The groups are right.

### More known gaps, for the owner to decide
- **A text that's mostly rewritten can lose its path to a smaller one.** From Python 2.7.18 to 3.6.15, test/test_str.py is taken to have become test/test_unicode.py, which was there all along. That has 67 new warnings then, against 31 when it's compared alone. And a three-line cElementTree.py is reported as renamed to ElementTree.py, though both paths are still there. A deleted text that's just `import os` does the same to conf.py in bug 1.
- **The last pass is slow on a regenerated table.** With 40 numbers on a line and a warning on each comma, 1,000 lines take 33 s, and 2,000 take over a minute. Reformatting a minified text with 8,000 warnings takes 6 s, and four times as long for twice as many.
- **Any two lines without a word are 100% alike.** A warning on `}` excuses a like one on `]);` in its place, even with `min_line_likeness` at 100. Only a comment in the code says so.

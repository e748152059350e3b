# Contest Test Case Bank

A register for someone who sets programming contest problems. Record a problem's scoring groups,
its tests and your deliberately wrong and slow solutions, and it shows which mistakes would slip
through and which tests add nothing. It runs in the browser, and has no server.

It's written in Stet, whose pages are experimental. It has been tried only in Chromium.

    stet run       # serves it at http://127.0.0.1:8080, and needs Node 22.15 or later
    stet test      # the page tests need Chromium
    stet prove
    stet release   # writes the site to site/dist, which works from any folder

## Using it

It opens with a sample problem that has one gap in its tests. Follow the findings to close it, or
start your own from the menu at the top.

- **Scores** has what each solution would score beside what it deserves, and what to do about any
  difference. Click a solution for its result on every test.
- **Results** is where you record what happened. Select cells and press A, W, T, M or R, or paste a
  judge's log, with verdicts in English or Korean. The page doesn't run any code itself.
- **Tests** has each test's sizes, its groups and what it catches. You can paste a list of them, and
  write a size as `200,000`, `2e5`, `2*10^5` or `20만`.
- **Groups** has the points and limits, and how near the tests come to each limit.
- **Smaller set** proposes the fewest tests that give the same scores. Pin any that you want anyway.

Ctrl+Z undoes up to 100 changes, until you reload or another tab changes something. Everything is
saved in this browser, which has room for about 5 MB, so record a large input by the command that
generates it. "Save to a file" makes a backup of the open problem.

## The rules, and what's proved

These are proved, for every input, of the functions in site/src/rules. A proof says nothing about a
call that panics, as by running out of memory.

| Rule | Where |
|-|-|
| A group holds exactly the tests that are within all of its limits. | group.stet |
| A group awards its points exactly when it has tests and they all pass. | scoring.stet |
| A score is undecided exactly when a group with no failure has a result missing, or has no tests. Whatever the missing results turn out to be, the score stays within the range that was given. | scoring.stet |
| A solution is said to slip through exactly the groups that it passes and doesn't deserve. | report.stet |
| The smaller set gives every recorded solution the same score, and the same outcome in each group. It keeps every pinned test, and every test whose missing result could still matter. | proposal.stet, trimming.stet |
| Deleting the spare tests changes no score, even if the proposal has gone out of date. | problem.stet |
| Deleting a single test is refused if it's the only one to catch a solution, in a group or at all, unless a warning of each such catch is passed along. There's no warning for a catch that another test makes too. | problem.stet, catches.stet |
| Changing a test's input or one of its recorded sizes clears its results, and no other test's. | test_case.stet, problem.stet |

The rest is only tested:

- That the smaller set is the smallest. That's compared with trying every subset of small generated
  problems. If a problem is too hard to search in full, the page says that there may be a smaller one.
- What a solution deserves, the findings, and the reasons that are given for keeping a test.
- Reading sizes, logs, lists and files.
- All that the page draws and does, including that it shows the warning before it passes it along,
  Undo, saving, and two tabs at once. The largest problem that's tested has 200 tests and 20 solutions.

Two things were only checked by hand: that a double click deletes one row, and that the verdict keys
work with a Korean keyboard layout.

## Where the brief was silent

- **One failure settles a group,** even if other results in it are missing, since they can't change
  it. So a log from a judge that stops at the first failure can be enough.
- **A group with no tests is undecided.** It doesn't award its points for free.
- **Limits are upper limits,** so a small test is in the larger groups too. For a subtask such as
  "every A is 1", add a size called "max A". A test stays out of a group that limits a size which it
  doesn't have.
- **What a solution deserves is a set of groups,** since the right total can come from the wrong
  ones. A correct solution deserves them all, and any other deserves only those that you tick.
- **Sizes are part of the input,** so changing one clears the results. Renaming a test doesn't, and
  nor does filling in a size that was added to the problem later.
- **The smaller set never empties a group,** and keeps a test that fits no group, whose sizes are
  probably wrong. Of two tests that are as useful as each other, it prefers the larger.
- **A test that a log has as both passed and failed** is recorded as failed.

## The code

site/src/rules has the rules, with no state or views. store.stet keeps the bank and its history,
screens/ has the five screens, and editors/ has the dialogs.

The page uses Stet's look, data_table and its grid, sortable, undo, uploads, icons, dialog, toasts,
tabs, menus, tooltips and shortcuts. It leaves out the grid's own editing, copy and paste, which
need a field in the row for each column, where here each solution adds a column. It leaves out
code_view too, since an input is plain numbers or one command.

# Contest Test Case Bank

A register for someone who sets programming contest problems. Record a problem's scoring groups,
its tests and your deliberately wrong and slow solutions, and it shows which mistakes would slip
through and which tests add nothing. It runs in the browser, and has no server.

It's written in Stet, whose pages are experimental. It has been tried only in Chromium.

    stet run       # serves it at http://127.0.0.1:8080, and needs Node 22.15 or later
    stet test      # the page tests need Chromium
    stet prove
    stet release   # writes the site to site/dist, which works from any folder

## Decisions

- **One failure settles a group,** whatever is missing. So a log from a judge that stops at the first
  failure can be enough. An empty group is undecided.
- **Typing `WA` gives WA.** An A within a second of a W, with no other key (but Shift) or click
  between them, changes nothing, however long it's held. Any other A gives AC at once. So to correct
  a W, wait a second or press A twice.
- **Points start at 1.**
- **Changing a recorded size clears the test's results.** Filling one in doesn't, and nor does
  removing a size from the problem.
- **A form that's out of date is refused.** Escape or a reload discards an unsaved one.
- **Damaged problems aren't repaired,** and a bank with repeated test ids is unreadable.
- **The page is in English only.**

## Using it

It opens with a sample problem that has one gap in its tests. Follow the findings to close it, or
start your own from the menu at the top.

- **Scores** has what each solution would score beside what it deserves, and what to do about any
  difference. Click a solution for its result on every test. Set the time limit here too. Once there
  is one, the range of limits that work and each solution's longest times are under the scores.
- **Results** is where you record what happened. Select cells and press A, W, T, M, R, O or P, for
  AC, WA, TLE, MLE, RE, OLE or PE. All but AC are failures. Or paste a judge's log, with verdicts in
  English, or in Korean with or without their spaces. There a lone O or P gives no result, since
  people write those for a pass. Press Enter to type a result's time. A cell such as `AC→TLE` or
  `TLE→?` has what was recorded, and then what it counts as. The page doesn't run any code itself.
- **Tests** has each test's sizes, its groups and what it catches. You can paste a list of them, and
  write a size as `200,000`, `2e5`, `2*10^5` or `20만`.
- **Groups** has the points and limits, and how near the tests come to each limit.
- **Smaller set** proposes the fewest tests that give the same scores and include the hardest. Pin
  any that you want anyway.

Ctrl+Z undoes up to 100 changes, until you reload or another tab changes something. Everything is
saved in this browser, which has room for about 5 MB, so record a large input by the command that
generates it. If a change can't be saved, an alert stays in sight and the browser asks before you
leave. "Save to a file" makes a backup of the open problem.

If what the browser has saved can't be read, the page starts again from the sample, and doesn't
repair it. An alert offers the exact text as a file. It stays, through changes and reloads, until you
discard that text and confirm. Each such text has an alert of its own. If there's no room to keep a
copy of it, changes can't be saved until it's discarded.

## Deleting several tests

Tick them on the Tests screen. The box in the heading ticks or unticks all that match the search, on
every page. The button deletes them as one change, pinned or not, and one Undo puts them all back.

- **A tick stays with its test** through sorting, paging, searching and renaming. Those that the
  search hides still count, and the page says how many they are. Leaving the screen, changing problem
  or reloading clears them all.
- **A test that's deleted loses its tick,** in any tab, and Undo doesn't bring that back. If this tab
  hasn't heard of it yet, the others still go, and the page counts just those.
- **It asks first if no test that's left would catch a mistake,** in a group or at all, as a row's own
  Delete does. The ticked tests are judged together, so two that cover for each other are asked about.
  If you decline, none is deleted and the ticks stay. The same goes if another tab has meanwhile left
  them the last to catch something that you weren't asked about.
- **A TLE that counts as missing (`TLE→?`) may be a catch,** though it decides no score. So deleting
  it, alone or with others, asks first too, if no test that's left catches that solution or has such a
  TLE for it, in a group or at all. It doesn't stand in for a real catch, which is still asked about.

## Times and the time limit

A problem may have a time limit, from 1 ms to 60 s. It can be changed, but not removed, except by
Undo. A result may have a time. Either is a number with ms, s, sec or 초, rounded up to whole
milliseconds. With no limit, results count as recorded. With one, they count as below, and scores,
findings, the warning on deleting and the smaller set all go by that. The warning also covers a TLE
that counts as missing.

| Recorded | Counts as that | Otherwise |
|-|-|-|
| AC, with a time | at a limit of that time or more | TLE |
| TLE, with the time at which it was stopped | at a limit of that time or less | missing |
| AC, with no time | at the limit that it was recorded under, or more | missing |
| TLE, with no time | at the limit that it was recorded under, or less | missing |
| Any other failure | at every limit | |

- **The first limit** is the one that the results so far were recorded under.
- **A verdict key** replaces a result with one that has no time. "Mark the rest AC" fills only cells
  that are really empty.
- **A log's line gives its first time** after the test's name, just before the verdict or anywhere
  after it. There, but not in a form, a time may have an exponent, as in `1.23e+03 ms` or `1.23e3 ms`.
  The rule has a limit: it can't tell what a time is for. `AC (limit 2 s) 310 ms` is read as 2 s,
  `AC 1 min 5 s` as 5 s, and `AC 1 100 ms` as 100 ms. Take such words out, or type the time.
  `1,5 s` and `3 seconds` aren't times, so the form says how many of the results have one. A line
  with anything else before its verdict, such as the memory used, gives no result and is listed.
- **Of two runs in one log** with the same verdict, the longer time is kept. A later log replaces the
  result, time and all, since the solution may have changed. Of two different failures, the first is
  kept.
- **The range** is the limits at which every correct or slow solution is known to pass the groups
  that it deserves, and to fail the others. Wrong solutions have no say in it. It's green only if
  the problem's limit is in it, and otherwise the page says whether that's above or below. With no
  range, it says neither.
- **Two findings give advice,** about any solution: that it passes a group which it deserves, but
  with a time over half the limit, or fails one which it doesn't, but would pass at twice the limit.
- **The smaller set keeps the hardest tests,** with or without a limit. That's a test with each
  correct or slow solution's longest time over all the groups that it deserves, one with a slow
  solution's longest time in each other group, and one at each size limit that a group's tests reach.
  A time counts here whatever its verdict. The scores are the same at the present limit, and may not
  be at another, so choose the limit before you delete tests.
- **An older copy of the page** opens a bank or a backup that has times, but ignores them and the
  limit, and drops them if it saves. So reload any tab that was left open.

## The rules, and what's proved

These are proved, for every input, of the functions in site/src/rules. A test *catches* a solution
that fails it. A pass, a failure and a missing result all mean what a result counts as at the
problem's present limit.

| Scores | Where |
|-|-|
| A group holds exactly the tests that are within all of its limits. A test *may join* it when only unrecorded sizes keep it out. | group.stet |
| A group awards its points exactly when it has tests, and they and any that may join it all pass. It's failed exactly when one of its own tests fails. Otherwise it's undecided. | scoring.stet |
| A score is undecided exactly when some group is. Whatever the missing sizes and results turn out to be, the score stays between the two numbers that were given. | scoring.stet |
| A correct solution deserves every group, and any other just those that you chose for it. It's said to slip through exactly the groups that it passes and doesn't deserve, and to fail wrongly exactly those that it fails and does deserve. | solution.stet, report.stet |
| A problem is called fair exactly when it has groups and solutions, and each solution passes the groups that it deserves and fails the others. Then every score is decided, and is the one deserved. | report.stet |
| There's at least one finding of something unfair exactly when some solution slips through a group or fails one wrongly. That each such case has a finding is only tested. | findings.stet |

| Times | Where |
|-|-|
| A result counts as the table of times above says. Raising the limit never lowers either end of a score. | run.stet, scoring.stet |
| A group is passed or failed at a limit only if a judge would find the same there. This assumes that a solution takes the same time on every run, and that a result with no time was really run at the limit that it was recorded under. | scoring.stet |
| A result with no time is recorded under the limit that's set when you enter it, or under the first limit if there's none yet. | problem_results.stet |
| Setting the limit loses no verdict or time, and changing it and then changing it back restores the problem exactly. No other change alters or removes the limit. | problem_results.stet, problem.stet |
| A limit from 1 ms to 60 s is in the range exactly when, at that limit, every correct or slow solution passes the groups that it deserves and fails the others. | limit_range.stet |
| A limit is rightly called below, within or above the range. There's said to be no range exactly when no limit works. | limit_range.stet |
| A solution's longest time in a group is the longest that's recorded on that group's tests. | hardest.stet |

| Recording and editing | Where |
|-|-|
| Recording results changes only the cells that were named, each to the last verdict and time given for it. | problem_results.stet |
| Typing a time changes one cell and keeps its verdict. It's refused if that verdict or time, or the test's input or a recorded size, has changed meanwhile. | problem_results.stet |
| A judge's log is refused, with nothing recorded, if the limit, or the input or a recorded size of a test that it's for, isn't what the form saw. So it is if one of its names has passed to a test with another input. It's refused for nothing else, unless its test or solution is gone. That each form keeps what it saw when it opened is only tested. | problem_results.stet |
| "Mark the rest AC" fills just the empty cells of its column, and counts them, so it never hides a failure. Clearing a column, or deleting a solution, empties that column and no other. | problem_results.stet, problem.stet |
| Changing a test's input or one of its recorded sizes clears its verdicts and times, and no other test's. Renaming it or filling in a size keeps them. | test_case.stet, problem.stet |
| Nothing else changes a result, a time or an input, apart from deleting its test. A new test or solution starts with no results. | problem.stet |
| The groups change only when you change a group, or remove a size, which lifts the limits on it. The solutions change only when you change a solution or delete a group. Adding a problem leaves the others as they were. | problem.stet, bank.stet |
| Editing a test, a group, a solution or a problem's name and sizes never overwrites a value that has changed since the form opened. | problem.stet, bank.stet |

| Deleting tests | Where |
|-|-|
| Deleting one test or several is refused unless you were warned of each catch that would be lost. A catch is lost if they catch a solution that no remaining test does, either at all or in a group that they're in or may join. It may be lost if they have a TLE that counts as missing, and no remaining test there catches that solution or has such a TLE, and that needs a warning too. There's no warning for anything else. | problem.stet, catches.stet |
| No way of deleting takes the last test that shows a solution's mistake, in a group or at all, without a warning. A test shows one by any recorded failure, even a TLE that counts as missing, or by a pass that took longer than the limit. The smaller set gives no warning, so it never takes that test. | problem.stet, catches.stet |
| Deleting several tests is refused for no other reason. It takes all of them or none, and counts those that went. The other tests stay exactly as they were, in order, and so does the rest of the problem. | problem.stet |
| The smaller set gives every recorded solution the same score, and the same outcome in each group. It empties no group. | proposal.stet, trimming.stet |
| It keeps every test that's pinned, fits no group, may join a group, or has a missing result that could still matter. It also keeps a hardest test of each of the three kinds above. No single test in it could go too. | proposal.stet, trimming.stet, hardest.stet |
| Every test is listed to keep or to drop, and not both. Deleting those to drop leaves exactly those to keep. | proposal.stet |
| Even if that list is out of date, deleting it changes no score, and leaves a hardest test of each kind. It takes no test that's unlisted, pinned, or the last to catch a solution. It leaves a listed test only if that's now needed, and counts those that went. | problem.stet |
| No change to a problem removes a test, except deleting one, deleting several, or adopting the smaller set. | problem.stet |

| Files | Where |
|-|-|
| A problem that's new or from a file is *well formed*. No id is used twice, no name is blank, no two sizes, tests or solutions share a name, and no limit or verdict is for something that's gone. Every change keeps it so, even one that's refused. | problem.stet, problem_soundness.stet, problem_file.stet |
| The backup of a well-formed problem opens as it was saved. | problem_file.stet |
| Whatever a file held, a new group starts out deserved only by correct solutions, and a new size starts with no values. | problem.stet, problem_soundness.stet |

Two things are proved of the page itself, in app.stet, and rest on Stet's model of a page. You count
as warned about deleting a test only after a yes in a dialog, and nothing is removed from the
browser's storage without one. Saving over what's stored isn't covered. What the dialogs say is only
tested. So is that an unreadable bank is set aside before it's saved over, that it's offered exactly,
and that discarding it removes nothing else.

The proofs stop at these points:

- They begin with the values that a rule is given, so a log or a list that's misread gives a wrong
  score all the same. That a button or a form passes the right test, cell or sizes, and that a screen
  draws the answer, is only tested.
- The warning and the smaller set protect only what's caught at the present limit, and the last TLE
  that counts as missing. A test that would be the only one to catch a solution at another limit may
  still go with no warning, as by a slow pass, or by a TLE that ran longer than the one that's left.
- Undo puts back a whole earlier version, so the rules about changes don't cover it. It can take away
  a test or a result with no warning.
- Those about files assume that the browser's JSON parser reads what Stet's would.
- A problem that comes from the browser's storage is checked only for its shape and its tests' ids.
  If a hand or an earlier version has left it ill formed, the rules about backups and about a new
  solution's results don't cover it. "Save to a file" checks each time, and says if the file won't open.
- They say nothing about a call that panics, as by running out of memory.

It's checked at run time that a file is well formed, and that a problem's name isn't blank.

The rest is only tested:

- That the smaller set is the smallest. That's compared with trying every subset of six generated
  tests, with pins, missing results, unrecorded sizes and groups that have no limit. If a problem is
  too hard to search in full, the page says that there may be a smaller one. With times and a limit,
  it's every subset of four. The proof that no single test could go shares the code's idea of which
  is the hardest, so only this checks that none is kept as the hardest when it isn't.
- The findings' words and order, that an undecided group has one, the tests and sizes that it asks
  for, and the advice, including that about half and twice the limit. Also the reasons that are
  given for keeping or dropping a test.
- Which solution and test are named for each end of the range, what's said to be in its way, and its
  color.
- Which tests are ticked, how many are hidden, and that one Undo puts the deleted ones back.
- That banks and backups from earlier versions open with the same scores. `stet check` also compares
  the saved types with those in saved/.
- Which names count as blank or as the same, and that any other is accepted.
- That the list of sizes is saved as it was typed, and that an edit of a test, a solution or a problem
  which is up to date isn't refused.
- Reading sizes, times, logs and lists, and the rule for typing `WA`.
- The rest of what the page draws and does, including Undo, saving, that a refused change leaves
  nothing behind, and two tabs at once. The largest problem that's tested has 200 tests and 20
  solutions.

The verdict keys are tested with the events that a Korean keyboard sends, but were only tried with
a real one by hand.

## Where the brief was silent

- **Limits are upper limits,** so a small test is in the larger groups too. For a subtask such as
  "every A is 1", add a size called "max A". A test stays out of a group that limits a size which it
  doesn't have, but a solution has to pass it before that group awards its points.
- **What a solution deserves is a set of groups,** since the right total can come from the wrong
  ones. A correct solution deserves them all, and any other deserves only those that you tick.
- **The smaller set never empties a group,** and keeps a test that fits no group, whose sizes are
  probably wrong. Of two tests that are as useful as each other, it prefers the larger.
- **A test that a log has as both passed and failed** is recorded as failed. A single line that
  begins with a pass and goes on to name a failure gives no result, and is listed. There a failure's
  Korean name counts whatever is joined to it, as in `OK, 오답입니다`, and its full English name counts
  without its spaces, as in `OK WrongAnswer`. Other words after a pass, such as `FAIL`, aren't
  understood, so that line is recorded as AC. With no pass before it, `오답입니다` or `WrongAnswer` gives
  no result either, and is listed.
- **In a pasted row with tabs,** a cell that's wholly in quotes may have line breaks and tabs, and two
  quotes inside it stand for one, as a spreadsheet copies them. If a quote opens a cell and is never
  closed, the list is refused. So it is if the quote is closed in the middle of a cell on a later line,
  which may be another row. Other quotes, as in `"./my gen" 5`, are kept. Spaces and line breaks at
  the two ends of an input are left out, in quotes or not.
- **In a pasted list with no tabs,** a size ends at the first space that isn't beside `*`, `×` or `^`,
  or before `만`. So `200 000` is two cells, and a size of three digits that starts with 0 is refused.
  That rule has a limit. It can't tell `200 500` from two sizes, and if the line's last size is
  `200 000`, that's read as 200 with an input that starts `000`, as an input may. Write `200,000`, or
  use tabs.
- **A file that ticks a group which doesn't exist still opens,** and so does one with a value for such
  a size. They count for nothing, since no later group or size is given that id.
- **A form is out of date** if another tab has edited, deleted or undone its record, or a size that
  it would rename or keep. A group's limit on a size that's gone is just left out. Undo never frees
  an id, so a form can't land on a record that was added later.
- **A log or a time is out of date** if a test that it would record on has another input or recorded
  size than when the form opened, and a log is if the limit is different too. The form says why and
  keeps its text, and nothing is recorded. Changes to other tests don't matter, and nor does filling in
  a size, or a change that has been changed back. A test that's added while a log's form is open is
  held to the input that it came with, and to that of any test which had its name.

## The code

site/src/rules has the rules, with no state or views. store.stet keeps the bank and its history,
screens/ has the five screens, and editors/ has the dialogs.

The page uses Stet's look, data_table and its grid, sortable, undo, uploads, icons, dialog, toasts,
tabs, menus, tooltips and shortcuts. It leaves out the grid's own editing, copy and paste, which
need a field in the row for each column, where here each solution adds a column. The ticks are kept in
data_table's selection, but not by the table's own boxes, which drop a tick that the search hides,
and whose heading ticks only one page. It leaves out code_view too, since an input is plain numbers
or one command.

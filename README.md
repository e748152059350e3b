# Contest Test Case Bank

This page is for someone who sets programming contest problems. You record a problem's scoring
groups, its tests, and what your correct, wrong and slow solutions did on each test. The page shows
which mistakes would slip through, and which tests add nothing. It doesn't run any code itself.

It runs in the browser and has no server. To start it, you need Stet and Node 22.15 or later. Run
this command in this folder, and open http://127.0.0.1:8080.

    stet run

## An example

The page opens with a sample problem, Lantern Festival, whose tests have one gap.

1. **Find the mistake.** Under Scores, the first finding is "32-bit sums slips through group 2, for
   23 points". That solution scores 34 and deserves 11, since no test in group 2 makes it overflow.
2. **Add a test that catches it.** Click "Add such a test". The form already has group 2's limits,
   N = 5,000 and Q = 5,000. Type the name `13-mid-bright` and the input `gen bright 5000 5000`, and
   click "Save test".
3. **Record what happened.** You would now run each solution on that input. Go to Results, and in the
   row of 13-mid-bright, click each solution's cell and press its key from this table.

   | Prefix sums | Plain loop | All pairs | 32-bit sums | Off by one | Short array | Slow input |
   |-|-|-|-|-|-|-|
   | A | A | T | W | W | A | A |

4. **Fill in the one result that's missing.** Back under Scores, a finding says "Slow input is
   undecided in group 4". Click "Record results", click the cell of Slow input on 11-large-wide, and
   press T. Scores now says "Every solution scores what it deserves", and 32-bit sums scores 11.
5. **Get the smaller set.** Click "See which". The page proposes to keep 02-one-lantern,
   04-small-bright, 08-long-bright, 11-large-wide and 13-mid-bright. Click "Delete 8 tests". The
   scores are still 100, 53, 11, 11, 0, 34 and 53.

To start a problem of your own, use the menu at the top. Each problem has five screens.

- **Scores** has what each solution would score beside what it deserves, and findings that say what
  to do about any difference. Click a solution for its results on the tests of each group.
- **Results** is where you record what happened.
- **Tests** has each test's sizes, its groups and what it catches.
- **Groups** has the points and limits, and how near the tests come to each limit.
- **Smaller set** proposes which tests to keep.

## The rules

A rule that ends with *Proved* has been proved for every input, in the files of site/src/rules that
it names. The others are only tested, and [a later section](#whats-proved-and-whats-only-tested) says
where the proofs stop.

A test *catches* a solution that fails it. A pass, a failure and a missing result all mean what a
result counts as at the problem's present time limit.

### Groups and scores

- A group's points start at 1. Its limits are upper limits, so a small test is in the larger groups
  too. For a subtask such as "every A is 1", add a size called "max A".
- A group holds exactly the tests that are within all of its limits. A test *may join* it when only
  unrecorded sizes keep it out. *Proved in group.stet.*
- A group awards its points exactly when it has tests, and they and any that may join it all pass.
  It's failed exactly when one of its own tests fails, whatever is missing. Otherwise it's undecided,
  as an empty group is. *Proved in scoring.stet.*
- A score is undecided exactly when some group is, and is then given as two numbers. Whatever the
  missing sizes and results turn out to be, it stays between them. *Proved in scoring.stet.*
- What a solution deserves is a set of groups, since the right total can come from the wrong ones. A
  correct solution deserves them all, and any other just those that you tick. It *slips through*
  exactly the groups that it passes and doesn't deserve, and *fails wrongly* exactly those that it
  fails and does deserve. *Proved in solution.stet and report.stet.*
- A problem is called fair exactly when it has groups and solutions, and each solution passes the
  groups that it deserves and fails the others. Then every score is decided, and is the one deserved.
  *Proved in report.stet.*
- There's at least one finding of something unfair exactly when some solution slips through a group
  or fails one wrongly. *Proved in findings.stet.*
- Each such case has a finding, and so does an undecided group.

### Adding and editing

- You can write a size as `200,000`, `2e5`, `2*10^5` or `20만`. Record a large input by the command
  that generates it.
- Changing a test's input or one of its recorded sizes clears its verdicts and times, and no other
  test's. Renaming it, filling in a size or removing a size from the problem keeps them.
  *Proved in test_case.stet and problem.stet.*
- Nothing else changes a result, a time or an input, apart from recording or clearing results, and
  deleting their test or solution. A new test or solution starts with no results.
  *Proved in problem.stet.*
- The groups change only when you change a group, or remove a size, which lifts the limits on it. The
  solutions change only when you change a solution or delete a group. Adding a problem leaves the
  others as they were. *Proved in problem.stet and bank.stet.*

### Pasting a list of tests

- Under Tests, you can paste a row for each test, with its name, its sizes and then its input. Spaces
  and line breaks at the two ends of an input are left out, in quotes or not.
- In a row with tabs, a cell that's wholly in quotes may have line breaks and tabs, and two quotes
  inside it stand for one, as a spreadsheet copies them. Other quotes, as in `"./my gen" 5`, are kept.
- The list is refused if a quote opens a cell and is never closed. So it is if the quote is closed in
  the middle of a cell on a later line, which may be another row.
- In a list with no tabs, a size ends at the first space that isn't beside `*`, `×` or `^`, or before
  `만`. So `200 000` is two cells, and a size of three digits that starts with 0 is refused.

### Recording results

- Select cells under Results, and press A, W, T, M, R, O or P, for AC, WA, TLE, MLE, RE, OLE or PE.
  All but AC are failures. A key replaces a result with one that has no time. Delete or Backspace
  clears the cells, and Enter lets you type a result's time.
- Typing `WA` gives WA. An A within a second of a W, with no click or other key but Shift between
  them, changes nothing, however long it's held. Any other A gives AC at once. So to correct a W, wait
  a second or press A twice.
- Recording results changes only the cells that were named, each to the last verdict and time given
  for it. Typing a time changes one cell and keeps its verdict. *Proved in problem_results.stet.*
- "Mark the rest AC" fills just the cells of its column that are really empty, and counts them, so it
  never hides a failure. Clearing a column, or deleting a solution, empties that column and no other.
  *Proved in problem_results.stet and problem.stet.*

### Pasting a judge's log

Select one of a solution's cells under Results, and click "Paste a judge's log". Since one failure
settles a group, a log from a judge that stops at the first failure can be enough.

- A line has a test's name and then a verdict, as in `03-small-random: Wrong answer 12 ms`. The
  verdict may be in English, or in Korean with or without its spaces.
- The verdict is read from the first words after the name, apart from a time. If they aren't a verdict,
  as in `mem 2048 KB AC`, the line gives no result, and the form lists it. A lone O or P isn't one,
  since people write those for a pass. Nor is `오답입니다` or `WrongAnswer`.
- A line that begins with a pass and goes on to name a failure gives no result either, and is listed.
  There a failure's Korean name counts whatever is joined to it, as in `OK, 오답입니다`, and its full
  English name counts without its spaces, as in `OK WrongAnswer`.
- A line gives its first time after the test's name, just before the verdict or anywhere after it. In
  a log, but not in a form, a time may have an exponent, as in `1.23e+03 ms` or `1.23e3 ms`. `1,5 s`
  and `3 seconds` aren't times, so the form says how many of the results have one.
- If a log has a test as both passed and failed, it's recorded as failed. Of two different failures,
  the first is kept. Of two runs with the same verdict, the longer time is kept.
- A later log replaces a result, time and all, since the solution may have changed.

### Times and the time limit

A problem may have a time limit from 1 ms to 60 s, which you set under Scores, and which only Undo can
take away. A result may have a time. Write either as a number with ms, s, sec or 초, and it's rounded up
to whole milliseconds. A cell such as `AC→TLE` or `TLE→?` has what was recorded, and then what it counts
as.

- With no limit, results count as recorded. With one, they count as in this table, and raising the
  limit never lowers either end of a score. *Proved in run.stet and scoring.stet.*

  | Recorded | Counts as that | Otherwise |
  |-|-|-|
  | AC, with a time | at a limit of that time or more | TLE |
  | TLE, with the time at which it was stopped | at a limit of that time or less | missing |
  | AC, with no time | at the limit that it was recorded under, or more | missing |
  | TLE, with no time | at the limit that it was recorded under, or less | missing |
  | Any other failure | at every limit | |

- A result with no time is recorded under the limit that's set when you enter it, or under the first
  limit if there's none yet. *Proved in problem_results.stet.*
- A group is passed or failed at a limit only if a judge would find the same there. This assumes that
  a solution takes the same time on every run, and that a result with no time was really run at the
  limit that it was recorded under. *Proved in scoring.stet.*
- Setting the limit loses no verdict or time, and changing it and then changing it back restores the
  problem exactly. No other change to a problem alters the limit or removes it.
  *Proved in problem_results.stet and problem.stet.*
- Once there's a limit, Scores shows the *range* of limits that work, and each solution's longest
  times. The range is green only if the problem's limit is in it. Otherwise the page says whether
  that's above or below, unless there's no range.
- A limit from 1 ms to 60 s is in the range exactly when, at that limit, every correct or slow solution
  passes the groups that it deserves and fails the others. Wrong solutions have no say in it. A limit
  is rightly called below, within or above the range, and there's said to be no range exactly when no
  limit works. *Proved in limit_range.stet.*
- A solution's longest time in a group is the longest that's recorded on that group's tests.
  *Proved in hardest.stet.*
- Two findings give advice about any solution. One says that it passes a group which it deserves, but
  with a time over half the limit. The other says that it fails a group which it doesn't deserve, but
  would pass at twice the limit.

### Deleting tests

Under Tests, delete one test by its row's button, or tick several and delete them together, pinned or
not. One Undo puts them all back. The box in the heading ticks or unticks all that match the search, on
every page.

- A tick stays with its test through sorting, paging, searching and renaming. Those that the search
  hides still count, and the page says how many they are. Leaving the screen, changing problem or
  reloading clears them all.
- A test that's deleted in any tab loses its tick, and Undo doesn't bring the tick back.
- A catch is *lost* if the tests that go catch a solution and no remaining test does, either at all or
  in a group that they're in or may join. They're judged together, so two that cover for each other
  can lose one. A `TLE→?` decides no score and doesn't stand in for a real catch, but it may be one.
  So it's lost too, if no remaining test there catches that solution or has such a TLE. Deleting is
  refused unless you were warned of each loss, and there's no warning for anything else.
  *Proved in problem_deleting.stet and catches.stet.*
- The warning is a question. If you decline, no test is deleted and the ticks stay. The same goes if
  another tab has meanwhile left the tests with a loss that you weren't asked about.
- A row's button is also refused if its test has gone already, and deleting is refused for no other
  reason. It takes all of the chosen tests that are still there, or none, and counts those that went.
  The other tests stay exactly as they were, in order, and so does the rest of the problem.
  *Proved in problem_deleting.stet.*
- No change to a problem removes a test, except those two deletions and adopting the smaller set. None
  of them takes the last test that shows a solution's mistake, in a group or at all, without a warning.
  A test shows one by any recorded failure, even a `TLE→?`, or by a pass that took longer than the
  limit. The smaller set gives no warning, so it never takes that test.
  *Proved in problem.stet and problem_deleting.stet.*

### The smaller set

- The page proposes the fewest tests that keep the rules below. Of two that are as useful as each
  other, it prefers the larger. If a problem is too hard to search in full, the page says that there
  may be a smaller set.
- The set gives every recorded solution the same score, and the same outcome in each group. It empties
  no group. *Proved in proposal.stet and trimming.stet.*
- It keeps every test that you've pinned, that may join a group, or that has a missing result which
  could still matter. It keeps one that fits no group too, since its sizes are probably wrong.
  *Proved in proposal.stet and trimming.stet.*
- It keeps the *hardest* tests, with or without a time limit, and they're of three kinds. One has a
  correct or slow solution's longest time over all the groups that it deserves. Another has a slow
  solution's longest time in a group that it doesn't. The third is at a size limit that a group's tests
  reach. A time counts here whatever its verdict. *Proved in proposal.stet and hardest.stet.*
- No single test in it could go too. Every test is listed to keep or to drop, and not both. Deleting
  those to drop leaves exactly those to keep. *Proved in proposal.stet.*
- Even if that list is out of date, deleting it changes no score, and leaves a hardest test of each
  kind. It takes no test that's unlisted, pinned, or the last to catch a solution. It leaves a listed
  test only if that's now needed, and counts those that went. *Proved in problem_deleting.stet.*

### Forms and other tabs

- Escape or a reload discards a form that hasn't been saved. A form that's out of date is refused. It
  says why and keeps its text, and nothing is saved.
- Editing a test, a group, a solution or a problem's name and sizes never overwrites a value that has
  changed since the form opened. *Proved in problem.stet and bank.stet.*
- Such a form is out of date if another tab has edited, deleted or undone its record, or a size that it
  would rename or keep. A group's limit on a size that's gone is just left out. Undo never frees an id,
  so a form can't land on a record that was added later.
- A time is refused if that result's verdict or time, or its test's input or a recorded size, isn't
  what the form saw. *Proved in problem_results.stet.*
- A log is refused, with nothing recorded, if the limit, or the input or a recorded size of a test that
  it's for, isn't what the form saw. So it is if one of its names has passed to a test with another
  input. It's refused for nothing else, unless its test or solution is gone.
  *Proved in problem_results.stet.*
- Each of those two forms goes by what it saw when it opened. So changes to other tests don't matter,
  and nor does filling in a size, or a change that has been changed back. A test that's added while a
  log's form is open is held to the input that it came with.

### Undo, saving and backups

- Ctrl+Z undoes up to 100 changes, until you reload or another tab changes something.
- Everything is saved in this browser, which has room for about 5 MB. If a change can't be saved, an
  alert stays in sight, and the browser asks before you leave.
- If what the browser has saved can't be read, as when it has repeated test ids, the page starts again
  from the sample. An alert offers the exact text as a file. It stays, through changes and reloads,
  until you discard that text and confirm. Each such text has an alert of its own. If there's no room
  to keep a copy of it, changes can't be saved until it's discarded.
- "Save to a file" makes a backup of the open problem, and "Open a file" adds one beside the others.
  Banks and backups from earlier versions open with the same scores. Nothing that's damaged is repaired.
- A problem that's new or from a file is *well formed*. No id is used twice, no name is blank, no two
  sizes, tests or solutions share a name, and no limit or verdict is for something that's gone. Every
  change keeps it so, even one that's refused, and its backup opens as it was saved.
  *Proved in problem.stet, problem_soundness.stet and problem_file.stet.*
- A file still opens if it ticks a group that doesn't exist, or has a value for such a size.
- Whatever a file held, a new group starts out deserved only by correct solutions, and a new size
  starts with no values. *Proved in problem.stet and problem_soundness.stet.*

## What's proved, and what's only tested

Besides the rules that are marked above, two things are proved of the page itself, in app.stet. They
rest on Stet's model of a page. You count as warned about deleting a test only after a yes in a dialog,
and nothing is removed from the browser's storage without one. Saving over what's stored isn't covered.
That a file is well formed, and that a problem's name isn't blank, is checked at run time.

The proofs stop at these points.

- They begin with the values that a rule is given, so a log or a list that's misread gives a wrong
  score all the same.
- Undo puts back a whole earlier version, so the rules about changes don't cover it. It can take away
  a test or a result with no warning.
- Those about files assume that the browser's JSON parser reads what Stet's would.
- A problem that comes from the browser's storage is checked only for its shape and its tests' ids. If
  a hand or an earlier version has left it ill formed, the rules about backups and about a new
  solution's results don't cover it. "Save to a file" checks each time, and says if the file won't open.
- They say nothing about a call that panics, as by running out of memory.

Everything else is only tested, and these are the main parts of that.

- The smaller set is tested to be the smallest, against every subset of six generated tests, with pins,
  missing results, unrecorded sizes and groups that have no limit. With times and a limit, it's every
  subset of four. The proof that no single test could go shares the code's idea of which is the hardest,
  so only this checks that none is kept as the hardest when it isn't.
- Reading sizes, times, logs, lists and keys is only tested, and so is which names count as blank or as
  the same. The Korean keys are tested with the events that such a keyboard sends.
- All of the page's words are only tested. That covers what the findings, the dialogs and the notes
  say, the reasons for keeping or dropping a test, and which solution and test are named for each end
  of the range.
- It's only tested that a button or a form passes on the right test, cell or sizes, that a screen draws
  the answer, and that an edit of a test, a solution or a problem which is up to date isn't refused.
- Ticks, Undo, saving, setting aside an unreadable bank and two tabs at once are only tested, and so is
  that a refused change leaves nothing behind. `stet check` also compares the saved types with those in
  saved/. The largest problem that's tested has 200 tests and 20 solutions.

## Known limits

- **A log's words can be misread.** A label that spells a verdict is taken for one, so `M 2048 KB AC`
  is read as MLE, and `TL: 2 s, AC 30 ms` as TLE. After a pass, other words than a failure's name
  aren't understood, so `OK FAIL` and `정답 아님` are recorded as AC. If tests are named by numbers, a
  summary such as `1 Wrong answer` is read as test 1's result.
- **A log's first time may be the wrong one,** and the form doesn't show which it read.
  `AC (limit 2 s) 310 ms` and `AC 310/2000 ms` give 2 s, `AC 1 min 5 s` gives 5 s, `AC 1s 230ms` gives
  1 s, and `AC 1 100 ms` gives 100 ms. Take such words out, or type the time.
- **A log's result may count for less or more than it should.** After `TLE 1000 ms` and `WA 1200 ms`,
  it counts as missing at 2 s, and so does `TLE 998 ms` at 1 s. An old log's TLE with no time is taken
  to be at the present limit, even if that has been raised since.
- **A pasted list with no tabs can give wrong sizes quietly.** In the sample, `a 200 500` has two
  sizes, `a 5 200 000` has Q = 200 and the input `000`, `a 5 2 x 10^5` has Q = 2, and `case 1 5 2` is a
  test named `case`. Write `200,000`, or use tabs.
- **The warning and the smaller set go by the present time limit,** so choose it before you delete
  tests. A test that would be the only catch at another limit may go with no warning, as by a slow
  pass, or by a TLE that ran longer than the one that's left.
- **Only the question on deleting singles out a last `TLE→?`.** The "Only test to catch" note and the
  edit form don't.
- **A solution's details leave out a test that's in no group,** even one that it fails. Nor is a test
  shown under a group that it only may join.
- **The search sees only the first 200 bytes of an input,** and so does "Tick all that match". It also
  misses a Korean name that's spelled letter by letter, as a Mac's file names may be.
- **Letting go of Backspace or Delete clears the selected results,** even if it was pressed in a
  shortcut or in a form that has just closed. Undo brings them back.
- **A test can't be renamed** without filling in any size that was added to the problem later.
- **Two tabs can part ways.** After a failed save, a tab never saves again if another has saved
  meanwhile. It keeps its alert and its old data, and doesn't say why. A tab with an older copy of the
  page ignores times and the limit, and drops them if it saves, so reload any that was left open.
- **Scores and Smaller set crash with 4,000 tests that haven't been run,** though 3,000 work. Nothing
  is lost, and they come back once the results are in.
- **The page is in English only,** and has been tried only in Chromium. Stet's pages are experimental.

## Working on the code

    stet test      # runs the tests, and the page tests need Chromium
    stet prove     # proves the claims
    stet release   # writes the site to site/dist, which works from any folder

The code is in site/src. rules/ has the rules, with no state or views. store.stet keeps the bank and
its history, and unread.stet looks after one that can't be read. screens/ has the five screens, and
editors/ has the dialogs. Tests are filed by their subject, and the page tests share steps.tests.

The page uses Stet's look, data_table and its grid, sortable, undo, uploads, icons, dialog, toasts,
tabs, menus, tooltips and shortcuts. It leaves out the grid's own editing, copy and paste, which
need a field in the row for each column, where here each solution adds a column. The ticks are kept in
data_table's selection, but not by the table's own boxes, which drop a tick that the search hides,
and whose heading ticks only one page. It leaves out code_view too, since an input is plain numbers
or one command.

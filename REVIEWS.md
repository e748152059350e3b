# Reviews

## 2027-01-09, of 5c5e268

I drove the released page in Chromium. On 70 random problems with times, pins and missing sizes, an
independent model agreed with the page on the scores, the range and where the limit lies, the smaller
set's scores, when deleting ticked tests asks, what's left, and Undo. I also tried ticks with search,
paging, two tabs and a phone's width; double clicks and held keys; Undo under an open question; full
storage; a bank or a file cut short; one file twice; sizes of 10^18; and 2,000 tests with 20 solutions
(no screen took over 1.5 s). The bugs were in reading a log and in one key.

### Bugs, worst first

Each starts from the sample. For 1 and 2, set a time limit of 1 s, select a cell of Prefix sums under
Results, and paste the line as a judge's log.

1. **A time with a signed exponent is read as its exponent, so a run over the limit passes.**
   - Input: `12-large-bright: AC 1.23e+03 ms`. That's how C++ prints 1234 with `setprecision(3)`, and
     Python with `.3g`. Times under 1,000 ms print plainly, so only the slow runs are hit.
   - Right: 1,230 ms, which counts as TLE, so that Prefix sums scores 53 and is said to fail group 4.
     Or else no time, with the form saying so, as it does for `1.23e3 ms`. The line has no time of
     3 ms, and this isn't one of the limits that README.md gives.
   - Seen: the form says "1 of 1 with a time", and the cell is `AC 3 ms`. The score is 100, and there's
     no finding about it. It goes the other way too: `AC 9.5e-05 s`, as Python prints 95 µs, is
     recorded as `AC→TLE 5,000 ms`.
2. **A one-letter label before the verdict is taken for the verdict, so a pass is recorded as a
   failure.**
   - Input: `08-long-bright: M 2048 KB AC 15 ms`, or `08-long-bright: T 15 ms, M 2048 KB, AC`. (I
     pasted these for Plain loop.)
   - Right: no result, and the line listed. README.md says so of "anything else before its verdict,
     such as the memory used", and that's what happens with `mem` in place of `M`.
   - Seen: the first is recorded as MLE, and Plain loop drops from 53 to 34. The second is recorded as
     a TLE at 15 ms. Neither line is listed, though the form's tally does show the failure.
3. **Letting go of Backspace clears the selected results, even if the press was for something else.**
   - Input: under Results, select Off by one on 02-one-lantern, which is WA. Press Ctrl+Backspace, and
     let go of Ctrl first. Or press Enter, and close the time's form by Escape with Backspace still
     down.
   - Right: the result stays, since a key in a shortcut or in a form isn't meant for the sheet. The
     page's own test says that no key changes a result "in a shortcut".
   - Seen: the cell is emptied, and the score goes from 0 to 0–11, with no message. Undo brings it back.

### For the owner to decide

I saw each of these. They're documented or could be deliberate, but could hurt a setter.

- **Raising the limit turns off the warning on deleting.** Set 1 s and then 2 s, and delete
  11-large-wide. Nothing asks, as its TLE counts as missing. Back at 1 s, Plain loop scores 100 and
  deserves 53.
- **A log's form is never out of date.** Paste `02-one-lantern WA`, change that test's input in another
  tab, and then record: the old input's result lands on the new input. If the other tab raises the
  limit from 1 s to 2 s instead, a TLE with no time is recorded as one at 2 s. So is one from an old
  log that's pasted after the limit was raised.
- **The form doesn't show the times that it read,** only how many, so the first-time rule fails
  quietly. `AC 1s 230ms` is 1,000 ms and `AC 1 100 ms` is 100 ms, and both pass at 1 s.
  `AC (limit 2 s) 310 ms` fails there.
- **Of two failures in one log, the first is kept.** After `TLE 1000 ms` and `WA 1200 ms`, the result
  counts as missing at 2 s, though the log shows a wrong answer.
- **A pasted list with spaces can give wrong sizes quietly.** `a 5 200 000` has Q = 200, and
  `case 1 5 2` is a test named `case` with N = 1 and Q = 5. Both land in groups that they don't fit.
- **The search sees only the first 200 bytes of an input,** which README.md doesn't say. So "Tick all
  that match" misses a test whose generator's seed or flag comes later.
- **After a failed save, a tab never saves again if another has saved meanwhile,** even once the large
  test is deleted. Its alert stays and the other tab's work is safe, but it goes on showing old data,
  and doesn't say why.
- **A test can't be renamed without filling in** a size that was added to the problem later.

## 2027-01-09, a second look, of 0b28336

I drove the released page in Chromium, and looked where the first review didn't. On 150 random problems
of 7 to 12 tests, the smaller set was as small as the best of every subset, and kept the hardest tests.
A model of my own also agreed on each unfair finding, on the undecided ones, and on the advice about
half and twice the limit. I found nothing wrong with files edited by hand, reordering groups, removing a
size, the sheet's selection through Undo and another tab's deletions, coming back by the Back button,
a killed browser, a 2 MB input, or 100 groups. The first review's bugs aren't repeated here.

### Bugs, worst first

Each starts from the sample.

1. **A log's line that begins with a pass and then names a failure is recorded as a pass, if the
   failure has a Korean ending or is written as one word.**
   - Input: under Results, select a cell of Off by one, and paste `02-one-lantern: OK, 오답입니다` as a
     judge's log. `OK 시간 초과로 종료`, `OK WrongAnswer` and `OK RuntimeError` do the same.
   - Right: no result, and the line listed. README.md says so of a line that "begins with a pass and
     goes on to name a failure", and that's what happens with `OK, 오답` and `OK Wrong_Answer`.
   - Seen: the form says "AC × 1" and lists nothing. The recorded WA becomes AC, and the score goes
     from 0 to 11. `정답 아님` ("not correct") and `OK FAIL` are recorded as AC too.
2. **A spreadsheet's row whose input has two lines adds a test that doesn't exist.**
   - Input: under Tests, paste this, where each `→` is a tab. A spreadsheet copies a cell that has a
     line break in quotes like these.

         13-hand→4→1→"4 1
         9 8 7 6"

   - Right: one test with both lines as its input, or else a refusal. The row is one test, and
     README.md recommends tabs as the safe way to paste.
   - Seen: the button says "Add 2 tests", and nothing is refused. 13-hand has the input `"4 1`, and
     there's a test named `9`, with N = 8, Q = 7 and the input `6"`, in groups 1, 2 and 4. A cell with
     quotes in it is wrong too: `"gen ""a b"" 5"` is kept as it stands, and not as `gen "a b" 5`.
3. **With 4,000 tests that haven't been run yet, Scores and Smaller set crash.**
   - Input: paste 4,000 tests, from `r1 5 2` to `r4000 5 2`, and go to Scores. That's far more than
     most problems have, but the page takes them and names no limit.
   - Right: undecided scores, as with 3,000 such tests, which take 1.3 s.
   - Seen: both screens are empty, with "Something went wrong.", and still are after a reload.
     Nothing is lost. Scores came back once I had marked the rest AC in every column.
4. **The search misses a Korean name that's spelled letter by letter, as a Mac's file names may be.**
   - Input: paste the test `예제1 1 1` in that spelling (NFD), and `예제2 1 1` as it's typed. Search for
     `예제`, and tick the heading's box.
   - Right: both are found and ticked. The page takes the two spellings for one name elsewhere, and
     refuses a typed `예제1` as "already taken".
   - Seen: only 예제2 is found, and the button says "Delete 1 test". A search for `예제1` finds nothing.
5. **A solution's details leave out a test that's in no group, even one that it fails.**
   - Input: paste the test `13-huge 300000 1`, and mark it WA for Prefix sums. Under Scores, click
     Prefix sums.
   - Right: 13-huge is there with its WA. README.md says "Click a solution for its result on every
     test".
   - Seen: every result is AC, and 13-huge isn't named. A finding says that the test fits no group,
     but not that the correct solution fails it. A test that may join a group isn't shown there either.

### For the owner to decide

I saw each of these. They're documented or could be deliberate, but could hurt a setter.

- **Typing `WA` in a cell records AC,** since W and A are each a key. Off by one on 02-one-lantern
  becomes a pass that way, and the score goes from 0 to 11, with no message.
- **A TLE just under the limit counts as missing.** At 1 s, a log's `11-large-wide: TLE 998 ms` for
  Plain loop is tallied as a TLE, but catches nothing. That test is then deleted with no question, and
  Plain loop scores 100 and deserves 53.
- **A time's form doesn't notice a new input.** If another tab changes the test's input and records the
  same verdict again, the old input's time is saved on the new one.
- **A log's summary is read as results if tests are named by numbers.** After `1 AC`, `2 AC` and `3 WA`,
  the line `1 Wrong answer` makes test 1 a failure too.
- **Two more kinds of line are misread quietly.** `AC 310/2000 ms` is 2,000 ms. `TL: 2 s, AC 30 ms` is a
  TLE, so a label of two letters does what one does in the first review's bug 2.
- **A letter x isn't a times sign in a pasted list.** `13 5 2 x 10^5 gen` has Q = 2, and an input that
  starts `x 10^5`.

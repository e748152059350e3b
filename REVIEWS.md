# Reviews

## 2027-01-09, of 5c5e268

I drove the released page in Chromium. On 70 random problems with times, pins and missing sizes, an
independent model agreed with the page on the scores, the range and where the limit lies, the smaller
set's scores, when deleting ticked tests asks, what's left, and Undo. I also tried ticks with search,
paging, two tabs and a phone's width; double clicks and held keys; Undo under an open question; full
storage; a bank or a file cut short; one file twice; sizes of 10^18; and 2,000 tests with 20 solutions
(no screen took over 1.5 s). The bugs were in reading a log and in one key.

### Bugs, worst first

Each starts from the sample. For 1 and 2, set a time limit of 1 s, select a cell of Prefix sums under
Results, and paste the line as a judge's log.

1. **A time with a signed exponent is read as its exponent, so a run over the limit passes.**
   - Input: `12-large-bright: AC 1.23e+03 ms`. That's how C++ prints 1234 with `setprecision(3)`, and
     Python with `.3g`. Times under 1,000 ms print plainly, so only the slow runs are hit.
   - Right: 1,230 ms, which counts as TLE, so that Prefix sums scores 53 and is said to fail group 4.
     Or else no time, with the form saying so, as it does for `1.23e3 ms`. The line has no time of
     3 ms, and this isn't one of the limits that README.md gives.
   - Seen: the form says "1 of 1 with a time", and the cell is `AC 3 ms`. The score is 100, and there's
     no finding about it. It goes the other way too: `AC 9.5e-05 s`, as Python prints 95 µs, is
     recorded as `AC→TLE 5,000 ms`.
2. **A one-letter label before the verdict is taken for the verdict, so a pass is recorded as a
   failure.**
   - Input: `08-long-bright: M 2048 KB AC 15 ms`, or `08-long-bright: T 15 ms, M 2048 KB, AC`. (I
     pasted these for Plain loop.)
   - Right: no result, and the line listed. README.md says so of "anything else before its verdict,
     such as the memory used", and that's what happens with `mem` in place of `M`.
   - Seen: the first is recorded as MLE, and Plain loop drops from 53 to 34. The second is recorded as
     a TLE at 15 ms. Neither line is listed, though the form's tally does show the failure.
3. **Letting go of Backspace clears the selected results, even if the press was for something else.**
   - Input: under Results, select Off by one on 02-one-lantern, which is WA. Press Ctrl+Backspace, and
     let go of Ctrl first. Or press Enter, and close the time's form by Escape with Backspace still
     down.
   - Right: the result stays, since a key in a shortcut or in a form isn't meant for the sheet. The
     page's own test says that no key changes a result "in a shortcut".
   - Seen: the cell is emptied, and the score goes from 0 to 0–11, with no message. Undo brings it back.

### For the owner to decide

I saw each of these. They're documented or could be deliberate, but could hurt a setter.

- **Raising the limit turns off the warning on deleting.** Set 1 s and then 2 s, and delete
  11-large-wide. Nothing asks, as its TLE counts as missing. Back at 1 s, Plain loop scores 100 and
  deserves 53.
- **A log's form is never out of date.** Paste `02-one-lantern WA`, change that test's input in another
  tab, and then record: the old input's result lands on the new input. If the other tab raises the
  limit from 1 s to 2 s instead, a TLE with no time is recorded as one at 2 s. So is one from an old
  log that's pasted after the limit was raised.
- **The form doesn't show the times that it read,** only how many, so the first-time rule fails
  quietly. `AC 1s 230ms` is 1,000 ms and `AC 1 100 ms` is 100 ms, and both pass at 1 s.
  `AC (limit 2 s) 310 ms` fails there.
- **Of two failures in one log, the first is kept.** After `TLE 1000 ms` and `WA 1200 ms`, the result
  counts as missing at 2 s, though the log shows a wrong answer.
- **A pasted list with spaces can give wrong sizes quietly.** `a 5 200 000` has Q = 200, and
  `case 1 5 2` is a test named `case` with N = 1 and Q = 5. Both land in groups that they don't fit.
- **The search sees only the first 200 bytes of an input,** which README.md doesn't say. So "Tick all
  that match" misses a test whose generator's seed or flag comes later.
- **After a failed save, a tab never saves again if another has saved meanwhile,** even once the large
  test is deleted. Its alert stays and the other tab's work is safe, but it goes on showing old data,
  and doesn't say why.
- **A test can't be renamed without filling in** a size that was added to the problem later.

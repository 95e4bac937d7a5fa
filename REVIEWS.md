# Reviews

## 2027-01-08, of 3eb575b (rounded answers)

**No bug found.**

### What was tried

- In Chromium, against separate arithmetic in exact fractions: 150 generated problems in the solver,
  and 11,700 rows of homework. A third of those were roundings, with exact halves, negatives and up
  to 40 places. Every answer, mark and correction agreed.
- 100,000 jumbles of labels, notes, signs and odd characters as homework, and 20,000 generated lines
  with nested brackets, zeros and decimals as problems. Those that could be read went through the method
  and its scenes. Nothing panicked.
- About 250 pastes written by hand, where roundings meet notes, checks, parts, numbering, gaps, mistyped
  problems and the wrong letter.
- The limits: 500 and 501 rows, lines of nearly 160 characters, and long paragraphs of notes. The
  slowest was 200 long faulty lines, at 3.5 seconds.
- Reloading the address, rewriting an earlier line, going on from a wrong rounding, Clear and Undo in
  two tabs, and full storage, which gives a warning.

### For the owner to decide

Each of these was seen, and follows from a limit in README.md. The most harmful come first. A `|`
stands for a new line, so `| |` is a blank one.

1. **An answer that can't be read gets the next question blamed.**
   `3x + 1 = 3 | 3x = 2 | x = 2/3 ≈ 0.67 (2 d.p.) | | 2x = 3 | x = 1.5` is all right, but gives "The
   first faulty line is line 5". `(2 d.p.)` isn't a note, so the first problem never reaches an answer,
   and the gap doesn't end it. Line 3 is told "“≈” can’t be used here", though the ≈ isn't the trouble.
   `x > 2/3 ≈ 0.67` under `3x > 2` does the same. Should `(2 d.p.)` be a note, and should an unreadable
   answer end its problem?
2. **The places that were asked for aren't checked.** `3x = 1 | x ≈ 0 (to 2 d.p.)` gives "Every line is
   right". And `x = 1234 | x ≈ 1200 (to 2 s.f.)` is called faulty.
3. **A wrong conclusion in words passes as a note.** Under `3x = 2 | x = 2/3`, each of `So x is ~0.66`,
   `Rounded: 2/3 ~ 0.66` and `Rounded: x ≅ 0.66` gives "Every line is right". With ≈, the second can't
   be read. `2x = 4 | x = 2 (there is no solution)` is called right too.
4. **A split can hide a slip,** and the part below it is then headed "Every line is right".
   - `2x = 6 | x = 6/2 | 2x = 3 | x = 3/2` is faulty at line 3. With the note `Step 3: simplify` put
     above that line, no fault is found. README.md says that a note never changes a mark, and made an
     exception only for one like `Question 3 was hard`. Should a note with a label split too?
   - `1. 2x + 3 = 7 => 2x = 4 | 2. 2x = 5 | 3. x = 5/2` has no fault found, though README.md says that
     numbering every line doesn't hide one. The part on line 1 counts as an unnumbered step.
   - `3x + 1 = 3 | | x ≈ 1 | | 3x = 4 | | x = 4/3` gives "Every line is right" twice, since an early
     estimate ends the problem.
5. **A new question can be taken for a step, and blamed.** `1. 2x = 4 | 2. 3x = 9` is faulty at line 2.
   After `2x = 4 | x = 2` and a blank line, the new question `3x/3 = 4` is called faulty. In that place,
   the rounding of `3x == 1 | x ≈ 0.33` is judged against the question above, and called wrong.
6. **The question's own wording stops right work from being called right.**
   `Give your answer to two decimal places | 3x = 2 | x ≈ 0.67` gives "Line 1 can’t be checked", since
   it has the word "answer". `Let x = the cost` does too, and is told "The unknown here is L".
7. **"Your next line" is hidden at `x = 2/3`,** which is where a student would round. "Go on from the
   last good line" under `3x = 2 | x = 2/3 | x ≈ 0.66` lands there, with nowhere to try again until
   the student steps back.
8. **A check needn't be of the problem.** `2x = 4 | x = 2 | Check: 5 = 5` gives "Every line is right".

The cases that were tried from README.md's "Other limits", which the owner has chosen to keep, behave
as it says.

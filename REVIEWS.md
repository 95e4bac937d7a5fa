# Reviews

## 2027-01-08, of 3eb575b (rounded answers)

**No bug found.**

### What was tried

- In Chromium, against separate arithmetic in exact fractions: 150 generated problems in the solver,
  and 11,700 rows of homework. A third of those were roundings, with exact halves, negatives and up
  to 40 places. Every answer, mark and correction agreed.
- 100,000 jumbles of labels, notes, signs and odd characters as homework, and 20,000 generated lines
  with nested brackets, zeros and decimals as problems. Those that could be read went through the method
  and its scenes. Nothing panicked.
- About 250 pastes written by hand, where roundings meet notes, checks, parts, numbering, gaps, mistyped
  problems and the wrong letter.
- The limits: 500 and 501 rows, lines of nearly 160 characters, and long paragraphs of notes. The
  slowest was 200 long faulty lines, at 3.5 seconds.
- Reloading the address, rewriting an earlier line, going on from a wrong rounding, Clear and Undo in
  two tabs, and full storage, which gives a warning.

### For the owner to decide

Each of these was seen, and follows from a limit in README.md. The most harmful come first. A `|`
stands for a new line, so `| |` is a blank one.

1. **An answer that can't be read gets the next question blamed.**
   `3x + 1 = 3 | 3x = 2 | x = 2/3 ≈ 0.67 (2 d.p.) | | 2x = 3 | x = 1.5` is all right, but gives "The
   first faulty line is line 5". `(2 d.p.)` isn't a note, so the first problem never reaches an answer,
   and the gap doesn't end it. Line 3 is told "“≈” can’t be used here", though the ≈ isn't the trouble.
   `x > 2/3 ≈ 0.67` under `3x > 2` does the same. Should `(2 d.p.)` be a note, and should an unreadable
   answer end its problem?
2. **The places that were asked for aren't checked.** `3x = 1 | x ≈ 0 (to 2 d.p.)` gives "Every line is
   right". And `x = 1234 | x ≈ 1200 (to 2 s.f.)` is called faulty.
3. **A wrong conclusion in words passes as a note.** Under `3x = 2 | x = 2/3`, each of `So x is ~0.66`,
   `Rounded: 2/3 ~ 0.66` and `Rounded: x ≅ 0.66` gives "Every line is right". With ≈, the second can't
   be read. `2x = 4 | x = 2 (there is no solution)` is called right too.
4. **A split can hide a slip,** and the part below it is then headed "Every line is right".
   - `2x = 6 | x = 6/2 | 2x = 3 | x = 3/2` is faulty at line 3. With the note `Step 3: simplify` put
     above that line, no fault is found. README.md says that a note never changes a mark, and made an
     exception only for one like `Question 3 was hard`. Should a note with a label split too?
   - `1. 2x + 3 = 7 => 2x = 4 | 2. 2x = 5 | 3. x = 5/2` has no fault found, though README.md says that
     numbering every line doesn't hide one. The part on line 1 counts as an unnumbered step.
   - `3x + 1 = 3 | | x ≈ 1 | | 3x = 4 | | x = 4/3` gives "Every line is right" twice, since an early
     estimate ends the problem.
5. **A new question can be taken for a step, and blamed.** `1. 2x = 4 | 2. 3x = 9` is faulty at line 2.
   After `2x = 4 | x = 2` and a blank line, the new question `3x/3 = 4` is called faulty. In that place,
   the rounding of `3x == 1 | x ≈ 0.33` is judged against the question above, and called wrong.
6. **The question's own wording stops right work from being called right.**
   `Give your answer to two decimal places | 3x = 2 | x ≈ 0.67` gives "Line 1 can’t be checked", since
   it has the word "answer". `Let x = the cost` does too, and is told "The unknown here is L".
7. **"Your next line" is hidden at `x = 2/3`,** which is where a student would round. "Go on from the
   last good line" under `3x = 2 | x = 2/3 | x ≈ 0.66` lands there, with nowhere to try again until
   the student steps back.
8. **A check needn't be of the problem.** `2x = 4 | x = 2 | Check: 5 = 5` gives "Every line is right".

The cases that were tried from README.md's "Other limits", which the owner has chosen to keep, behave
as it says.

## 2027-01-08, of b280093 (a second look: the screen, editing and old marks)

**No bug found.** This review looked where the one above didn't, all in Chromium on the built site.

### What was tried

- The ticket's rule that other homework is marked as before: 1,000 generated sheets with no ≈ or `~`
  (10,900 rows), on this build and on d1ba87b. Every heading, mark and hint was the same.
- What the solver says and draws: 600 generated problems, stepped through all 5,172 moves. Against
  separate arithmetic, each line did what its explanation says. Every picture fitted its frame, and the
  number line's dot and rays agreed with its tick labels.
- Changing earlier lines: 250 sheets, each edited four times, ended with the same reports as a fresh
  drawing. "Go on from the last good line" carried over the right problem and number of lines.
- 2,500 notes added to generated sheets. A mark changed only in item 6 below, and under the known limit
  on `(a) -2a = 4`.
- About 150 pastes by hand, for the hints' wording, labels and checks. Screenshots of nested fractions,
  and of a phone's screen in dark mode.
- Real keys and clicks: arrow keys once a button is disabled, double clicks, and Ctrl+Z. Odd addresses,
  the site in a folder, blocked storage, and a tab that was frozen, or left and come back to, while
  another tab edited.
- The deepest and longest problems that fit in 160 characters solve in under half a second. A paste of
  20,000 lines is turned away in a second. In one problem of 200 long faulty lines, each key takes up
  to 1.5 seconds.

### For the owner to decide

Each of these was seen, and isn't in the list above. The most harmful come first, and `|` is a new line.

1. **Clear can only be undone once.** Paste homework, press Clear and type `3`, and Undo disappears.
   Press Clear again to get it back, and it restores only the `3`. Ctrl+Z after Clear doesn't help, as
   it gives the text from before the paste. README.md says that clearing can be undone until the page
   is reloaded. Should Undo keep more than one text?
2. **Common ways of numbering parts get right work blamed.** In `h) 3x = 9 | x = 3 | | i) 4x = 4 | x = 1`,
   line 5 is called faulty, since letters stop at h. With `(i)` and `(ii)`, `1(a)` and `1(b)`, or `A)` and
   `B)`, the second answer "Doesn’t follow", and line 1 is told, say, "The unknown here is i". The
   heading `Question 1a` can't be read either.
3. **Stopping at `x = x` or `0x = 2` gets the next question blamed.**
   `2x + 1 = 2x + 1 | x = x | | 3x = 6 | x = 2` gives "The first faulty line is line 4". Should such a
   line end its problem, as `0 = 5` does?
4. **A check that first writes the problem out undoes the answer.**
   `2x + 3 = 7 | x = 2 | Check: | 2x + 3 = 7 | 2(2) + 3 = 7 | 7 = 7` gives "Right so far, but not
   finished".
5. **"Your next line" refuses two right steps on one line.** Under `2x + 3 = 7`, it reads
   `2x = 4 => x = 2` with ≥ and says "The solutions have changed". Homework accepts the same line.
6. **Some wording is misread.**
   - `3x = 2 | x = 2/3 | Ans: 0.5` gives "Every line is right", though `Answer: 2` is held back as
     unreadable. This is another case of item 3 in the review above.
   - `x = ~0.67` under `3x = 2` makes two rows. One is "Rounded correctly", and the other is an
     unreadable `x =`, which the heading names.
   - `x = 2 (never true so far)` can't be read, though its words fit README.md's definition of a note.

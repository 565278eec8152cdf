# Reviews
Bugs 1 to 4 are fixed, and the owner has answered questions 1 to 9. Rule 7 in NOTES.md now covers
questions 1 and 7. The others stay as built, and README.md describes each.

## 2027-01-08, at eb7dab0
Two minor bugs, both while the screen isn't reading its output. Unless a case says otherwise, the
options are the defaults, the server answers in 60 ms, and the helper takes 10 ms a picture.

### What was tried
All of it was on the built program, with real pipes, a real server and a real helper.
- The budget ticket's five cases, the edges of BYTES, and README.md's flight and mixed page.
- 300 random viewers of 160 lines each, with shapes, shared titles, removed rows and changing budgets,
  against a separate model of the screen. Pixels, paints, frees, `shown` and `picture_bytes` were right
  at every report. At rest no tile was blank, each was sharp if it had room, and downloads stopped.
- Odd titles (`a?b`, `100%`, `Face/Off`, `..`, Japanese, 9,000 letters). Among good files: errors,
  redirects, and bodies that are cut short, chunked, dripping, hanging, or at and over `--max-file`.
- Helpers that hang, quit, say `no` or are missing. Signals, a full output, unreadable input, and the
  program piped into itself.
- Large pages. Removing every row, one by one, takes 2 s for 500 rows of 200 titles, and 35 s for
  1,000 rows of 500, which is more than a television would have.

### Bugs
In both, the server sends each file in pieces of 1,400 bytes, 5 ms apart. A small file has 2,800
bytes, and a sharp one 140,000.

**1. A screen that pauses makes a good download fail.**
- Input: send `row 0 a b c`, end the input, and don't read the output for 12 s. Then read it all.
- Right: all three get sharp, with `failed=0` and `picture_bytes=734400`, as they do after a pause of
  8 s. The server sent each file in under 0.7 s, and README.md says that the worker finishes the
  visible tiles when the input ends.
- Seen: `c` never gets sharp. The log says that its download ran out of time, the report has
  `failed=1` and `picture_bytes=504000`, and the exit code is 0.
- It can leave a tile blank too, against rule 6. Have the server answer `/small/z` after 1.5 s, in two
  pieces. With the same pause, send `row 0 a z`, and 1 s later 70 `left` lines and the end of the
  input. `z` is never painted.

**2. The report after a signal can ignore a lowered budget.**
- Input: don't read the output. Send `row 0 a b c`, 2 s later `budget 2820000`, and 1 s later SIGTERM.
  Begin to read 0.5 s after that.
- Right: `free a sharp`, and then a report with `picture_bytes=43200`. That budget leaves 262,048 bytes
  for pictures, and rule 12 says that the `free` lines come before the next report, "even the one
  that follows a signal".
- Seen: no `free` line, nothing in the log, and a report with `picture_bytes=273600`.
- It also happens with no download under way, if 70 presses are sent before the `budget` line while
  the screen isn't reading. With 10 presses the budget is obeyed.

### For the owner to decide
README.md, NOTES.md or a claim allows each of these, but a user could be hurt by it.
1. **Should a title that was only predicted give way to a blank tile?** Lay out four rows of 20, and
   have the server hang for row 3, just below the screen. After 2 s, press `right` twice, 0.5 s apart.
   The new tile in row 0 is blank for 7.9 s, since row 3 has every download until `--timeout`. One
   picture in row 3 that hangs the helper does the same. Rule 7 only covers titles that were flown past.
2. **Does "raising the budget frees nothing" cover what's then fetched?** Lay out five rows of 30. After
   2 s, send budgets of 2820000, 3000000 and 4000000, 1 s apart, and nothing else. The last raise is
   followed by ten `free` lines, as sharp pictures push out predicted ones. NOTES.md asks this too.
3. **Should a budget below the least free what it can?** With three sharp tiles, `budget 0` and
   `budget 2817151` are refused and free nothing, while `budget 2817152` frees 691,200 bytes. Only the
   log tells the television at the time. NOTES.md asks this too.
4. **Does rule 7 cover sharp pictures?** Lay out four rows, have the server hang for row 0, and press
   `down` after 0.5 s. Row 0 gives way to the blank tiles, and then takes every download back. The
   first visible tile only gets sharp after 10 s.
5. **Should a sharp download give way to a blank tile?** With `--downloads 1` and a sharp file that
   takes 8 s, send `row 0 a`, and 1 s later `row 1 b`. `b` is blank for 7.2 s.

Two gaps that the owner has already accepted were seen as described. A helper that hangs on its first
file kept the view blank for 9.6 s, and one that answers twice gave three tiles the wrong pixels.

## 2027-01-08, a second review, at c6c91bb
Two more minor bugs. The code is the same as in the review above, whose bugs and questions still
stand, so the numbers go on from there. The options, the server and the helper are as they were there.

### What was tried
All of it was on the built program, in places where the first review didn't look.
- 200 random viewers on mixed pages, with 1 to 8 downloads, while the server and the helper failed at
  random, 2,793 times in all. No picture had the wrong pixels, `failed` agreed with the log, and every
  visible tile got sharp once the failures stopped.
- HTTPS, with an untrusted certificate and 2,400 cancels. HTTP/1.0, idle connections that are closed,
  and a `--server` with a path or a query. Extreme options, CRLF, and control characters in titles.
- Real memory, with files of 50 MB and pictures of 33 MB. It kept within the budget, plus 4 MB for the
  program. Nothing leaked to speak of in 150 restarts of a helper that's run by a script.
- Closed standard streams, a suspended worker, and a signal during a flood of input.
- Holding `down`, slow networks, flights on a tight budget, and rows that are rewritten mid-download.
- A grid of 40 by 25, and one placeholder title on 100,000 tiles. With `--small 16x9`, after 27,000
  titles have filled the budget, the worker stalls for about 0.4 s as it loads each sharp picture.

### Bugs
**3. After a row is added at the top, the row that it pushed off the screen keeps it blank for 9 s.**
- Input: lay out three rows A, B and C, of six titles each, and have the server hang for C's titles.
  After 1 s, put a new row N at the top. No line inserts a row, so send `row 0` with N's titles,
  `row 1` with A's, `row 2` with B's and `row 3` with C's, in that order and in one write.
- Right: N is painted within about half a second, by rule 7. NOTES.md says that "a title that has left
  the view counts as flown past unless the viewer is heading for it". C has left the view, and nothing
  was ever pressed. N is painted within 0.2 s if the same lines come in reverse order, or 20 ms apart.
- Seen: C keeps every download until `--timeout`. All six of N's tiles are blank for 9.3 s, and the
  report has `canceled=0`. If C's files hang the helper instead, N is still blank after 10 s, against
  0.3 s in reverse order. This isn't question 1, whose titles had never been in view.

**4. Asking for a report while the screen isn't reading adds the whole pause to the blank time.**
- Input: don't read the output. Send `row 0 a b c`, and 2 s later `row 1 b`, `report` and `remove 1` in
  one write. Begin to read 5 s after that.
- Right: `late=3`, and about `blank_ms=250 longest_blank_ms=93`. Row 1's tile was there for no time at
  all, and NOTES.md says that a report counts a blank tile "up to when the `report` line was read,
  however long the screen then takes to read the output". Those are the counts with `row 1 z`, whose
  picture isn't loaded yet, and the final counts if the `report` line is left out.
- Seen: `late=4 blank_ms=5247 longest_blank_ms=5000`, in that report and in the final one.

### For the owner to decide
6. **Should blank tiles be tried again as soon as the server is back?** Send `row 0 a b c`, and have the
   server answer 503 for 33 s. The three tiles stay blank for another 30 s, as the doubling delay
   allows, although a title that's added at 35 s is painted at once. A press doesn't hurry them.
7. **Is a viewer who hasn't pressed anything heading right?** Lay out one row of six titles that hang,
   and 1 s later send it again with six new titles in front. Those are blank for 9.1 s. If the answer
   is no, this is another case of bug 3.
8. **Should a log that nobody reads stop the artwork?** Leave standard error as an unread pipe, and hold
   `right` over titles that get a 404. After about 1,100 failures the worker stands still, and doesn't
   answer `report`. NOTES.md only mentions an unread log after a signal.
9. **Should the exit wait for a title that's out of view?** With six sharp tiles, add a seventh title
   whose file hangs the helper, and end the input 0.5 s later. The worker exits 9.6 s after that.

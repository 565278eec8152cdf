# Reviews

## 2027-01-08, at eb7dab0
Two minor bugs, both while the screen isn't reading its output. Unless a case says otherwise, the
options are the defaults, the server answers in 60 ms, and the helper takes 10 ms a picture.

### What was tried
All of it was on the built program, with real pipes, a real server and a real helper.
- The budget ticket's five cases, the edges of BYTES, and README.md's flight and mixed page.
- 300 random viewers of 160 lines each, with shapes, shared titles, removed rows and changing budgets,
  against a separate model of the screen. Pixels, paints, frees, `shown` and `picture_bytes` were right
  at every report. At rest no tile was blank, each was sharp if it had room, and downloads stopped.
- Odd titles (`a?b`, `100%`, `Face/Off`, `..`, Japanese, 9,000 letters). Among good files: errors,
  redirects, and bodies that are cut short, chunked, dripping, hanging, or at and over `--max-file`.
- Helpers that hang, quit, say `no` or are missing. Signals, a full output, unreadable input, and the
  program piped into itself.
- Large pages. Removing every row, one by one, takes 2 s for 500 rows of 200 titles, and 35 s for
  1,000 rows of 500, which is more than a television would have.

### Bugs
In both, the server sends each file in pieces of 1,400 bytes, 5 ms apart. A small file has 2,800
bytes, and a sharp one 140,000.

**1. A screen that pauses makes a good download fail.**
- Input: send `row 0 a b c`, end the input, and don't read the output for 12 s. Then read it all.
- Right: all three get sharp, with `failed=0` and `picture_bytes=734400`, as they do after a pause of
  8 s. The server sent each file in under 0.7 s, and README.md says that the worker finishes the
  visible tiles when the input ends.
- Seen: `c` never gets sharp. The log says that its download ran out of time, the report has
  `failed=1` and `picture_bytes=504000`, and the exit code is 0.
- It can leave a tile blank too, against rule 6. Have the server answer `/small/z` after 1.5 s, in two
  pieces. With the same pause, send `row 0 a z`, and 1 s later 70 `left` lines and the end of the
  input. `z` is never painted.

**2. The report after a signal can ignore a lowered budget.**
- Input: don't read the output. Send `row 0 a b c`, 2 s later `budget 2820000`, and 1 s later SIGTERM.
  Begin to read 0.5 s after that.
- Right: `free a sharp`, and then a report with `picture_bytes=43200`. That budget leaves 262,048 bytes
  for pictures, and rule 12 says that the `free` lines come before the next report, "even the one
  that follows a signal".
- Seen: no `free` line, nothing in the log, and a report with `picture_bytes=273600`.
- It also happens with no download under way, if 70 presses are sent before the `budget` line while
  the screen isn't reading. With 10 presses the budget is obeyed.

### For the owner to decide
README.md, NOTES.md or a claim allows each of these, but a user could be hurt by it.
1. **Should a title that was only predicted give way to a blank tile?** Lay out four rows of 20, and
   have the server hang for row 3, just below the screen. After 2 s, press `right` twice, 0.5 s apart.
   The new tile in row 0 is blank for 7.9 s, since row 3 has every download until `--timeout`. One
   picture in row 3 that hangs the helper does the same. Rule 7 only covers titles that were flown past.
2. **Does "raising the budget frees nothing" cover what's then fetched?** Lay out five rows of 30. After
   2 s, send budgets of 2820000, 3000000 and 4000000, 1 s apart, and nothing else. The last raise is
   followed by ten `free` lines, as sharp pictures push out predicted ones. NOTES.md asks this too.
3. **Should a budget below the least free what it can?** With three sharp tiles, `budget 0` and
   `budget 2817151` are refused and free nothing, while `budget 2817152` frees 691,200 bytes. Only the
   log tells the television at the time. NOTES.md asks this too.
4. **Does rule 7 cover sharp pictures?** Lay out four rows, have the server hang for row 0, and press
   `down` after 0.5 s. Row 0 gives way to the blank tiles, and then takes every download back. The
   first visible tile only gets sharp after 10 s.
5. **Should a sharp download give way to a blank tile?** With `--downloads 1` and a sharp file that
   takes 8 s, send `row 0 a`, and 1 s later `row 1 b`. `b` is blank for 7.2 s.

Two gaps that the owner has already accepted were seen as described. A helper that hangs on its first
file kept the view blank for 9.6 s, and one that answers twice gave three tiles the wrong pixels.

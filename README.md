# Television artwork fetcher
A worker that follows remote control presses across rows of titles. It fetches artwork where the
viewer is heading, small pictures before sharp ones, and abandons downloads that no longer matter
unless they're nearly done. It tells the screen what to paint, keeps artwork within a memory budget,
and counts how long visible tiles stayed blank.

A button is held when presses in one direction come less than 300 ms apart. Otherwise the worker fetches
one step each way, and a screenful onward.

The budget covers artwork alone: the pictures that the screen has loaded, the files that are being
downloaded, and the pixels on their way from the helper to the screen. It leaves out the row layouts,
the input that's waiting, the program's fixed overhead and the helper's own memory.

## Try it
The demo needs Python 3.10 or later. Its server makes up a picture for any title.

    stet build
    demo/server.py 8731 &
    sleep 1

    # One screen, on which a title appears twice.
    printf 'row 0 alien brazil\nrow 1 alien\n' |
      tmp/main --server http://127.0.0.1:8731 --decoder demo/decoder.py | cut -c 1-60

    # A viewer holds the right button past 300 titles. Only the first screen's 18 tiles are late.
    demo/viewer.sh | tmp/main --server http://127.0.0.1:8731 --decoder demo/decoder.py | tail -n 1

    # A mixed page: a banner, eight posters and four wide tiles. All 13 get sharp in 4.2 MB, and
    # alien's three shapes share its two downloads.
    printf 'row 0:banner alien\nrow 1:poster alien b c d e f g h\nrow 2 alien i j k\n' |
      tmp/main --server http://127.0.0.1:8731 --decoder demo/decoder.py --columns 4 --rows 5 \
        --shape banner:1:2:160x45:1280x360 --shape poster:8:2:40x60:160x240 | cut -c 1-130

    kill $!

`--help` lists the options, for the screen's grid, the pictures' sizes, the budget and the downloads.

## Shapes
`--shape NAME:COLUMNS:HEIGHT:SMALL:SHARP` declares a shape for rows, and may be repeated. NAME is
letters from a to z, COLUMNS is how many tiles fit across, HEIGHT is how many plain rows tall it is, up
to `--rows`, and the last two are its pictures' sizes. `--columns`, `--small` and `--sharp` describe
the plain shape, whose height is 1.

A title has its own pictures for each shape, which are predicted, painted and freed apart. But one file
serves them all: it goes to the helper once for each shape that wants it, and keeps its download's
place until the last is done. A shape that only wants it later downloads it again. A failed download
holds back every shape until its next try, and a failed decoding only its own. A picture that can't fit
isn't fetched.

All shapes share one budget. The least allowed is the sum of these, over all shapes and the plain one:
- `--downloads` × `--max-file`
- twice the largest picture's bytes
- `--rows` × the most that any one shape's COLUMNS small pictures take.

## Input
Standard input has a request on each line. Rows and columns count from 0, and a title is one word.

| Line | Meaning |
|-|-|
| `row ROW TITLE...` | Replaces a row's titles, or adds the next row. The row is then plain. |
| `row ROW:NAME TITLE...` | The same, and gives the row a declared shape. |
| `remove ROW` | Removes a row. Those below it move up. |
| `left`, `right`, `up`, `down` | A press, which moves the focus by one. Repeat it for a held button. |
| `focus ROW COLUMN` | Moves the focus to any tile. |
| `budget BYTES` | Sets the budget in place of `--budget`, until the next such line. |
| `report` | Asks for the counts so far. |

The focused tile is at the screen's top left, except that the view stops at the end of a row or of
the page. Each row remembers its own column, and scrolls by its own COLUMNS. Rows are stacked by their
heights, and one that's partly on the screen is in view. For presses and distances, each counts as one.

## Changing the budget
Send `budget 2820000` when a trailer needs the memory, and `budget 16777216` afterward. BYTES is digits
alone. Whatever number `--budget` would refuse is refused here too, and changes nothing. That includes
one below the least allowed (see Shapes), which is 2,817,152 with the default options.

- A lower budget frees pictures at once, the farthest first, until the rest fit. Their `free` lines
  come before the next report. If a visible tile's sharp picture has to go, the tile is first painted
  with its small one. A picture on its way that no longer fits isn't loaded, and hasn't failed.
- A higher budget frees nothing, and the worker fetches what it had no room for. As always, such a
  picture may push out farther ones as it's loaded.
- The line has no answer, and isn't a press or a move. Of several that are handled together, with no
  report between them, only the last that's accepted frees anything.

## Output
| Line | Meaning |
|-|-|
| `load TITLE QUALITY WIDTH HEIGHT PIXELS` | Keep this picture. QUALITY is `small` or `sharp`, or for a declared shape `small:NAME` or `sharp:NAME`. PIXELS is RGBA in base64. |
| `paint ROW COLUMN TITLE QUALITY` | Show a loaded picture on a tile. Skip it if you've just given that tile another title or shape. |
| `clear ROW COLUMN` | The tile has left the view or has another title or shape, so take its picture off. |
| `free TITLE QUALITY` | Drop a picture. No tile is using it. |
| `report NAME=NUMBER...` | The counts, which are also written at the end. |

| Count | Meaning |
|-|-|
| `shown`, `late` | How often a title appeared on a visible tile or changed shape there, and how often it was then blank for over 16 ms. |
| `blank_ms`, `longest_blank_ms` | The blank time of all visible tiles added up, and the longest for one. |
| `downloads`, `canceled`, `spared` | Files whose downloads were started, canceled, and abandoned but finished. |
| `failed` | Downloads that failed, and decodings that did. |
| `picture_bytes` | What the loaded pictures take now. |

A report takes in every line before it and none after it, however they were split into writes. It
doesn't wait for downloads. Its `picture_bytes` agrees with the `load` and `free` lines before it.

When the input ends, the worker finishes the visible tiles and exits. A signal stops it at once. It
exits with 1 if it refused a line, 2 if it couldn't start or read its input, and 3 if output was lost.

## The server and the helper
Pictures come from `URL/small/TITLE` and `URL/sharp/TITLE`, in any format that the helper reads.

The helper is one program that keeps running. For each picture it reads a line `WIDTH HEIGHT SIZE`
and then all of a file of SIZE bytes. Then it answers once: with the line `ok` and WIDTH × HEIGHT × 4
bytes of RGBA, or the line `no` if it can't read the file. demo/decoder.py is an example. It's killed
and started again if a picture that was abandoned 200 ms ago keeps it from one that's in view.

Nothing tells when a helper is ready, so one that hasn't yet given an answer, `ok` or `no`, is never
killed to make way. That goes for each replacement too. It has these limits:
- A helper's first file can hold up the view until `--timeout`.
- The start-up has to fit within that time, along with decoding that file.
- Each restart costs one start-up.

A helper has to answer each file just once. An extra answer can't be detected once the next file has
been sent, and tiles can then get another title's pixels.

## Limits
Unless a button is held, a title that's out of view gives way to a blank tile, within 200 ms for a
download and another 200 ms for the helper. A screen that pauses makes no picture fail. But:
- A predicted title gives way even when the server or the helper can't keep up with single presses.
  The progress that's lost can then leave tiles blank for longer. In simulations where each answer took
  1 to 1.5 s, that was 2% longer on average, and 27% at worst.
- A predicted title doesn't give way to a sharp picture. So a row that hangs just off the screen can
  keep the visible tiles from getting sharp until `--timeout`, or longer if it has many titles.
- A visible tile's sharp download doesn't give way to a blank tile. With `--downloads 1`, that tile
  waits for the whole file.
- A picture that has failed waits out its delay, of up to a minute, even if the server is back. A press
  doesn't hurry it.
- If nobody reads the log, the worker stands still once that pipe is full, after about 1,100 failures.
- When the input ends, the exit waits for the file that the helper has, even if it's out of view. That
  can take until `--timeout`.
- While the screen isn't reading, the worker reads ahead by up to 20,000 lines or 4 MiB. Later lines are
  only read once the screen reads again, so blank time goes by that moment. A signal before then loses
  them, even a `budget` line.
- After a signal, the presses and layout lines that were waiting get a quarter of a second, and the rest
  are skipped. That's enough for all of them unless the grid or the page is huge. A `budget` line that
  was waiting is never skipped.

## What's proved
The decisions are made in src/worker.stet and the modules under it, which do no input or output.
These hold of them for every input. The numbers are those of the rules in NOTES.md. "A title" here
means a title in one shape, which the code calls a card. A "step" is one round of deciding what to
fetch, cancel and draw.
- **The view.** The tiles in view are exactly those that the focus and the rows' shapes put there. A
  title's distance is the rows plus the columns by which its nearest tile is out of view. Neither can
  panic.
- **Paints (1, 2).** Take a screen that obeys the worker's drawings. After each step, a tile only has
  a picture if it's in view, and that's one of its own title's, for its row's shape, that's loaded and
  not freed. So a tile that gets another title or shape is cleared. Every visible tile has its title's
  best loaded picture, except that a new one is painted by the next step, which is due at once.
- **Downloads (2, 5).** No file is downloaded while it's already being downloaded, however many rows
  and shapes want it, or for a picture that's loaded. A sharp download only starts for a title whose
  small picture is loaded. A file that a blank tile is waiting for is never dropped or canceled, unless
  that tile's own decoding has failed. By the worker's records, at most `--downloads` files are on
  their way, and the helper has one at a time.
- **Memory (3).** The loaded pictures, a largest file for each download and two of the largest pictures
  of any shape add up to no more than the budget that the worker was last given. The pictures that are
  counted are exactly those loaded and not freed.
- **Making room (4).** Nothing stays loaded that's farther from view than a picture that's freed, and
  the last one that a step frees wouldn't have fit. A title in view never loses its last picture, and a
  tile only goes blank if it has left the view or been given another title or shape. A blank tile
  always has room for its small picture, however the shapes are mixed.
- **Blank tiles (6).** After each step, a blank tile's small file is on its way, unless every
  download is in use, an earlier one for it is still being canceled, or it has failed. If it has failed
  and the input is open, a step is due for its next try. No file waits while the helper is free, and a
  visible title's small picture is loaded once it's decoded. No download or decoding is canceled while
  the shape whose turn it is has that title in view. This sets no limit on the wait.
- **Titles left behind (7).** A picture is abandoned as soon as it's neither in view nor predicted,
  unless another shape wants its file. If that lasts for 200 ms, its download is canceled or its waiting
  file is dropped. If the helper has it, the helper is from then on told to stop as soon as a blank tile
  needs a download or the helper, or a visible title is next in turn for a waiting file. A predicted
  title is only abandoned while a tile is blank and no button is held. It's only tested that it then
  does give way, that no more are canceled than is needed, and that a helper which hasn't yet answered
  goes on.
- **Rows that stand still (8).** While `left` or `right` is held and the input is open, no download
  starts for a title that's out of view unless each blank tile of the other rows has its small file
  on its way, or is waiting for its next try.
- **A new budget (11).** Once a budget is applied, the artwork fits it, and the rules above on
  paints and making room still hold. Applying it isn't a move. Applying one that's no lower frees
  nothing, but a picture that's then loaded may push out farther ones. Nothing is freed except to fit
  a lower budget or to load a picture. That a `budget` line is applied before the next report is only
  tested.

The proofs stop at what a step or a new budget returns. They don't say that it's carried out, or that a
step is taken when it's due. They're about calls that return: that none panics is only tested.

## What's only tested
- Which titles are predicted, telling when a button is held, that each line makes the right change to
  the layout or the focus, the delays before retries, and the counts. So are the standing rows' reading
  order and their turn with the helper, that sharp pictures are fetched, and that every visible tile
  does get its picture in the end, even while others hang. src/television.tests plays random viewers
  against a plain model of a television, which checks rules 1 to 8 and works out for itself which
  titles must give way. It does so on plain pages and on mixed ones, and while the budget changes.
- The order of the shapes' turns with a file, that a file is also kept for a sharp or a predicted
  picture, that it's decoded once for each, and which shapes a failure holds back.
- Everything around the decisions: reading lines, writing the commands in order, waking on time, the
  downloads, canceling them, running and stopping the helper, and so that a picture's pixels are its
  own title's and shape's. src/main.tests runs the whole command on a simulated machine, where it also
  times rule 7 with slow helpers, counts a flight's late tiles, and checks rules 9 and 10 on random
  viewers, helpers and writes. test/flight.py runs it with the demo's server and helper.
- Which `budget` lines are refused, that the last one is applied at once, that a picture which no longer
  fits doesn't count as failed, and that a raise has the missing pictures fetched. test/large_budget.py
  frees 20,000 in one go.
- Signals. test/stalled_screen.py sends them, asks for reports and lowers the budget, while the screen
  isn't reading a real pipe.
- A screen that pauses (11, 12). src/main.tests pauses a simulated one at random, and checks the failures,
  each report's blank time and the budget after a signal. test/paused_screen.py does so with a real pipe.

A file's size is checked on every download, and the number of pixels on every decoding. That the
process's buffers keep to what's counted for them isn't proved. Measured by hand, it takes 3 MB when
idle, and stays at 11 MB through a flight past 9,000 titles in a layout of 30,000. Input that's
read ahead added 4 MB in a flood of presses, and 8 MB in one of long rows.

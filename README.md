# Television artwork fetcher
This program fetches the artwork for a television's rows of titles. A viewer who holds a button can
fly past hundreds of them, and the television has little memory. So the program, called the worker,
fetches pictures where the viewer is heading, drops the downloads that no longer matter, and keeps
the artwork within a memory budget.

The television writes its rows and the viewer's presses to the worker's standard input. The worker
downloads the files itself, and passes them to a helper program that turns them into pixels. On its
standard output it tells the screen what to paint, and how long tiles have stayed blank.

## Try it
The demo needs Python 3.10 or later. Its server makes up a picture for any title. These commands show
one title in two rows:

    stet build
    demo/server.py 8731 &
    sleep 1
    printf 'row 0 alien\nrow 1 alien\n' |
      tmp/main --server http://127.0.0.1:8731 --decoder demo/decoder.py | cut -c 1-30

The worker loads a small picture and then a sharp one, and paints each on both tiles. `cut` shortens
the long lines:

    load alien small 80 45 /zKv//8
    paint 0 0 alien small
    paint 1 0 alien small
    load alien sharp 320 180 /zKv/
    paint 0 0 alien sharp
    paint 1 0 alien sharp
    report shown=2 late=2 blank_ms

Next, a viewer holds the right button past 300 titles, which takes about 17 seconds. The report should
say that 318 tiles were shown, and that only the first screen's 18 were late.

    demo/viewer.sh | tmp/main --server http://127.0.0.1:8731 --decoder demo/decoder.py | tail -n 1

This page mixes a banner, eight posters and four plain tiles. All 13 get sharp in 4.2 MB. The last
command stops the server.

    printf 'row 0:banner alien\nrow 1:poster alien b c d e f g h\nrow 2 alien i j k\n' |
      tmp/main --server http://127.0.0.1:8731 --decoder demo/decoder.py --columns 4 --rows 5 \
        --shape banner:1:2:160x45:1280x360 --shape poster:8:2:40x60:160x240 | cut -c 1-130
    kill $!

`tmp/main --help` lists the options, for the screen's grid, the pictures' sizes, the budget and the
downloads.

## Input
Standard input has a request on each line. Rows and columns count from 0, and a title is one word.

| Line | Meaning |
|-|-|
| `row ROW TITLE...` | Replaces a row's titles, or adds the next row. The row is then plain. |
| `row ROW:NAME TITLE...` | Does the same, and gives the row another shape (see Shapes). |
| `remove ROW` | Removes a row. Those below it move up. |
| `left`, `right`, `up`, `down` | Moves the focus by one press. Repeat it for a held button. |
| `focus ROW COLUMN` | Moves the focus to any tile. |
| `budget BYTES` | Sets the budget in place of `--budget`, until the next such line. |
| `report` | Asks for the counts so far. |

The focused tile is at the screen's top left, except that the view stops at the end of a row or of
the page. Each row remembers its own column.

## Output
| Line | Meaning |
|-|-|
| `load TITLE QUALITY WIDTH HEIGHT PIXELS` | Keep this picture. QUALITY is `small` or `sharp`, or for a declared shape `small:NAME` or `sharp:NAME`. PIXELS is RGBA in base64. |
| `paint ROW COLUMN TITLE QUALITY` | Show a loaded picture on a tile. Lines can cross in the pipes, so skip it if you've just given that tile another title or shape. |
| `clear ROW COLUMN` | The tile has left the view or has another title or shape, so take its picture off. |
| `free TITLE QUALITY` | Drop a picture. No tile is using it. |
| `report NAME=NUMBER...` | These are the counts, which are also written at the end. |

| Count | Meaning |
|-|-|
| `shown`, `late` | How often a title appeared on a visible tile or changed shape there, and how often it was then blank for over 16 ms. |
| `blank_ms`, `longest_blank_ms` | The blank time of all visible tiles added up, and the longest for one. |
| `downloads`, `canceled`, `spared` | Files whose downloads were started, canceled, and abandoned but finished. |
| `failed` | Downloads that failed, and decodings that did. |
| `picture_bytes` | What the loaded pictures take now. |

A report takes in every line before it and none after it, however they were split into writes. It
doesn't wait for downloads. Its `picture_bytes` agrees with the `load` and `free` lines before it.

When the input ends, the worker finishes the visible tiles and exits. A signal stops it without
finishing them. It exits with 1 if it refused a line, 2 if it couldn't start or read its input, and 3
if output was lost.

## What it fetches
The worker fetches small pictures for the titles that are in view or predicted. Once the viewer stops,
it fetches sharp ones for those in view.
- A button is **held** when presses in one direction come less than 300 ms apart.
- A title is **predicted** when it's out of view, but the next presses may show it. While a button is
  held, those are the titles ahead. At rest, they're one step each way and a screenful onward.
- A download or a decoding is **abandoned** when its title is no longer in view or predicted. The
  download is then canceled, unless it's likely to finish within 200 ms.
- A predicted title **gives way** when a blank tile needs its download's place or the helper, and no
  button is held. It's abandoned too, so it holds the tile up by at most 200 ms for a download, and
  another 200 ms for the helper. It hasn't failed, and is fetched again later if it's still predicted.

## Memory
`--budget` covers artwork alone: the pictures that the screen has loaded, the files that are being
downloaded, and the pixels on their way from the helper to the screen. It leaves out the row layouts,
the input that's waiting, the program's fixed overhead and the helper's own memory.

The least budget allowed is 2,817,152 bytes with the default options. It's the sum of these:
- `--downloads` × `--max-file`
- twice the bytes of the largest picture of any shape
- `--rows` × the most that one row's visible small pictures can take, in any shape.

When a trailer needs the memory, send a lower budget, and send `budget 16777216` afterward.
`budget 2820000` gives back nearly all that the worker can. But a full screen's small pictures then use
it up, and leave no room for predicted or sharp ones, so each new title is blank until it's fetched.
Add 14,400 bytes for each predicted picture that you want room for.

- BYTES is digits alone. Whatever number `--budget` would refuse is refused here too, and changes
  nothing.
- A lower budget frees pictures at once, the farthest first, until the rest fit. Their `free` lines
  come before the next report. If a visible tile's sharp picture has to go, the tile is first painted
  with its small one. A picture on its way that no longer fits isn't loaded, and hasn't failed.
- A higher budget frees nothing, and the worker fetches what it had no room for. As always, such a
  picture may push out farther ones as it's loaded. A picture that can't fit isn't fetched.
- The line has no answer, and isn't a press or a move. Of several that are handled together, with no
  report between them, only the last that's accepted frees anything.

## Shapes
A row is plain unless you give it a shape, such as a banner or a row of posters. Declare each with
`--shape NAME:COLUMNS:HEIGHT:SMALL:SHARP`, as in `--shape poster:8:2:40x60:160x240`.
- NAME is letters from a to z.
- COLUMNS is how many tiles fit across, from 1 to 65,535.
- HEIGHT is how many plain rows tall it is, from 1 to `--rows`.
- SMALL and SHARP are its pictures' sizes in pixels.

`--columns`, `--small` and `--sharp` describe the plain shape, whose height is 1. Each row scrolls by
its own COLUMNS. Rows are stacked by their heights, and one that's partly on the screen is in view. For
presses and distances, each counts as one.

A title has its own pictures for each shape, which are predicted, painted and freed apart, within the
one budget. But one file serves them all: it goes to the helper once for each shape that wants it, and
keeps its download's place until the last is done. A shape that only wants it later downloads it again.
A failed download holds back every shape until its next try, and a failed decoding only its own.

## The server and the helper
Pictures come from `URL/small/TITLE` and `URL/sharp/TITLE`, in any format that the helper reads. The
worker itself knows no picture format.

The helper is the program that `--decoder` names, and it keeps running. For each picture it reads a
line `WIDTH HEIGHT SIZE` and then all of a file of SIZE bytes. Then it answers once: with the line
`ok` and WIDTH × HEIGHT × 4 bytes of RGBA, or the line `no` if it can't read the file.
demo/decoder.py is an example. It's killed and started again if a picture that was abandoned 200 ms
ago keeps it from one that's in view.

Nothing tells when a helper is ready, so one that hasn't yet given an answer, `ok` or `no`, is never
killed to make way. That goes for each replacement too. It has these limits:
- A helper's first file can hold up the view until `--timeout`.
- The start-up has to fit within that time, along with decoding that file.
- Each restart costs one start-up.

A helper has to answer each file just once. An extra answer can't be detected once the next file has
been sent, and tiles can then get another title's pixels.

## Limits
- A predicted title gives way even when the server or the helper can't keep up with single presses.
  The progress that's lost can then leave tiles blank for longer. In simulations where each answer took
  1 to 1.5 s, that was 2% longer on average, and 27% at worst.
- A predicted title doesn't give way to a sharp picture. So a row that hangs just off the screen can
  keep the visible tiles from getting sharp until `--timeout`, or longer if it has many titles.
- A visible tile's sharp download doesn't give way to a blank tile. With `--downloads 1`, that tile
  waits for the whole file.
- A picture that has failed waits out its delay, of up to a minute, even if the server is back. A press
  doesn't hurry it.
- If nobody reads the log, the worker stands still once that pipe is full, after about 1,100 failures.
- When the input ends, the exit waits for the file that the helper has, even if it's out of view. That
  can take until `--timeout`.
- While the screen isn't reading, the worker reads ahead by up to 20,000 lines or 4 MiB. Later lines are
  only read once the screen reads again, so blank time goes by that moment. A signal before then loses
  them, even a `budget` line.
- After a signal, the presses and layout lines that were waiting get a quarter of a second, and the rest
  are skipped. That's enough for all of them unless the grid or the page is huge. A `budget` line that
  was waiting is never skipped.

## What's proved
The worker's decisions are proved to keep these promises, for every input. The proofs stop at the
decisions. It's only tested that each one is made on time and carried out, and that the program doesn't
crash. The numbers are those of the rules in NOTES.md, and "a title" means a title in one shape.

**A tile never gets another title's picture (rule 1).** Only a tile in view is painted, with a loaded
picture of its own title and shape. It's cleared when it leaves the view or gets another title or shape.
That the pixels in a picture are that title's is only tested.

**Every visible tile gets its title's best loaded picture (rule 2).** The tiles in view are exactly
those that the focus and the rows' shapes put there.

**Tiles share their downloads (rule 2).** A file isn't downloaded while it's already being downloaded,
however many rows and shapes want it, or for a picture that's already loaded.

**The artwork fits the budget (rule 3).** That counts every loaded picture, a largest file for each
download, and two of the largest pictures. A blank tile always has room for its small picture.

**Making room never blanks a visible tile (rule 4).** The pictures farthest from view go first. They're
only freed to load a picture or to fit a lower budget, and the freeing stops as soon as there's room.

**A small picture comes before its sharp one (rule 5).** The helper is given one file at a time, and at
most `--downloads` files are on their way.

**A blank tile isn't forgotten (rule 6).** Its file is on its way, unless every download is in use, an
earlier one for it is still being canceled, or it has failed. After a failure, another try is planned if
the input is still open. The file is kept for the tile unless the tile's own decoding fails, it never
waits while the helper is free, and its picture is loaded once it's decoded. None of this limits the
wait. That the tile does get its picture in the end is only tested.

**A title that was left behind makes way within 200 ms (rule 7).** It's abandoned as soon as it's
neither in view nor predicted, unless another shape wants its file. After 200 ms its download is
canceled, or its waiting file is dropped. If the helper has it, the helper is from then on told to stop
as soon as a blank tile needs a download or the helper, or a visible title is next in turn for a waiting
file. A helper that hasn't yet answered goes on regardless. Nothing is canceled while the shape whose
turn it is has that title in view.

**A predicted title only gives way while a tile is blank and no button is held (rule 7).** That it then
does give way, and that no more downloads are canceled than is needed, is only tested.

**The rows that stand still come first (rule 8).** While `left` or `right` is held and the input is
open, no download starts for a title out of view if a blank tile in another row is waiting to start one.
A tile whose picture has failed only counts once its next try is due.

**Raising the budget frees nothing (rule 11).** Nor does sending the same one again. Any new budget
keeps the promises above on painting and making room, and doesn't count as a move. That a `budget` line
is obeyed before the next report is only tested.

## What's only tested
Everything else is only tested. That includes:
- Each line is read or refused as described, and makes the right change to the layout or the focus.
- The right titles are predicted, a held button is noticed, and sharp pictures are fetched when they fit.
- Tiles and shapes take their turns in the right order, and failed pictures are tried again on time.
- The counts are right, and a report takes in just the lines before it (rule 10).
- Downloads and the helper are started and stopped, and a helper gets to give its first answer (rule 9).
- A signal stops the worker, and a screen that pauses causes no failure or wrong count (rule 12).

A file's size is checked on every download, and the number of pixels on every decoding. That the
process's buffers keep to what's counted for them isn't proved. Measured by hand, it takes 3 MB when
idle, and stays at 11 MB through a flight past 9,000 titles in a layout of 30,000. Input that's
read ahead added 4 MB in a flood of presses, and 8 MB in one of long rows.

## Working on it
Check a change with `stet prove --thorough`, and then `stet test --thorough --scripts`. The code calls a
title in one shape a card, and a download's place a lane.

| Where | What it does |
|-|-|
| src/worker.stet, src/worker/ | Makes every decision, with no input or output. Most of the promises are claims in worker/step.stet. |
| src/runner.stet | Carries the decisions out. src/shutdown.stet says what's still obeyed after a signal. |
| src/television.tests | Plays random viewers against a plain model of a television, which checks rules 1 to 8. |
| src/main.tests, src/scenes/ | Runs the whole command on a simulated machine, with the fakes in src/harness/. |
| test/ | Runs the built program with a real server, helper, pipes and signals, and on the largest inputs. |

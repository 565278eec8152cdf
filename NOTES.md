# Notes
There are no open questions.

Wherever a rule says that a title is in view, predicted, flown past, far away or in no row, or that its
small picture comes first, that goes for each of its shapes apart.

## Rules that must always hold
1. A picture is never painted on a tile that now shows another title, or in a row of another shape
   than the one it was made for.
2. Tiles that are waiting for the same file share one download, whatever their shapes. A title that
   appears in two rows of one shape is downloaded once, and both tiles get the picture.
3. However I mix the shapes, artwork never takes more memory than its budget, and every visible tile
   has room for its small picture.
4. Space is freed from the tiles farthest from view, and freeing it never blanks a visible tile.
5. A title's small picture comes before its sharp one, and the helper has one picture at a time.
6. Once I stop pressing, every tile that I can see gets its picture, if the server has it.
7. Downloads for titles that I've flown past don't hold up the ones that I'm looking at for more
   than a fifth of a second for a download, and another fifth for the helper. Unless I'm holding a
   button, no title that I can't see holds up a blank tile for longer than that. The one exception is
   the file of a helper that hasn't yet given its first answer (rule 9).
8. While I hold left or right, no download starts for a title that I can't see if one could start for
   a blank tile that's standing still on my screen, in another row.
9. However I press the buttons, a helper gets to give its first answer, unless it breaks or runs out
   of time.
10. A report tells me about the lines before it, and nothing about those after it, even if they were
    in the same write. So do the paints that come before it.
11. Once I've lowered the budget, the memory is back by the next report: its `free` lines come before
    that report, even the one that follows a signal while the screen isn't reading. README.md says how
    much input may be waiting in front of it. Raising the budget, or sending the same one again, frees
    nothing, though a picture that's then loaded may push out farther ones.
12. However long the screen pauses, no picture fails because of it, and no tile is counted as blank
    for longer than it was there. It's there from when the line that shows it was read, until the one
    that takes it away was. A report counts up to when its own line was read.

## Other rules
### What's fetched
- A `focus` on the next tile counts as a press, and a press against the end of a row doesn't.
- While a button is held, the worker fetches a second's worth of titles, beginning with the first
  that could be ready in time. The screenful that it fetches otherwise is the focused row's COLUMNS, or
  as many presses of `up` or `down` as scroll the page by the screen's height.
- While `left` or `right` is held, the small pictures for the other rows' visible tiles come first, in
  reading order, both for a free download and for the helper. No download is canceled to make way for
  them, and one that has failed holds nothing up while it waits for its next try.
- At rest, the visible tiles take turns for the downloads and the helper: first those whose picture
  hasn't failed, in reading order, and then the others in the order that their tries came due.
- Sharp pictures are only started for visible tiles, after 300 ms without a move or once the input has
  ended. They take at most half of the downloads, or the only one. They come after the small ones, so
  enough of those that hang can keep every tile from getting sharp, and a title whose small picture
  can't be had stays blank.
- A shape wants a file that's on its way if its tile is in view or predicted, it needs that picture
  next, the picture would fit, and it isn't waiting to try again after a failed decoding.

### What's abandoned
- An abandoned file is given up to 200 ms, and what becomes of it depends on where it is.

  | Where it is | What becomes of it |
  |-|-|
  | Being downloaded | It's finished if its speed so far would end it in that time. It's canceled if not, or if the server gave no size, its title is in no row, or there would be no room for its picture. Those go by the shape that was next in turn for it, which is the only one that it's then decoded for. A cancel is counted once the download has ended. |
  | Waiting for the helper | It's dropped after that time, or sooner if the helper is busy and a visible title needs a download or the helper. It then counts as canceled, even if it was spared. |
  | With a helper that has answered before | After that time, the helper is killed and started again as soon as a visible title needs a download or the helper. The picture hasn't failed, and its file counts as canceled unless another shape wants it. |
  | With a helper that hasn't | It keeps its download's place until it's answered or fails, however long that is. So with one download, nothing else is fetched in that time. |
- A predicted title gives way by being abandoned, for as long as a blank tile can't get a download or
  is waiting for the helper that has it. No more such downloads are canceled than the blank tiles need,
  and the least urgent go first.

### Memory
- A title's distance from view is the rows plus the columns by which its nearest tile is out of
  view. A picture never pushes out a nearer one. When nothing out of view is left to free, a visible
  tile goes back to its small picture so that a blank one can be painted.
- Of the pictures at one distance, a lower budget frees sharp before small, and the largest first. If
  the last to go leaves room for a predicted picture that went before it, that's fetched again.
- No room is set aside for a picture that's on its way, and one that no longer fits when it's decoded
  is dropped. So a lower budget cancels nothing that's in view or predicted: it may go up again in time.

### Failures
- A picture that fails is logged, and tried again after 1 s, and then twice as long each time, up to
  a minute. That stops once the input has ended, and doesn't change the exit code.
- A shape whose decoding has failed gets a new download for its next try, once the old file is gone.
  From when that try is due, the old file has its turn with the helper, so that it goes sooner.
- Redirects aren't followed. A title that a server could take for another path, such as `..` or
  `a/../b`, is never asked for, and its picture fails.
- A helper that quits, is late or answers nonsense is replaced, and the picture that it had fails, even
  if it was abandoned. One that has quit or written anything since its last answer is logged and
  replaced before the next file.

### Input and signals
- A line that's refused is logged and changes nothing. A blank line is skipped, and so is `focus 0 0`
  when there are no rows.
- When a row gets shorter, its focus moves back to its last title. When the focused row is removed,
  the focus goes to the row that takes its place, or else the last one.
- A `report` line that's still waiting at a signal gets no answer but the last report. If lines were
  skipped then, that report counts up to when the first of them was read.
- After a signal, the worker waits up to 7 s for a screen that isn't reading its output. If it gives
  up, its last line may be cut short. If nobody reads its log either, the signal ends it after 8 s.

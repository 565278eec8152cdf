# Notes

## Open questions
- Should a predicted title give way even if the server or the helper can't keep up with single presses?
  For now it does, as rule 7 says. The progress that's lost can then leave tiles blank for longer in
  all: up to 27% longer in simulations where each answer takes 1 to 1.5 s, and 2% on average.
- After a signal, which matters more: stopping promptly, or taking in every line that was waiting? For
  now the presses and layout lines get a quarter of a second, which is enough unless the grid or the
  page is huge. The rest are skipped, and the last report counts up to the first of those. A `budget`
  line is never skipped.

## Rules that must always hold
1. A picture is never painted on a tile that now shows another title, or in a row of another shape
   than the one it was made for.
2. Tiles that are waiting for the same file share one download, whatever their shapes. A title that
   appears in two rows of one shape is downloaded once, and both tiles get the picture.
3. However I mix the shapes, artwork never takes more memory than its budget, and every visible tile
   has room for its small picture.
4. Space is freed from the tiles farthest from view, and freeing it never blanks a visible tile.
5. A title's small picture comes before its sharp one, and the helper has one picture at a time.
6. Once I stop pressing, every tile that I can see gets its picture, if the server has it.
7. Downloads for titles that I've flown past don't hold up the ones that I'm looking at for more
   than a fifth of a second for a download, and another fifth for the helper. Unless I'm holding a
   button, no title that I can't see holds up a blank tile for longer than that. The one exception is
   the file of a helper that hasn't yet given its first answer (rule 10).
8. While I hold left or right, no download starts for a title that I can't see if one could start for
   a blank tile that's standing still on my screen, in another row.
9. Once the first screen is filled, rule 8 makes no more tiles late in a flight along a row.
10. However I press the buttons, a helper gets to give its first answer, unless it breaks or runs out
    of time.
11. A report tells me about the lines before it, and nothing about those after it.
12. Once I've lowered the budget, the memory is back by the next report: its `free` lines come before
    that report, even the one that follows a signal while the screen isn't reading. README.md says how
    much input may be waiting in front of it.
13. Raising the budget, or sending the same one again, frees nothing. A picture that's then loaded
    may push out farther ones.
14. However long the screen pauses, no picture fails because of it, and no tile is counted as blank
    for longer than it was there.

## Other rules
- Wherever a rule says that a title is in view, predicted, flown past, far away or in no row, or that
  its small picture comes first, that goes for each of its shapes apart.
- The worker downloads for itself, and the progress comes from its own HTTP calls.
- The helper is one long-running program that the operator names. The worker knows no picture format.
- The focused tile stays at the top left, except near the end of a row or of the page, and each row
  remembers its own column.
- The budget covers artwork alone: the pictures that the screen holds, the files that are being
  downloaded, and the pixels on their way from the helper to the screen. It leaves out the row
  layouts, the input that's waiting, the program's fixed overhead and the helper's own memory.
- A paint and a new layout can cross in the pipes. So each paint names its title, and the screen skips
  one that's out of date. The paints that come before a report are for the lines before it, even if a
  later line was in the same write.
- A tile is there from when the line that shows it was read, until the one that takes it away was. A
  report counts no blank time after its own line was read, however long the screen then takes to read
  the output. A download that's being canceled is counted once it has ended.
- Presses in one direction less than 300 ms apart count as a held button. A `focus` on the next tile
  counts as a press, and a press against the end of a row doesn't.
- While a button is held, the worker fetches a second's worth of titles, beginning with the first
  that could be ready in time. At rest it fetches one step each way, and a screenful onward. That's the
  focused row's COLUMNS, or as many presses of `up` or `down` as scroll the page by the screen's height.
- While `left` or `right` is held, the small pictures for the other rows' visible tiles come first, in
  reading order, both for a free download and for the helper. No download is canceled to make way for
  them, and one that has failed holds nothing up while it waits for its next try.
- Sharp pictures are only started for visible tiles, after 300 ms without a move or once the input has
  ended. They take at most half of the downloads, or the only one.
- A title whose small picture can't be had stays blank. Its sharp one isn't tried.
- While no button is held, a predicted title is abandoned for as long as a blank tile can't get a
  download, or is waiting for the helper that has it. It hasn't failed, and is fetched again afterward
  if it's still predicted.
- No more predicted downloads are canceled than the blank tiles need, and the least urgent go first.
- An abandoned download is finished if its speed so far would end it within 200 ms. It's canceled if
  the server gave no size, its title is in no row, or there would be no room for its picture. Those go
  by the shape that was next in turn for it, which is the only one that it's then decoded for.
- An abandoned file waits up to 200 ms for the helper. It's dropped sooner if the helper is busy and a
  visible title needs a download or the helper. It then counts as canceled, even if it was spared.
- If a helper that has answered before still has a file 200 ms after it was abandoned, it's killed and
  started again as soon as a visible title needs a download or the helper. That picture hasn't failed,
  and its file counts as canceled unless another shape wants it.
- A shape wants a file that's on its way if its tile is in view or predicted, it needs that picture
  next, the picture would fit, and it isn't waiting to try again after a failed decoding.
- A shape whose decoding has failed gets a new download for its next try, once the old file is gone.
  From when that try is due, the old file has its turn with the helper, so that it goes sooner.
- No room is set aside for a picture that's on its way. One that no longer fits when it's decoded is
  dropped.
- A helper's first file keeps its download's place until it's answered or fails. So with one download,
  nothing else is fetched in that time.
- A title's distance from view is the rows plus the columns by which its nearest tile is out of
  view. A picture never pushes out a nearer one.
- When nothing out of view is left to free, a visible tile goes back to its small picture so that a
  blank one can be painted, or to fit a lower budget.
- Of the pictures at one distance, a lower budget frees sharp before small, and the largest first. If
  the last to go leaves room for a predicted picture that went before it, that's fetched again.
- A lower budget cancels nothing that's in view or predicted, since it may go up again in time.
- A picture that fails is logged, and tried again after 1 s, and then twice as long each time, up to
  a minute. That stops once the input has ended, and doesn't change the exit code.
- At rest, the visible tiles take turns for the downloads and the helper: first those whose picture
  hasn't failed, in reading order, and then the others in the order that their tries came due. Small
  pictures still come before sharp ones, so enough small ones that hang can keep every tile from
  getting sharp.
- After a signal, the worker waits up to 7 s for a screen that isn't reading its output. If it gives
  up, its last line may be cut short. If nobody reads its log either, the signal ends it after 8 s.
- A `report` line that's still waiting at a signal gets no answer but the last report.
- Redirects aren't followed. A title that a server could take for another path, such as `..` or
  `a/../b`, is never asked for, and its picture fails.
- A helper that quits, is late or answers nonsense is replaced, and the picture that it had fails, even
  if it was abandoned. One that has quit or written anything since its last answer is logged and
  replaced before the next file.
- A line that's refused is logged and changes nothing. A blank line is skipped, and so is `focus 0 0`
  when there are no rows.
- When a row gets shorter, its focus moves back to its last title. When the focused row is removed,
  the focus goes to the row that takes its place, or else the last one.

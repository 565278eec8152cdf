# Notes

## Open questions
SPEC.md is a brief, so these were decided here. Each is worth a look from the owner.

- **Who downloads?** The spec says that the worker "receives download progress", and also that it
  fetches. Here it makes the HTTP calls itself, and the progress comes from those.
- **What is the decoding helper?** Here it's one long-running program that the operator names, so
  that a television can use its own decoder. The worker knows no picture format.
- **How does the screen scroll?** Here the focused tile stays at the top left, except near the end of
  a row or of the page, and each row remembers its own column.
- **What does the budget cover?** Here it's artwork: the pictures that the screen holds, the files
  that are being downloaded, and the pixels on their way from the helper to the screen. It leaves out
  the row layouts, the program's fixed overhead and the helper's own memory.
- **What if a paint and a new layout cross in the pipes?** The worker can only go by the input that
  it has read. So each paint names its title, and the screen should skip one that's out of date.

## Rules that must always hold
1. A picture is never painted on a tile that now shows another title.
2. A title that appears in two rows is downloaded once, and both tiles get the picture.
3. Artwork never takes more memory than its budget.
4. Space is freed from the tiles farthest from view, and freeing it never blanks a visible tile.
5. A title's small picture comes before its sharp one, and the helper has one picture at a time.
6. Once I stop pressing, every tile that I can see gets its picture, if the server has it.
7. Downloads for titles that I've flown past don't hold up the ones that I'm looking at for more
   than a fifth of a second.

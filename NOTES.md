# Notes

## Open questions about the spec
None.

## Rules that must always hold
1. A retimed passage has exactly the number of frames that I asked for, or I'm refused and nothing
   is written.
2. Every drawing keeps at least one frame, and its place in the order of its layer.
3. A frame with speech is never stretched or dropped, and still shows the same drawings. With
   `--keep-sync`, it also keeps its number, and the sheet has as many frames as before.
4. The frames before and after the passage show what they showed before. With `--keep-sync`, its
   rests may change length, and each keeps two frames or more. Nothing else outside it changes.
5. Without `--keep-sync`, I'm refused only when no way of repeating or dropping frames would keep
   these rules. With it, every length in the range that a refusal gives is accepted, up to the limit
   on `--length`, and no other is. `--holds-first` never changes whether I'm refused, or the words.
6. With `--holds-first`, action on ones and twos, and each pause of one or two frames, keeps its
   timing whenever the long holds that are retimed with it can make the whole change.
7. A sheet means what I wrote: a mistake in it is reported with its line, and is never guessed at.
8. The revised sheet reads back as exactly the retimed frames, with all of my notes. A note that I
   wrote beside a frame is still beside that same hold, if any frame of the hold is left.
9. A bracket always encloses exactly one of my turns, as retimed.
10. `-o` never replaces a sheet that's named. When the sheet is `-`, or isn't an ordinary file, it
    never replaces any file that I already had.

## Other rules
Reading a sheet:
- A drawing that's named again on the next frame is a hold, and is written back as a stroke. A sound
  that's named again is said again.
- A stroke below a dot keeps a layer empty. In the speech column it's a mistake.
- A bracket needs no colons after it. Brackets don't nest.
- `frame` and `speech` may be in either case. Other names are compared exactly, so an `é` that's
  typed as one character and one that's typed as two are different names.
- A row that mixes tabs and spaces is reported as that, even if its number or its count of cells is
  wrong too. A no-break space, or any other kind, is a gap with no tab.
- A control character other than a tab is a mistake, even in a note.
- A cell that looks like a dot, a colon or nothing, but has an invisible character such as a
  zero-width space, is a mistake. In any other name, such a character is part of the name.

Retiming:
- A gap in a layer and a pause in the speech each keep at least one frame, as a drawing does. So
  does a cycle's drawing, each time that it comes round.
- A passage can't be cut to no frames.
- An unfinished turn that has grown longer than the turn before it doesn't match that turn's
  beginning, so it's written out. One that has grown just as long can be colons.
- With `--keep-sync`, the split that's nearest to the proportion of the lead-in and the tail is the
  one that's fewest frames away from their exact shares of the change.

Saving and reporting:
- The columns of a revised sheet are lined up afresh.
- Under rule 10, `/dev/stdout`, `/dev/stderr`, `/dev/fd/1` and `/dev/fd/2` count as devices, even if
  the shell has sent them to a file, unless that's the file that comes in by `<` as the sheet. Any
  other name that leads to an ordinary file is refused, even an empty one, as with
  `-o /dev/fd/3 3> new`.
- A sheet of `/dev/stdin` that comes in by `< shot` is an ordinary file, so `-o` may replace any
  file but `shot`. A sheet of `-` never counts as one.
- A mistake in the sheet is reported first, then an `-o` that can't be replaced, and then a refusal.
- The wording of a `--keep-sync` refusal is fixed, so one frame is `must stay at 1 frames`.
- The lines about rests that changed have no `xsheet:` in front, since they aren't errors.

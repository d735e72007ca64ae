# Notes

## Open questions about the spec
None.

## Rules that must always hold
1. A retimed passage has exactly the number of frames that I asked for, or I'm refused and nothing
   is written.
2. Every drawing keeps at least one frame, and its place in the order of its layer.
3. A frame with speech is never stretched or dropped, and still shows the same drawings.
4. The frames before and after the passage show what they showed before. With `--keep-sync`, its
   rests may change length, and each keeps two frames or more. Nothing else outside it changes.
5. Without `--keep-sync`, I'm refused only when no way of repeating or dropping frames would keep
   these rules. With it, every length in the range that a refusal gives is accepted, up to the limit
   on `--length`, and no other is.
6. A sheet means what I wrote: a mistake in it is reported with its line, and is never guessed at.
7. The revised sheet reads back as exactly the retimed frames, with all of my notes.
8. A note that I wrote beside a frame is still beside that same hold, if any frame of the hold is
   left.
9. When the sheet is `-`, or isn't an ordinary file, `-o` never replaces a file that I already had.
   A sheet that's named is never replaced either.
10. With `--keep-sync`, every sound is on the same frame numbers, with the same drawings, and the
    sheet has as many frames as before.
11. With `--holds-first`, action on ones and twos keeps its timing whenever the long holds that are
    retimed with it can make the whole change.
12. `--holds-first` never changes whether my request is met, or what a refusal says.
13. With `--holds-first`, a pause of one or two frames keeps its length whenever the long holds can
    make the whole change.
14. A bracket always encloses exactly one of my turns, as retimed.

## Other rules
- A drawing that's named again on the next frame is a hold, and is written back as a stroke. A sound
  that's named again is said again.
- A gap in a layer and a pause in the speech each keep at least one frame, as a drawing does.
- A drawing that's held across the edge of the passage may keep its frame outside it.
- A passage can't be cut to no frames.
- The columns of a revised sheet are lined up afresh.
- Under rule 9, `/dev/stdout`, `/dev/stderr`, `/dev/fd/1` and `/dev/fd/2` count as devices, even if
  the shell has sent them to a file, unless that's the file that comes in by `<` as the sheet. Any
  other name that leads to an ordinary file is refused, even an empty one, as with
  `-o /dev/fd/3 3> new`.
- A sheet of `/dev/stdin` that comes in by `< shot` is an ordinary file, so `-o` may replace any
  file but `shot`. A sheet of `-` never counts as one.
- A mistake in the sheet is reported first, then an `-o` that can't be replaced, and then a refusal.
- A stroke below a dot keeps a layer empty. In the speech column it's a mistake.
- An unfinished turn that has grown longer than the turn before it doesn't match that turn's
  beginning, so it's written out. One that has grown just as long can be colons.
- A bracket needs no colons after it. Brackets don't nest.
- `frame` and `speech` may be in either case. Other names are compared exactly.
- A row that mixes tabs and spaces is reported as that, even if its number or its count of cells is
  wrong too. A no-break space, or any other kind, is a gap with no tab.
- A control character other than a tab is a mistake, even in a note.
- A cell that looks like a dot, a colon or nothing, but has an invisible character such as a
  zero-width space, is a mistake. In any other name, such a character is part of the name.
- With `--keep-sync`, the split that's nearest to the proportion of the lead-in and the tail is the
  one that's fewest frames away from their exact shares of the change.
- The range in a `--keep-sync` refusal is what the sheet allows, even where that's above the limit
  on `--length`. Its wording is fixed, so one frame is `must stay at 1 frames`.
- The lines about rests that changed have no `xsheet:` in front, since they aren't errors.
- With `--holds-first`, a pause of one or two frames is retimed as usual once the long holds have
  given all that they can, or if there are none.

The owner has decided these, as they're built:
- A sheet is written in the plain text that README.md describes.
- All layers are retimed together, by repeating or dropping whole frames.
- Without `--keep-sync`, speech moves with its frames: each sound keeps its length and its drawings,
  but not its frame numbers. Pauses are retimed like any other hold.
- A cycle keeps every turn. Each time that a drawing comes round, it has to keep a frame.
- Without `--holds-first`, odd frames are spread along the passage, and needn't come from the
  longest hold. So holds of 2, 3 and 4 frames that lose one become 2, 2 and 4.
- An `é` that's typed as one character and one that's typed as two are different names.
- Equal turns in the middle of a retimed cycle are written out.

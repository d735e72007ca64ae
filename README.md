# xsheet

Expands an animator's exposure sheet into the drawings shown on every frame, and retimes a passage
while keeping its speech in step. Build it with `stet release -o out/xsheet`.

    out/xsheet expand examples/greeting.xsheet
    out/xsheet retime examples/greeting.xsheet --from 1 --to 6 --length 9 -o slower.xsheet
    out/xsheet retime examples/greeting.xsheet --length 7
    out/xsheet retime examples/reach.xsheet --from 1 --to 4 --length 6 --keep-sync
    out/xsheet retime examples/stop.xsheet --length 9 --holds-first

`expand` prints a table that names every drawing and sound on every frame. `retime` makes the frames
from `--from` to `--to`, both included, last for `--length` frames. Without those two, the passage
is the whole sheet. It prints the revised sheet, or saves it with `-o`. A sheet of `-` is standard
input. `--length` can be at most 1000000, but there's no limit on a sheet that's read. With
`--keep-sync`, nearby holds make up the difference, so no sound moves. With `--holds-first`, the
passage's long holds take the change before its action does.

**Don't retime `expand`'s table.** It looks like a sheet, but a held sound looks repeated there:
`ba` and a stroke are printed as `ba` twice, which a sheet reads as two sounds. Retime the original.

The exit code is 1 if a request is refused, 2 for a mistake in the sheet or the command line, and 3
if the output can't be written.

## What `-o` may replace

If the sheet's name leads to an ordinary file, once links are followed, `-o` may replace any file
but that sheet. With any other sheet, such as `-`, `<(cat shot)` or a pipe that's named as
`/dev/stdin`, it replaces no ordinary file that already exists, directly or through a link, since a
pipe hides where the sheet came from. Either slip exits with 2 and leaves the file as it was. A new
file or a device is still written.

These are still unprotected:
- An earlier version of a named sheet. `xsheet retime draft … -o shot` replaces `shot`, even if
  `draft` was made from it.
- A file that the shell's `>`, `>>` or `1<>` writes to, with no `-o` or with `-o /dev/stdout`. The
  shell empties `shot` for `> shot` before xsheet starts.
- If `-o` is a link that leads nowhere yet, a file that another program puts there during the run.

## The sheet

    # Shot 12: Ada walks up and says "Báwo"
    frame  BG      Ada    Mouth  speech
        1  market  [W1    .      .
        2  |       |      .      .
        3  |       W2     .      .
        4  |       |]     .      .
        5  |       :      .      .
        6  |       :      .      .
        7  |       stand  B      bá      # she stops
        8  |       |      A      |
        9  |       |      O      wo
       10  |       wave   .      .
       11  |       |      .      .
       12  |       |      .      .

A sheet is UTF-8 text. Its heading is `frame`, the layers from back to front, and `speech`. Each row
has its number, counted from 1, and a cell for every column, with spaces or tabs between them.

If every gap between the heading's words has a tab, as when a spreadsheet saves it, a row in which
some gaps have a tab and others don't is a mistake. Only the gaps between the frame number and the
last cell count. Several tabs are one gap, so an empty cell still needs its `.`.

| Cell | Meaning |
|-|-|
| `W1`, `bá` | A drawing or a sound. A name has no spaces, `#`, `\|`, `[` or `]`. |
| `\|` | Holds the drawing or the sound above it. |
| `.` | An empty layer, or silence. |
| `[W1` … `W2]` | The first and last frames of a cycle, in a layer. |
| `:` | The next frame of the cycle above it, which goes round for as long as the colons last. |
| `# …` | A note, to the end of the line. After a sound's name, it needs a space before it. |

A `#` that touches a sound's name, as in `C#4`, is a mistake. After `.` or `|` it begins a note.

A cell that has a character that only looks like a stroke is a mistake. Those are `│` (U+2502), `┃`
(U+2503), `｜` (U+FF5C), `¦` (U+00A6) and `∣` (U+2223). Notes and the heading may have them, and
letters such as `l` and `I` are names.

## How it retimes

Only silent frames are repeated or dropped, and always across all layers. Without `--keep-sync`,
they're all inside the passage. Without `--holds-first`, the whole change is made like this:

- **Longer:** the extra frames are spread evenly over the silent ones, so holds keep their
  proportions, to within a frame. The part of a hold that's under speech doesn't grow.
- **Shorter:** frames come out of the holds, where no layer changes. Each gives in proportion to its
  frames after the first, so the longest give most, to within a frame: odd frames are spread along
  the passage, and one may come from a shorter hold. Next to go is the last frame of a hold that
  also shows outside the passage or under speech. Only if that isn't enough are pictures lost, a
  picture being what all the layers show together. Then frames go whose drawings all still show on a
  neighboring frame. If the passage can't be made that short, the refusal says how short it can be.

Without `--keep-sync`, later frames move, along with their speech, so the recording has to be cut at
its pauses to match.

A cycle's *whole turns* are its bracketed frames, and each later run of that many. Frames left over
are an *unfinished turn*. After retiming, a turn is whatever became of its frames, and one with none
left is ignored. Turns are equal if they match frame for frame in that layer.

- If all the whole turns are equal, or there's only one, the first has the bracket and the others
  are colons.
- Otherwise that's done for the run of equal whole turns at the start, and for the one at the end,
  each only if it has two or more. The other whole turns are written out.
- An unfinished turn is colons if the turn before it is bracketed or colons, and it matches that
  turn's beginning. Otherwise it's written out.

A note beside a frame stays with that frame's first copy. If the frame is dropped, the note goes to
the next kept frame of its hold, or else to the last one, even if that's spoken or outside the
passage. A hold here is a run of frames on which no layer changes, whatever the speech does. Only if
the whole hold is gone does the note go to the next kept frame. Notes that end up beside one frame
are in their old order. A blank line, or a note on a line of its own, stays above the next kept row,
or at the foot of the sheet if there's none.

## Leaving the action alone

With `--holds-first`, the change comes out of the long holds, or goes into one. Here a run on twos
is cut from 12 frames to 9. Without the option, `R2` is left with one frame, which stutters:

    out/xsheet retime examples/stop.xsheet --length 9 --holds-first

    the sheet                   without the option          with it
    frame  Ada    speech        frame  Ada    speech        frame  Ada    speech
        1  R1     .                 1  R1     .                 1  R1     .
        2  |      .                 2  |      .                 2  |      .
        3  R2     .                 3  R2     .                 3  R2     .
        4  |      .                 4  R3     .                 4  |      .
        5  R3     .                 5  |      .                 5  R3     .
        6  |      .                 6  stand  .                 6  |      .
        7  stand  .                 7  |      .                 7  stand  .
        8  |      .                 8  |      .                 8  |      .
        9  |      .                 9  |      .                 9  |      .
       10  |      .
       11  |      .
       12  |      .

A *long hold* is a whole run of three or more silent frames of the passage on which no layer
changes, counting only frames in the passage. Spoken frames end a run, and don't count toward it. So
a pause of one or two frames keeps its length whenever the long holds can make the whole change.

- **Longer:** all the extra frames go to the longest long hold, as repeats of its last frame.
- **Shorter:** frames are dropped one at a time, each the last of whichever long hold is then
  longest. None is cut below two frames in this way.
- A tie goes to the later hold.
- Whatever the long holds can't do is then done as above, to the passage as it then stands.

The option never changes whether a request is met, or what a refusal says. Notes and brackets follow
the same rules as without it.

## Retiming against a recorded voice

With `--keep-sync`, the shot keeps its length and every sound keeps its frame numbers. Here the
reach is slowed from four frames to six, and `stand` gives up the two:

    out/xsheet retime examples/reach.xsheet --from 1 --to 4 --length 6 --keep-sync

    frame  Ada    speech                 frame  Ada    speech
        1  R1     .                          1  R1     .
        2  |      .                          2  |      .
        3  R2     .                          3  |      .
        4  |      .                          4  R2     .
        5  T1     .                          5  |      .
        6  |      .           becomes        6  |      .
        7  stand  .                          7  T1     .
        8  |      .                          8  |      .
        9  |      .                          9  stand  .
       10  |      .                         10  |      .
       11  talk   bá                        11  talk   bá
       12  |      wo                        12  |      wo

Once the sheet is written, standard error has a line for each rest that changed, with its old frame
numbers. Here that's `frames 7 to 10 now last 2`.

The passage's two *sides* are the silent frames directly before and after it, as far as a spoken
frame or the sheet's edge. A *rest* is a whole run of three or more frames of one side on which no
layer changes. Outside the passage only rests change, so action on ones and twos keeps its timing.

- **A side gives** frames one at a time, each from whichever rest is then longest, down to two
  frames. **It takes** them all into its longest rest. A tie goes to the rest nearest the passage,
  and a rest is cut or extended at its end. A side with no rest neither gives nor takes.
- **A passage without speech** is retimed as above. The side after it gives or takes all that it
  can, and the side before makes up what's left.
- **A passage with speech** doesn't change from its first spoken frame to its last. The silent
  *lead-in* before those trades with the side before, and the silent *tail* with the side after.
  Each is retimed as a passage of its own, and neither moves against the request. The change is
  split to lose the fewest pictures, then to be nearest to the proportion of their old lengths, and
  then to change the tail more.

If that can't give the length, the refusal says what can, as in `between 2 and 6 frames` or `must
stay at 12 frames`. Notes and brackets follow the same rules in a rest as in the passage.

With `--holds-first` as well, a silent passage, a lead-in or a tail uses its own long holds first.
The split, the rests that make it up and the lines that report them are the same as without it.

## What's proved, and what's tested

What follows is proved both with and without `--holds-first`, unless it names that option. The
limit on `--length` comes first: a length above 1000000 is never accepted, even if a refusal offers
it.

Proved, of the frames that any retiming produces without `--keep-sync`:
- The passage has exactly the requested length, and the frames before and after it are unchanged.
- Each layer shows the same drawings in the same order. So every drawing keeps at least one frame,
  which may be outside the passage if it's held across the edge.
- The frames with speech are the same ones, with the same drawings. None is repeated or dropped, no
  pause is lost, and none is put inside a sound.
- The layers are retimed together. The new frames are the old ones, whole and in order, each some
  number of times, so no frame mixes drawings that weren't shown together.
- No picture is lost if the request could be met without losing one.
- The layers keep their names. Each note keeps its text, and goes to the row that's described above.
- A note that was beside a hold is still beside it, if any frame of the hold is left.
- Each bracket encloses exactly one whole turn of a cycle in its layer, as retimed.

Proved, of refusals without `--keep-sync`:
- A passage that's on the sheet is refused only if no way of repeating or dropping its silent frames
  would give that length and keep each layer's order and every pause. So lengthening a passage that
  has a silent frame is never refused.
- The length that a refusal offers is the shortest that's possible.

Proved, with `--keep-sync`:
- The sheet has as many frames as before. Every sound is on the same frame numbers, with the same
  drawings, and no other frame has one.
- The passage has exactly the requested length, and each layer shows the same drawings in the same
  order. The new frames are the old ones, whole and in order, each some number of times.
- Outside the passage, only the frames of a rest are repeated or dropped, and never its first two.
- The layers keep their names, and the notes move by the same rules as without the option.
- Each bracket encloses exactly one whole turn of a cycle in its layer, as retimed.
- A passage that's on the sheet has one range of lengths, which includes its own. Every refusal
  gives that range. Each length in it is accepted, and no other is.

Proved, of `--holds-first`:
- It never changes whether a request is met, the reason for a refusal, or the lengths that one
  offers.
- Without `--keep-sync`, if the passage has a long hold, lengthening changes only long holds. If its
  long holds can give the whole cut and still have two frames each, only they are cut. Either way,
  action on ones and twos and each pause of one or two frames keep their lengths.
- With `--keep-sync`, a silent passage, a lead-in or a tail changes only its own long holds, if they
  can make the whole of its change. A hold in the tail doesn't spare the action in the lead-in, or
  the other way round.

Proved, of the `retime` command, once its options have been parsed:
- It retimes the sheet that it read, with the passage, the length and the options that were asked
  for, and never with a length above 1000000.
- It starts to write only if the request was met, and only with the revised sheet.
- It reports rests only after the write has succeeded.
- With a named sheet, it saves only after checking that `-o` isn't that sheet.
- With a sheet of `-`, it saves only after checking that `-o` isn't the file that comes in by `<`.
- With a sheet of `-`, or any other that it hasn't found to be an ordinary file, it also makes sure
  that `-o` isn't an ordinary file that already exists, unless `-o` names standard output or
  standard error. Which names count as those is only tested.

Those three checks leave the gaps that are listed under "What `-o` may replace".

These proofs start from the frames that were read, and stop before the new ones are laid out as
text. They don't rule out a panic.

Checked on every run: each cycle that's written with colons matches the frames that it stands for.

Only tested:
- Reading a sheet's text into frames, and writing frames back as text. On generated sheets, both are
  compared with a separate, plain reading of this page, in `src/model.tests`. So is the line of a
  misplaced stroke, bracket or colon. Invisible characters, and those that look like a stroke, are
  tried in every form of cell, tabs and spaces in every gap of a short row, and a `#` at every place
  in one. Other mistakes are tested by examples.
- That each note is read, and is written once on its row, in its old order, and that the sheet's
  last hold is never wholly dropped, which would leave its notes with no frame.
- That without `--holds-first`, holds grow and shrink in proportion, to within a frame, on generated
  sheets.
- That when pictures have to be lost, as few are lost as can be, on generated sheets.
- With `--keep-sync`: which rests give or take, which of the passage's frames are repeated or
  dropped, that no picture is lost needlessly, how the lead-in and the tail share a change, that the
  pauses between them don't change, that the range is all that the rules allow, and the lines that
  report the rests. On generated sheets, all of these are compared with a slow, plain version in
  `src/sync_model.tests`.
- With `--holds-first`: which hold gives or takes, and which of its frames, that none is cut below
  two frames before the action is touched, how the rest of the change is made, and all of that with
  `--keep-sync`. On generated sheets, these are compared with a slow, plain version in
  `src/holds_model.tests`.
- Which turns are bracketed, which are colons and which are written out. On generated sheets, that's
  compared with a slow, plain version in `src/turns_model.tests`.
- Parsing the command line, the messages and the exit codes.
- The writing itself: that the text reaches `-o` or standard output, that a refusal leaves both
  alone, and that a crash leaves the output file either old or wholly new. Also that `/dev/stdout`,
  `/dev/stderr`, `/dev/fd/1` and `/dev/fd/2` replace nothing, and that if two sheets of `-` are
  saved to one new name at once, one is refused.

The sheet is held in memory. A million frames of four layers take about a second and 600 MB. A
sheet that needs more memory than there is ends the program before anything is written, with
code 102 unless the system kills it first.

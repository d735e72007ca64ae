# xsheet

An *exposure sheet* is an animator's plan for a shot. Each row is one frame of film, each column is
a layer of drawings, and the last column marks the sounds that are spoken. xsheet makes part of a
sheet slower or faster, without losing a drawing or stretching a sound. It can also list what shows
on every frame.

## A first retiming

In this sheet, Ada walks up to a market, speaks and waves. A stroke holds what's above it, a dot is
an empty cell, and the colons repeat the walk that's in brackets.

    $ cat examples/greeting.xsheet
    # Shot 12: Ada walks up and says "Báwo"
    frame  BG      Ada    Mouth  speech
        1  market  [W1    .      .
        2  |       |      .      .
        3  |       W2     .      .
        4  |       |]     .      .
        5  |       :      .      .
        6  |       :      .      .
        7  |       stand  B      bá      # she stops
        8  |       |      A      |
        9  |       |      O      wo
       10  |       wave   .      .
       11  |       |      .      .
       12  |       |      .      .

Build the program with `stet release -o out/xsheet`. This command then slows the walk, so that
frames 1 to 6 last for nine frames, and prints the revised sheet:

    $ out/xsheet retime examples/greeting.xsheet --from 1 --to 6 --length 9
    # Shot 12: Ada walks up and says "Báwo"
    frame  BG      Ada    Mouth  speech
        1  market  [W1    .      .
        2  |       |      .      .
        3  |       |      .      .
        4  |       W2     .      .
        5  |       |      .      .
        6  |       |]     .      .
        7  |       :      .      .
        8  |       :      .      .
        9  |       :      .      .
       10  |       stand  B      bá      # she stops
       11  |       |      A      |
       12  |       |      O      wo
       13  |       wave   .      .
       14  |       |      .      .
       15  |       |      .      .

If a request can't be met, the program says why, and writes no sheet:

    $ out/xsheet retime examples/greeting.xsheet --length 6
    xsheet: can't shorten frames 1 to 12 to 6: their drawings and speech need at least 7 frames

## The commands

`retime` makes a *passage* last for `--length` frames, which can be at most 1000000. There's no
limit on a sheet that's read. It has these options:

| Option | What it does |
|-|-|
| `--from`, `--to` | The passage's first and last frames. Without them, it's the whole sheet. |
| `-o FILE` | The revised sheet is saved there, in place of being printed. |
| `--holds-first` | The passage's long holds take the change before its action does. |
| `--keep-sync` | Nearby holds make up the difference, so no sound moves. |

`expand` prints a table that names every drawing and sound on every frame:

    $ out/xsheet expand examples/greeting.xsheet
    frame  BG      Ada    Mouth  speech
        1  market  W1     .      .
        2  market  W1     .      .
        3  market  W2     .      .
        4  market  W2     .      .
        5  market  W1     .      .
        6  market  W1     .      .
        7  market  stand  B      bá
        8  market  stand  A      bá
        9  market  stand  O      wo
       10  market  wave   .      .
       11  market  wave   .      .
       12  market  wave   .      .

**Don't retime `expand`'s table.** It looks like a sheet, but a held sound looks repeated there:
`bá` and a stroke are printed as `bá` twice, which a sheet reads as two sounds. Retime the original.

For either command, a sheet of `-` is standard input. The exit code is 1 if a request is refused, 2
for a mistake in the sheet or the command line, and 3 if the output can't be written.

## Writing a sheet

A sheet is UTF-8 text. Its heading is `frame`, the layers from back to front, and `speech`. Each row
has its number, counted from 1, and a cell for every column, with spaces or tabs between them.

If every gap between the heading's words has a tab, as when a spreadsheet saves it, a row in which
some gaps have a tab and others don't is a mistake. Only the gaps between the frame number and the
last cell count. Several tabs are one gap, so an empty cell still needs its `.`.

| Cell | Meaning |
|-|-|
| `W1`, `bá` | A drawing or a sound. A name has no spaces, `#`, `\|`, `[` or `]`. |
| `\|` | Holds the drawing or the sound above it. |
| `.` | An empty layer, or silence. |
| `[W1` … `W2]` | The first and last frames of a cycle, in a layer. |
| `:` | The next frame of the cycle above it, which goes round for as long as the colons last. |
| `# …` | A note, to the end of the line. After a sound's name, it needs a space before it. |

A `#` that touches a sound's name, as in `C#4`, is a mistake. After `.` or `|` it begins a note.

A cell that has a character that only looks like a stroke is a mistake. Those are `│` (U+2502), `┃`
(U+2503), `｜` (U+FF5C), `¦` (U+00A6) and `∣` (U+2223). Notes and the heading may have them, and
letters such as `l` and `I` are names.

## How it retimes

A *hold* is a run of frames on which no layer changes. Action is *on ones* or *on twos* if its
drawings last for one frame each, or two.

Only silent frames are repeated or dropped, and always across all layers. Without `--keep-sync`,
they're all inside the passage. Without `--holds-first`, the whole change is made like this:

- **Longer:** the extra frames are spread evenly over the silent ones, so holds keep their
  proportions, to within a frame. The part of a hold that's under speech doesn't grow.
- **Shorter:** frames come out of the holds. Each gives in proportion to its frames after the first,
  so the longest give most, to within a frame: odd frames are spread along the passage, and one may
  come from a shorter hold. Next to go is the last frame of a hold that also shows outside the
  passage or under speech. Only if that isn't enough are pictures lost, a picture being what all the
  layers show together. Then frames go whose drawings all still show on a neighboring frame. If the
  passage can't be made that short, the refusal says how short it can be.

Without `--keep-sync`, later frames move, along with their speech, so the recording has to be cut at
its pauses to match.

A cycle's *whole turns* are its bracketed frames, and each later run of that many. Frames left over
are an *unfinished turn*. After retiming, a turn is whatever became of its frames, and one with none
left is ignored. Turns are equal if they match frame for frame in that layer.

- If all the whole turns are equal, or there's only one, the first has the bracket and the others
  are colons.
- Otherwise that's done for the run of equal whole turns at the start, and for the one at the end,
  each only if it has two or more. The other whole turns are written out.
- An unfinished turn is colons if the turn before it is bracketed or colons, and it matches that
  turn's beginning. Otherwise it's written out.

A note beside a frame stays with that frame's first copy. If the frame is dropped, the note goes to
the next kept frame of its hold, or else to the last one, even if that's spoken or outside the
passage. Speech doesn't end a hold here. Only if the whole hold is gone does the note go to the next
kept frame. Notes that end up beside one frame are in their old order. A blank line, or a note on a
line of its own, stays above the next kept row, or at the foot of the sheet if there's none.

## Leaving the action alone

With `--holds-first`, the change comes out of the long holds, or goes into one. Here a run on twos
ends in a hold:

    $ cat examples/stop.xsheet
    # Shot 15: Ada runs in and stops
    frame  Ada    speech
        1  R1     .
        2  |      .
        3  R2     .
        4  |      .
        5  R3     .
        6  |      .
        7  stand  .
        8  |      .
        9  |      .
       10  |      .
       11  |      .
       12  |      .

A plain cut to nine frames leaves `R2` with one, which stutters:

    $ out/xsheet retime examples/stop.xsheet --length 9
    # Shot 15: Ada runs in and stops
    frame  Ada    speech
        1  R1     .
        2  |      .
        3  R2     .
        4  R3     .
        5  |      .
        6  stand  .
        7  |      .
        8  |      .
        9  |      .

With the option, `stand` gives all three frames:

    $ out/xsheet retime examples/stop.xsheet --length 9 --holds-first
    # Shot 15: Ada runs in and stops
    frame  Ada    speech
        1  R1     .
        2  |      .
        3  R2     .
        4  |      .
        5  R3     .
        6  |      .
        7  stand  .
        8  |      .
        9  |      .

A *long hold* is a whole run of three or more silent frames of the passage on which no layer
changes, counting only frames in the passage. Spoken frames end a run, and don't count toward it. So
a pause of one or two frames keeps its length whenever the long holds can make the whole change.

- **Longer:** all the extra frames go to the longest long hold, as repeats of its last frame.
- **Shorter:** frames are dropped one at a time, each the last of whichever long hold is then
  longest. None is cut below two frames in this way.
- A tie goes to the later hold.
- Whatever the long holds can't do is then done as above, to the passage as it then stands.

The option never changes whether a request is met, or what a refusal says. Notes and brackets follow
the same rules as without it.

## Retiming against a recorded voice

With `--keep-sync`, the shot keeps its length and every sound keeps its frame numbers. Here the
reach is slowed from four frames to six, and `stand` gives up the two:

    $ cat examples/reach.xsheet
    # Shot 14: Ada reaches, turns, settles and says "Báwo"
    frame  Ada    speech
        1  R1     .
        2  |      .
        3  R2     .
        4  |      .
        5  T1     .
        6  |      .
        7  stand  .       # settle
        8  |      .
        9  |      .
       10  |      .
       11  talk   bá
       12  |      wo

    $ out/xsheet retime examples/reach.xsheet --from 1 --to 4 --length 6 --keep-sync
    # Shot 14: Ada reaches, turns, settles and says "Báwo"
    frame  Ada    speech
        1  R1     .
        2  |      .
        3  |      .
        4  R2     .
        5  |      .
        6  |      .
        7  T1     .
        8  |      .
        9  stand  .       # settle
       10  |      .
       11  talk   bá
       12  |      wo
    frames 7 to 10 now last 2

That last line is on standard error. Once the sheet is written, there's one for each rest that
changed, with its old frame numbers.

The passage's two *sides* are the silent frames directly before and after it, as far as a spoken
frame or the sheet's edge. A *rest* is a whole run of three or more frames of one side on which no
layer changes. Outside the passage only rests change, so action on ones and twos keeps its timing.

- **A side gives** frames one at a time, each from whichever rest is then longest, down to two
  frames. **It takes** them all into its longest rest. A tie goes to the rest nearest the passage,
  and a rest is cut or extended at its end. A side with no rest neither gives nor takes.
- **A passage without speech** is retimed as above. The side after it gives or takes all that it
  can, and the side before makes up what's left.
- **A passage with speech** doesn't change from its first spoken frame to its last. The silent
  *lead-in* before those trades with the side before, and the silent *tail* with the side after.
  Each is retimed as a passage of its own, and neither moves against the request. The change is
  split to lose the fewest pictures, then to be nearest to the proportion of their old lengths, and
  then to change the tail more.

If that can't give the length, the refusal says what can, as in `between 2 and 6 frames` or `must
stay at 12 frames`. Notes and brackets follow the same rules in a rest as in the passage.

With `--holds-first` as well, a silent passage, a lead-in or a tail uses its own long holds first.
The split, the rests that make it up and the lines that report them are the same as without it.

## What `-o` may replace

If the sheet's name leads to an ordinary file, once links are followed, `-o` may replace any file
but that sheet. With any other sheet, such as `-`, `<(cat shot)` or a pipe that's named as
`/dev/stdin`, it replaces no ordinary file that already exists, directly or through a link, since a
pipe hides where the sheet came from. Either slip exits with 2 and leaves the file as it was. A new
file or a device is still written.

These are still unprotected:
- An earlier version of a named sheet. `xsheet retime draft … -o shot` replaces `shot`, even if
  `draft` was made from it.
- A file that the shell's `>`, `>>` or `1<>` writes to, with no `-o` or with `-o /dev/stdout`. The
  shell empties `shot` for `> shot` before xsheet starts.
- If `-o` is a link that leads nowhere yet, a file that another program puts there during the run.

## Limits that you may meet

- `--holds-first` knows a long hold only by its length. A cycle on threes is a row of them, so it
  freezes on its last drawing, and a pause of three frames inside a line of speech can take every
  extra frame.
- With both options, action in the lead-in can stutter though the tail has a hold to spare, or the
  other way round.
- If a passage and its rest are parts of one hold, `--keep-sync` can report a change to the rest and
  leave the sheet as it was.
- Other marks that look like a stroke or a dot are read as names, with no warning. So `ǀ` (U+01C0)
  and `‖` (U+2016) are new drawings, and in the speech column `．` (U+FF0E) and `-` are sounds, whose
  frames are never retimed.
- Unless a row is refused for mixing tabs and spaces, a name with a space can hide an empty cell.
  The sound `ba wo` after one is read as the drawing `ba` and the sound `wo`.
- The sheet is held in memory. A million frames of four layers take about a second and 600 MB. With
  20 layers they take 2 GB, so a mistyped `--length` can be costly. A sheet that needs more memory
  than there is ends the program before anything is written, with code 102 unless the system kills
  it first.

## What's proved, and what's tested

What's proved holds for every sheet and request. The proofs start from the frames that were read,
and stop before the new ones are laid out as text. They don't rule out a panic. The limit on
`--length` comes first: a length above 1000000 is never accepted, even if a refusal offers it.

These are proved of every retiming, with any options:
- The passage has exactly the requested length.
- Each layer shows the same drawings in the same order. So every drawing keeps at least one frame,
  which may be outside the passage if it's held across the edge.
- The spoken frames are the same ones, with the same drawings. None is repeated or dropped, no pause
  is lost, and none is put inside a sound.
- The new frames are the old ones, whole and in order, each some number of times. So no frame mixes
  drawings that weren't shown together.
- The layers keep their names. Each note keeps its text and goes to the row that's described above,
  so it's still beside its hold if any of that is left.
- Each bracket encloses exactly one whole turn of a cycle in its layer, as retimed.

These are proved of the options:
- **Without `--keep-sync`,** the frames outside the passage are unchanged, and no picture is lost if
  the request can be met without losing one. A passage that's on the sheet is refused only if no way
  of repeating or dropping its silent frames would give that length and keep each layer's order and
  every pause. The length that a refusal offers is the shortest that's possible.
- **With `--keep-sync`,** the sheet keeps its length, and the sounds keep their frame numbers.
  Outside the passage only a rest's frames are repeated or dropped, and never its first two. A
  passage that's on the sheet has one range of lengths, which includes its own. Every refusal gives
  that range, and just the lengths in it are accepted.
- **`--holds-first`** never changes whether a request is met, the reason for a refusal, or the
  lengths that one offers. If the passage's long holds can make its whole change, and still have two
  frames each, nothing else in it changes. With `--keep-sync`, that's proved of a silent passage,
  and of a lead-in or a tail by itself.

These are proved of the `retime` command, once its options have been parsed:
- It retimes the sheet that it read, as it was asked to. It writes only if the request was met, and
  only the revised sheet. It reports rests only after the write has succeeded.
- It saves only after checking that `-o` isn't the named sheet, or for `-`, the file that comes in
  by `<`. Unless it has found the sheet to be an ordinary file, it also makes sure that `-o` isn't
  an ordinary file that already exists, or else names standard output or standard error. That leaves
  the gaps under "What `-o` may replace".

Every run also checks that each cycle that's written with colons matches the frames that it stands
for.

The rest is only tested. Where a file is named, the program is compared on generated sheets with the
slow, plain version in that file.
- Reading and writing a sheet's text are tested, as is the line that's given for a misplaced stroke,
  bracket or colon (`src/model.tests`). Invisible characters and false strokes are tried in every
  form of cell, and tabs, spaces and `#` at every place in a short row. Other mistakes are tested
  by examples.
- Generated sheets test that each note is read, and is written once on its row, in its old order,
  and that the last hold is never wholly dropped, which would leave its notes with no frame.
- They also test that holds grow and shrink in proportion without `--holds-first`, and that as few
  pictures are lost as can be.
- With `--keep-sync`, tests cover which frames and rests change, how the lead-in and the tail share
  a change, that the pauses between them don't change, that no picture is lost needlessly, that the
  range is all that the rules allow, and the lines that report the rests (`src/sync_model.tests`).
- With `--holds-first`, they cover which hold and which of its frames change, that none is cut below
  two frames before the action is touched, and how the rest of the change is made, with and without
  `--keep-sync` (`src/holds_model.tests`).
- Which turns are bracketed, colons or written out is tested (`src/turns_model.tests`).
- So are the command line, the messages, the exit codes and the examples on this page.
- So is the writing itself: the text reaches `-o` or standard output, a refusal leaves both alone,
  and a crash leaves the output file either old or wholly new. `/dev/stdout`, `/dev/stderr`,
  `/dev/fd/1` and `/dev/fd/2` count as streams and replace nothing, and if two sheets of `-` are
  saved to one new name at once, one is refused.

# Reviews

## 2027-01-07, after `--holds-first`

**No bug found.**

### What I tried
- 90,000 random requests through the built program, each with and without `--keep-sync` and
  `--holds-first`. I checked length, order, speech, sync, the notes' order and the refusals, and
  compared `--holds-first` with a literal reading of its ticket. Small cuts were also compared with
  a search of every cut, for lost pictures and for sparing the action. Only item 3 below differed.
- 60,000 more against a separate reading of `--keep-sync` (ranges, splits and reported rests), and
  60,000 for the proportions of holds without either option. All agreed.
- Nine shapes of million-frame sheet, and one of 2,000 layers, with each mix of options. The slowest
  took 1.1 s.
- A byte order mark, CRLF, accents, emoji, direction marks, marks as layer names, odd brackets, a
  sheet given twice, one cut short, and the edges of each option.
- `-o` to links, a folder and a device, a kill during a run, and the program piped into itself.

### For the owner to decide
These do what README.md, NOTES.md or a ticket says, but could hurt an animator. Each column of a
sheet is written here on one line.

1. **An original can still be lost,** in the ways that README.md lists.
   `cat shot | xsheet retime /dev/stdin --length 2 -o shot` replaces `shot` and exits with 0, as do
   `<(cat shot)` and `1<> shot`. `> shot` empties it, and `>> shot` adds a second sheet to it. With
   a sheet of `-` and an `-o` that's a link to nowhere yet, a file that I put there during the run
   was replaced. Should a pipe that's given by name get the same protection as `-`?
2. **`--holds-first` can put all its extra frames in the middle of a line of speech.** Take
   `talk | | | | rest | | |` with speech `ba | . wo | . . . .`, and `--length 15 --holds-first`. The
   pause between `ba` and `wo` grows from one frame to seven, and the silent `rest` gets none.
   Without the option, the pause grows to two. This is the open question in NOTES.md.
3. **The shorter hold can give a frame, when two long holds share a pause.** Take `a | | b | | | |`
   with speech `ba | . . wo | | |`, and `--length 7 --holds-first`. By the ticket, `b` gives the
   frame, since it's longest and the pause would keep frame 3. The program takes it from `a`.
   NOTES.md has this rule, but README.md's list of rules doesn't.
4. **With both options, action can stutter though the passage has a hold to spare.** Take
   `x | | R1 | R2 | talk stand | | | | | | | y | |` with one sound, on frame 8, and
   `--from 4 --to 16 --length 10 --keep-sync --holds-first`. `R1` is cut to one frame, and `stand`
   keeps six. The ticket asks for this, since it leaves the split between lead-in and tail as it
   was. Should that split prefer the part that has long holds?
5. **A cycle on threes is a row of long holds.** `[a | | b | |] : : : : : :`, with
   `--length 18 --holds-first`, freezes on its last drawing for nine frames. That's the ticket's
   rule too.
6. **Other marks that look like a stroke or a dot are names, with no warning.** `ǀ` (U+01C0) and `‖`
   (U+2016) under a drawing are new drawings. In the speech column, `．` (U+FF0E) and `-` are sounds,
   so their frames are never retimed.

## 2027-01-07, a second look

**One small bug, in the brackets that are written.** I found no wrong frame, lost data or panic.

### The bug: equal turns at a cycle's end lose their brackets
Take three turns of a walk on twos, with no speech, and cut one frame from the first turn with
`--from 3 --to 4 --length 1`. The layer is written here on one line.

    the sheet      [W1 | W2 |] : : : : : : : :
    right          W1 | W2 [W1 | W2 |] : : : :
    the program    [W1 | W2] : : : | W1 | W2 |

README.md says that a cycle "keeps its brackets for the turns at its start and its end that are
still equal, and is written out in between". The last two turns are equal, and outside the passage,
so they should keep their brackets. The program writes the last turn out, and brackets the one turn
that was cut, as if the walk were a three-frame cycle. The frames are right, but the sheet misleads
whoever reads it or adds colons to it.

`[a b |] : : : : : :` with `--from 2 --to 3 --length 1` does the same. It gives
`[a b] : : | a b |`, and should give `a b [a b |] : : :`. In 70 of 19,317 random retimings of one
cycle, two or more untouched turns at one end weren't all left in brackets or colons.

### What I tried
- 60,000 random requests on sheets of up to five layers with cycles, gaps and notes, in chains of
  three, each on the last one's output. I read the results with a separate reader, and checked the
  frames, the notes, the brackets outside the passage, the lengths that refusals offer, and that a
  revised sheet is written back unchanged. 7,500 cuts were compared with a search for lost pictures.
- Every Unicode character, in a name, beside a bracket, as a sound and in a note. Each was either
  refused or written back as it was. Also UTF-16, lone CRs and tabs.
- A terminal, named pipes, a full disk, a limit on file size, closed streams, hard links, a linked
  folder, a loop of links, very long names and ones that aren't UTF-8, and eight saves at once.
- Million-frame sheets with a note on every row, a cycle on every row, one huge cycle and long
  Yoruba names, and cells of a million combining marks. The slowest took 2.9 s.

### For the owner to decide
These do what README.md or NOTES.md says, but could hurt an animator.

1. **An empty cell and a name with a space hide each other.** In a sheet with tabs, as a spreadsheet
   saves it, take the heading `frame⇥Ada⇥Mouth⇥speech` and the row `2⇥b⇥⇥ba wo`. Either slip alone is
   reported, but together they're read as the drawing `ba` in `Mouth`, and the sound `wo`.
2. **`expand` prints a sheet that reads back differently.** The held sound `ba |` is printed as
   `ba ba`, which means that it's said twice. So `xsheet expand shot | xsheet retime - …` splits
   every long sound, with no warning.
3. **A `#` inside a sound begins a note.** A sung `C#4` is read as the sound `C`, with the note `#4`.
   Should a `#` that touches a name be a mistake?
4. **`--keep-sync` can report a change and make none.** Take `a | | | | | b` with a sound on frame 7,
   and `--to 2 --length 4 --keep-sync`. The two frames come from the rest of the same hold. It says
   `frames 3 to 6 now last 2`, and the sheet is as it was.
5. **A mistyped length can still take gigabytes, on a wide sheet.** `--length 1000000` on a sheet of
   one frame took 2.1 GB with 20 layers, and 4.5 GB and 11 s with 40.

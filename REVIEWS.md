# Reviews

## 2027-01-07, after `--holds-first`

**No bug found.**

### What I tried
- 90,000 random requests through the built program, each with and without `--keep-sync` and
  `--holds-first`. I checked length, order, speech, sync, the notes' order and the refusals, and
  compared `--holds-first` with a literal reading of its ticket. Small cuts were also compared with
  a search of every cut, for lost pictures and for sparing the action. Only item 3 below differed.
- 60,000 more against a separate reading of `--keep-sync` (ranges, splits and reported rests), and
  60,000 for the proportions of holds without either option. All agreed.
- Nine shapes of million-frame sheet, and one of 2,000 layers, with each mix of options. The slowest
  took 1.1 s.
- A byte order mark, CRLF, accents, emoji, direction marks, marks as layer names, odd brackets, a
  sheet given twice, one cut short, and the edges of each option.
- `-o` to links, a folder and a device, a kill during a run, and the program piped into itself.

### For the owner to decide
These do what README.md, NOTES.md or a ticket says, but could hurt an animator. Each column of a
sheet is written here on one line.

1. **An original can still be lost,** in the ways that README.md lists.
   `cat shot | xsheet retime /dev/stdin --length 2 -o shot` replaces `shot` and exits with 0, as do
   `<(cat shot)` and `1<> shot`. `> shot` empties it, and `>> shot` adds a second sheet to it. With
   a sheet of `-` and an `-o` that's a link to nowhere yet, a file that I put there during the run
   was replaced. Should a pipe that's given by name get the same protection as `-`?
2. **`--holds-first` can put all its extra frames in the middle of a line of speech.** Take
   `talk | | | | rest | | |` with speech `ba | . wo | . . . .`, and `--length 15 --holds-first`. The
   pause between `ba` and `wo` grows from one frame to seven, and the silent `rest` gets none.
   Without the option, the pause grows to two. This is the open question in NOTES.md.
3. **The shorter hold can give a frame, when two long holds share a pause.** Take `a | | b | | | |`
   with speech `ba | . . wo | | |`, and `--length 7 --holds-first`. By the ticket, `b` gives the
   frame, since it's longest and the pause would keep frame 3. The program takes it from `a`.
   NOTES.md has this rule, but README.md's list of rules doesn't.
4. **With both options, action can stutter though the passage has a hold to spare.** Take
   `x | | R1 | R2 | talk stand | | | | | | | y | |` with one sound, on frame 8, and
   `--from 4 --to 16 --length 10 --keep-sync --holds-first`. `R1` is cut to one frame, and `stand`
   keeps six. The ticket asks for this, since it leaves the split between lead-in and tail as it
   was. Should that split prefer the part that has long holds?
5. **A cycle on threes is a row of long holds.** `[a | | b | |] : : : : : :`, with
   `--length 18 --holds-first`, freezes on its last drawing for nine frames. That's the ticket's
   rule too.
6. **Other marks that look like a stroke or a dot are names, with no warning.** `ǀ` (U+01C0) and `‖`
   (U+2016) under a drawing are new drawings. In the speech column, `．` (U+FF0E) and `-` are sounds,
   so their frames are never retimed.

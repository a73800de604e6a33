# runsurvey

A laboratory instrument saves one measurement, or *run*, as a folder or as several files that share
a name. Over the years people drag those files around, so that runs are split up, dropped inside
each other or left without a file that they need.

runsurvey puts that in order. You describe what each of your instruments writes, and it sorts the
files on a drive into runs. It says which runs are incomplete and where their missing files may have
gone, and it can plan the moves that would put them back together. It reads only names, sizes and
times, and never changes the drive.

## Running a survey

Run these commands in this folder. They build the program as tmp/main, make a small drive, and
survey it with the descriptions in example/instruments.txt.

```sh
stet build
mkdir -p tmp/drive/nmr/10/pdata tmp/drive/lc tmp/drive/Desktop
for file in nmr/10/acqus nmr/10/fid nmr/10/notes.txt nmr/10/pdata/std.raw \
    lc/blank.wiff lc/qc.wiff Desktop/blank.wiff.scan Desktop/thesis.doc; do
  printf x > tmp/drive/$file
  touch -t 202701070900 tmp/drive/$file
done
tmp/main example/instruments.txt tmp/drive
```

The survey prints this *inventory*:

```text
Run 1: Desktop/blank
  Sciex; incomplete, perhaps split; 1 file, 1 B
  missing blank.wiff
    perhaps lc/blank.wiff (run 2 may be another part of this one, same name, written 0 s apart)

Run 2: lc/blank
  Sciex; incomplete, perhaps split; 1 file, 1 B
  missing blank.wiff.scan
    perhaps Desktop/blank.wiff.scan (run 1 may be another part of this one, same name, written 0 s apart)

Run 3: lc/qc
  Sciex; incomplete, stripped; 1 file, 1 B
  missing qc.wiff.scan

Run 4: nmr/10/
  Bruker NMR; complete; 3 files (1 extra), 3 B

Run 5: nmr/10/pdata/std
  Thermo; complete; 1 file, 1 B
  inside run 4

Loose files
  Desktop/thesis.doc

5 runs (2 complete, 3 incomplete), 1 loose file
```

A Sciex run needs both a `.wiff` and a `.wiff.scan`. Runs 1 and 2 are the halves of one that was
split, so they're listed as two incomplete runs that point at each other. Run 3 has lost a file that
is nowhere on the drive. Run 5 was dropped inside run 4, and is counted separately.

## Making a plan

A plan says which file should go where. It moves nothing, so read it and then make the moves
yourself.

```sh
tmp/main --plan example/instruments.txt tmp/drive
```

```text
Run 1: Desktop/blank
  gives to run 2

Run 2: lc/blank
  move Desktop/blank.wiff.scan (0 min apart)
    to lc/blank.wiff.scan

Run 3: lc/qc
  no spare piece for qc.wiff.scan

1 move would complete 1 of 3 incomplete runs
```

## Options and exit codes

    tmp/main [--files] [--json] [--plan] [--suggestions N] [--one-file-system] INSTRUMENTS DRIVE

- `--files` lists each run's files too.
- `--json` writes the inventory or the plan for another program, as described under "The JSON".
- `--plan` prints a plan in place of the inventory. `--files` and `--suggestions` make no difference
  to it.
- `--suggestions N` suggests up to N places for each missing member, in place of 3.
- `--one-file-system` keeps out of other file systems that are mounted in the drive. They're listed
  as not read, which isn't a failure.

The exit code is 0 after a survey or a plan, whatever it found. It's 1 if part of the drive couldn't
be read, 2 if the program couldn't start, and 3 if its output was lost.

## The words that it uses

- A *member* is one line of an instrument's description, such as `required acqus`. A file that fits
  the line *fills* that member.
- An *extra* is a file that belongs to a run but fills no member, such as `notes.txt` above.
- A *loose* file is in no run. Links, pipes, sockets and devices are always loose.
- A *piece* is a file or a folder that could be a run's missing member, but is somewhere else.
- A *stray* is a piece that was dragged to where it doesn't belong. A suggested piece counts as one
  if it's loose, or if a run has it only as an extra or by a vague pattern such as `pdata/`.
- A run's *rivals* are the other instruments whose descriptions fit its folder or its files too, but
  lost. The inventory names each one on a line that begins `also claimed by`.

## Describing the instruments

The INSTRUMENTS file has a section for each instrument, and each section needs a `required` line.

```text
# This run is a folder, and its members are paths in that folder.
[Bruker NMR]
folder    *
required  acqus
required  fid | ser
optional  pdata/

# With no folder line, a run is the files in one folder that share a name.
[Bruker EPR]
required  {name}.spc
companion {name}.par
```

- A `required` member has to be there, and is a sign of a run wherever it turns up.
- A `companion` has to be there too, but is no sign of a run by itself. Use it for common kinds,
  such as .xml.
- An `optional` member belongs to the run if it's there. It's the only kind that an empty file can
  fill, so a file that an instrument always leaves empty has to be described as optional.
- `*` is any text in one name, `?` is one character, `|` separates alternatives, and a path that
  ends in `/` is every file below that folder. Patterns ignore ASCII case.
- A comment needs a line of its own. A folder, required, companion or optional line is refused if a
  `#` follows a space or a tab, and is followed by one of those, an ASCII letter, another `#` or the
  end of the line. Any other `#` is part of the name, as in `{name} #*.csv` and `[Lab #2]`.
- A pattern is refused if it begins or ends with white space outside ASCII, such as a no-break
  space, or with U+200B or U+FEFF. The message gives the line and the character.

## How a survey decides

**Runs.** A folder, or a set of files that share a name, is a *candidate* for a run if it has a
required member. So is a folder with a *telling name*, which is one that fits a pattern such as
`*.d` and not just `*`. That holds even if it has no member, so `*.d` takes in a `conf.d`. A
folder's run also takes the files that its description doesn't list, as extras, if its name is
telling, it's complete or it has two of its members, or as below if it was dropped inside another
run. So one stray `fid` doesn't make all of `Desktop/` a run.

**Competing claims.** The most specific candidate takes its files, and the others are weighed again
by what's left. Only the part of a description that the drive bears out makes it specific. The
winner is the one with the most required members and companions found, then the most characters
spelled out by their patterns and its folder line, then the most optional members found, and then
the fewest missing. A tie goes to the inner place and then to the instrument that's described first.
The inventory names the rivals that lost, and says if it was a tie. A description that gave way to a
dropped run isn't among them.

**Nested runs.** A run inside another keeps its files, even where a pattern of the outer one covers
them. The exception is when nothing tells them from the outer run's own, as with a lone `x.csv` in a
run that lists `*.csv`, or a run that requires only `*`. Then those two compete as above. If what
looked like an inner run turns out to be none, the outer one takes back the files that it lists,
and competes again with them.

A dropped folder that has only one member left keeps the rest of its files too, as extras. But if
the outer run has a member there whose pattern spells out some of that folder's name, or of a name
below it, the folder is the outer run's own, and the one member is a stray piece.

**One name that begins another.** `{name}_*.tif` fits `gel_2_001.tif` under both `gel` and `gel_2`.
If one required pattern fits a file under two names, and the longer has a companion that the
shorter's patterns don't fit, such as `gel_2.xml`, the longer is a run too. It keeps its files, just
as if that companion were required.

**Two runs in one folder.** Of the descriptions that fit a folder by a telling name, take the most
specific. If it has a required member there, and the files that it doesn't list fill every required
member and companion of a description with no telling name, a whole run was emptied into that
folder. The telling run comes first, and has the extras and the runs further in. The second has the
same path, is inside the first, and has only its members among the files that the first doesn't
list. If several descriptions qualify, the most specific is the second, but never one that requires
only bare wildcards. As rivals for the folder, the first names only descriptions with a telling
name, and the second only those without one.

**Empty files.** A copy that's cut off leaves a file of 0 bytes. That's still a sign of a run, and
counts like any other file in all of the above. But where it would fill a required member or
companion, it's an extra instead, even among files that share a name, and gets a line `empty PATH`.
Its time isn't used, and the member is missing unless another file fills it. An empty file is never
suggested or spare, and doesn't make its folder a piece.

**Suggestions.** Pieces with the run's name come first, then those that were written closest to it,
and then the nearest on the drive. One that a complete run needs comes last. A run is *perhaps
split* if a piece turned up that no complete run needs, and *stripped* if none did and the whole
drive was read. Of files that share a name, one that was renamed isn't recognized as a piece.

If a folder's run holds no required member or companion, its instrument is a guess. So those of its
rivals are looked for too, as if the folder were theirs, and any pieces count like the others. A
member for which some turned up is printed as `if INSTRUMENT, missing MEMBER`, and in the JSON it's
in that rival's `missing` list.

## How a plan decides

**Spare pieces.** A file is spare for a missing member if it would be suggested with no limit, and
its *gap*, the least time between it and any of the run's required members and companions, is an
hour at most. It also has to be loose, a stray or misplaced in this run, or else a member of a
smaller incomplete run that is just that file or may be another part of this one. Smaller means
fewer files. Of two parts with as many, it's the one whose first required member or companion is
described later.

**Matching.** A spare piece fits better if it has the run's name, and then if its gap is fewer whole
minutes. A member is *settled* if one piece fits it better than any other does, and fits it better
than it fits any other missing member. There's no second round. A member that has a wildcard or is a
folder is never settled, and a run gets moves only if all of its missing members are.

**Where a piece goes.** The first of the member's patterns that it fits gives the place. It keeps
its own name, but `{name}` is spelled as the run's. A folder that's already there is used, even if
its case differs from the pattern's, and any other has to be made.

A run that gets no moves has the first of these that applies:
1. `too little to go on`: it has no required member or companion.
2. `gives to run N`, for each run that gets one of its members.
3. For each unsettled member, `undecided for MEMBER` if it has a spare piece, has a wildcard or is a
   folder, and otherwise `no spare piece for MEMBER`.
4. `blocked`: part of its folder wasn't read, or its moves would overwrite something, leave it
   incomplete, break a complete run, or change the instrument of either. It's also blocked if it
   would get a required member or companion of an incomplete run that wasn't all read, since that
   run may be whole.

## The JSON

`--json` writes one object. Runs are numbered from 1, paths start at DRIVE, and a folder's path ends
in `/`. A field that has no value is left out.

An inventory has three lists: `runs`, `loose`, which is a list of files, and `not_read`.

| In | Field | What it holds |
|-|-|-|
| a run | `run`, `path`, `instrument` | its number, its folder or shared name, and its instrument's name |
| | `is_complete` | whether it has all of its required members and companions |
| | `condition` | `complete`, `split` (perhaps split), `stripped`, or `unresolved` if it would be stripped but part of the drive wasn't read |
| | `is_partly_unread` | whether part of its folder wasn't read |
| | `inside` | the number of the innermost run that it's inside |
| | `rivals`, `missing`, `files` | its rivals, its missing members and its files |
| a rival | `instrument`, `is_tie` | its name, and whether it was just as specific |
| | `missing` | those of its members for which a piece turned up, if the run's instrument is a guess |
| a missing member | `member` | its patterns, with the run's name filled in |
| | `suggestions`, `has_more` | the likeliest pieces, in order, and whether the limit left some out |
| a suggestion | `path`, `run` | the piece, and the number of the run that has it now |
| | `standing` | `stray`, `optional` if it's optional in a complete run, `in_incomplete` if it's a member of an incomplete run, or `in_complete` if a complete run needs it |
| | `has_same_name` | whether it seems to come from a run of this name |
| | `is_other_part` | whether its run may be another part of this one |
| a file | `path`, `kind` | its path, and `file` or another kind such as `link` or `pipe` |
| | `size`, `modified` | its size in bytes, and its time in seconds since 1970 |
| | `member` | the member that it fills |
| `not_read` | `path`, `reason` | a place that wasn't read, and why |

The JSON has no field for the text's `empty` lines. Such a file has a `size` of 0 and no `member`.

A plan has three lists too: `moves`, `left`, for the incomplete runs that get no moves, and
`not_read`.

| In | Field | What it holds |
|-|-|-|
| `moves` | `run` | the number of the run that the move is for |
| | `from`, `to` | where the piece is, and where it should go |
| | `minutes` | its gap, in whole minutes |
| `left` | `run`, `path` | the run's number and its path |
| | `reasons` | why it gets no moves, in the words above |

## Limits

A survey has these limits:
- A survey is no snapshot. A folder that was listed, and is gone when its turn comes, is under "Not
  read". But a single file that goes is left out, and whatever is moved meanwhile may be listed
  twice, under its old name or not at all. So survey a drive that nobody is changing.
- Contents aren't read, so a file that was cut off partway still counts. So does clutter: a
  `Thumbs.db` fills a required `Frames/`, and a recycle bin's `$IAB12CD.raw` is a `{name}.raw` run.
- One good file is enough for a member, so a run can be complete though its other data is empty. The
  text has `empty` lines for those files, but the JSON has only their size. Look at them before you
  delete an original.
- Pieces that land together can pass for a complete run, since names can't show where a file came
  from. An `acqus` and a `fid` from two runs make `Desktop/` a complete run, with no warning, even
  if they were written months apart.
- A stripped run can pass for a complete run of a simpler instrument. An `x.raw` that lost its
  `x.idx` is whole to an instrument that writes only `{name}.raw`, so look at the run's rivals.
- Strays can hide a run. With an `acqus` and a `pdata/` in it, a whole `a.d` of one `.ch` file is
  listed as a stripped Bruker run. Its own instrument is only a rival, whose pieces aren't looked
  for.
- A folder whose required files are all empty may be "perhaps split" only because a rival's piece
  is somewhere on the drive.
- A run can still go to a neighbor with a shorter name, if that one's patterns fit its companions
  too, or if no one required pattern fits both, as with `{name}.tif | {name}_*.tif`.
- A `required {name}.xml` doesn't tell two names apart as surely as a companion does. Where a third
  description accounts for that file, as an outer run's `*.xml` does, `gel` can still take the
  images of `gel_2`.
- Quotes around a pattern, or a `; comment` after it, are read as part of it. It then fits nothing,
  with no warning.
- A survey or a plan can take minutes if tens of thousands of runs each lack different members of a
  long description.

A plan has these limits:
- Close times are only evidence, so read a plan before you carry it out. It can move
  `caffeine.fid/fid` into `aspirin.fid/`, or join two experiments that were both cut off.
- It can move a run to its stray piece, as when a lone `fid` goes to an `acqus` on the desktop. That
  leaves the run's other files behind, and makes all of `Desktop/` a run.
- It can take a file that a complete run is complete without, such as one in its `Results/`, and
  doesn't say which run loses it.
- It only protects the runs that it sees. If all of a run's required files are in a place that
  wasn't read, its companion may be loose, and can be moved.
- It doesn't overwrite even an empty file. If a piece needs its name, the run is blocked until you
  remove it. A piece with another name, such as a `ser` for an empty `fid`, can go beside it.
- A piece can have the run's name though it has a space at either end, or `ss` for `ß`. It's then
  renamed. Rarely, its new name is over 255 bytes, which `mv` refuses.
- It takes names that differ in case to be different, as Linux does. On a drive that ignores case,
  or that has changed since, a new name may be taken, so move with `mv -n`.

## What's proved and what's tested

The program first *walks* the drive, to list its files. These things are proved, for any
descriptions and whatever files the walk finds:
- The inventory has each of those files exactly once, in one run or as loose.
- A file that fills a member is in its run's place, and fits one of that member's patterns. An extra
  is somewhere in the folder of a folder's run, or else is empty and fits one of its run's required
  members or companions. No link, pipe or device is in a run.
- A run is called complete exactly when each of its required members and companions is filled by one
  of its own files, and such a file is never empty. So neither a suggestion, an empty file nor a
  piece from outside its place completes it. But one file is enough for a member, so a run with a
  good `_FUNC001.DAT` can be complete though its `_FUNC002.DAT` is empty or gone.
- The runs, with their instruments and files, are the same whatever is suggested, for a run or for
  its rivals.
- No run is called stripped if the walk recorded a place that it didn't read. That it records every
  such place is only tested.
- A piece is labeled as needed by a complete run only if it fills one of that run's required members
  or companions. Finding the pieces, and getting their labels into the report, is only tested.
- Competing descriptions can always be put in order, and the one with more required members and
  companions found comes first. Counting what each has found, and giving files out in that order, is
  only tested.
- A plan never picks one file for two missing members. Which file it picks, and turning its picks
  into moves, is only tested.
- No move takes a required member or companion from an incomplete run whose folder is marked as not
  all read. Marking the right folders is only tested.

The proofs say which files a run may hold, and not that it gets them. That every run is found, and
which run and member a file goes to when it fits several, is only tested. So is keeping a dropped
run's files from the run around it, telling apart two runs in one folder or two names of which one
begins the other, and that an empty file competes like any other and fills an optional member.

The proofs start from the patterns, names and sizes as they were read, and stop before anything is
printed. They trust Stet's library to match wildcards, and leave out the rule that only a dot
matches a leading dot.

The compiler checks that the program can only read files, and at run time it's confined to its two
operands.

Every plan is checked before it's printed, by making its moves on a copy of what the walk saw and
surveying that again. The check, which isn't proved, is that nothing is overwritten, that each run
with moves becomes complete, and that each complete run stays so. It can't tell whether a piece is
the run's own. And a complete run can still lose a file that it would be complete without, such as
one in its `Results/`.

Reading descriptions, the walk, suggestions, plans, the reports and the jobs named above are only
tested. Besides trying examples, and a failure at each file call, the tests draw labs and drives at
random:
- src/model.tests compares the inventory with a slow model's, for folders, shared names,
  alternatives, wildcards, ties and empty files. It also checks that no run is left among the loose
  files, and that a loose file with a missing piece's name is suggested.
- src/misleading.tests checks that no sure piece is overlooked, and no plainly false one suggested.
- src/guesses.tests checks that an emptied folder is offered its rivals' pieces.
- src/empty_files.tests checks that empty files change no run's instrument or files, and that
  nothing empty is suggested.
- src/dropping.tests checks that runs keep their files when another run is put around them.
- src/longer_names.tests checks that runs whose names begin each other keep their own files.
- src/changing.tests renames folders at each step of a walk, and checks that each file is listed or
  is in a place that wasn't read.
- src/sharing.tests checks that two whole runs in one folder are both found, with their own files.
- src/survey.tests nests, splits and strips runs, and expects to find them as they were made.
- src/reports.tests reads both inventories back. They have to agree, and to print each file exactly
  once, or else the unread folder that hid it.
- src/plan_model.tests compares plans with a slow model's, carries them out, and checks that each
  blocked run's moves would do harm. Some of its drives have files that can't be read.

Permissions, mounts and a drive that changes are tested only on a simulated disk. A survey of
300,000 files in 180,000 runs took 2.5 s and 200 MB, from a warm cache. Plans for 60,000 split runs
took 2 to 4 s, or about 10 s where thousands were blocked in large and small runs inside each other.

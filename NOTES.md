# Notes

README.md explains the words that are used here, and gives the main rules of a survey and a plan.

## Rules that must always hold
1. Every file is in exactly one run, or else is listed as loose.
2. A run is called complete only if it holds, for each required member and companion, a file that
   isn't empty. A piece that's found elsewhere, for the run or for a rival, is only a suggestion,
   and never changes a run's instrument or files. Nor does a file's being empty. An empty file is
   never suggested or spare, and doesn't make its folder a piece.
3. One run never swallows another. Each is counted separately and keeps its own files, whether one
   was dropped inside the other, was emptied whole into its folder, or has a longer name and a
   companion of its own, as README.md describes.
4. When descriptions compete for a file, the more specific one gets it. The two runs of one folder
   don't compete, since the second can't have a file that the first lists.
5. Neither the survey nor a plan changes anything on the drive, and planning leaves the inventory as
   it is.
6. Whatever couldn't be read is reported, and never passed off as absent. So a plan never takes a
   required member or companion from a run that may be incomplete only because it wasn't all read.
7. A whole plan can be carried out without overwriting anything or moving a file twice. Afterwards
   each run that got moves is complete, and each that was complete still is, all under the same
   instruments as before. The one exception is a move to a name of over 255 bytes. That's planned
   like any other, but `mv` refuses it, so the piece stays where it is and its run stays incomplete.

## Other rules

### The walk and the reports
- Links are never followed, apart from DRIVE itself. A file with two hard links is two files.
- A folder that has gone is like one that can't be listed, so it's a run if its name is telling. It
  has gone even if a file or a link has its name now, but a new folder of that name is read instead.
- Runs are numbered by folder, in the byte order of the walk, and then by name.
- In every report, a path's control characters, backslashes and bytes that aren't UTF-8 are written
  as `\xNN`.

### Runs
- The surveyed folder can be a run itself, under its real name.
- Only a dot matches a leading dot, so a Mac's `._x.raw` is no run. Hidden folders, such as a trash
  can, are still surveyed.
- `{name}` has to be spelled the same in all of a run's files. Suggestions ignore its case, spaces
  at either end, and how its accents are encoded.
- A file fills one member: the one whose pattern spells out the most of its name. So a required
  `Results/` is missing if all that it holds is an optional `Results/report.txt`. An empty file goes
  by that member too, even if a vaguer optional pattern fits it as well.
- A description that loses a shared file is still an incomplete run if it has another `required`
  file left.
- If all that a dropped run requires is `*`, `*/` or `{name}`, it competes with the outer run's
  `Results/`, and its files may complete that run.
- If a third description accounts for a dropped run's required file, the dropped run still keeps its
  files from any run that's further out.
- A longer name is a run by its companion alone. So beside a whole `gel_2_b`, a `gel_2.xml` with no
  image is an incomplete run, since `gel` is a shorter name for that image. A `gel.xml` with no
  image is loose.
- If a third description accounts for the companion that tells two names apart, it competes with the
  longer name as usual, but the shorter name still gives way.
- A file that the shorter name's pattern spells out more of isn't kept for the longer name. They
  compete for it.
- Apart from a second run, a folder is one run, even if two descriptions fit different files in it.
  So a lone `fid` wins a `.d` that has no members, and the rest of it is loose.
- `required * | fid` makes a second run only by `fid`, since bare wildcards make none. A companion's
  pattern counts too.
- If a more specific run from another place wants a file of one of a folder's two runs, it gets it,
  and the folder goes by what's left. So a second run is always complete, and the first always has a
  required member, unless some of their files are empty.
- A description that's more specific than a second run, but isn't whole, isn't named as its rival.

### Suggestions
- A piece of a folder's run is suggested under any folder name, unless it's a member of a complete
  run, or is that member in a run of that instrument which has some of the same required members. A
  folder name that's all digits never counts as the same name.
- So a run is called stripped if its piece made a complete run where it landed, as a `ser` does
  beside another run's `fid`, or a `_FUNC001.DAT` that passes for a whole `{name}.dat` run.
- A piece counts as a stray, and not as a member, if its run holds it only by a pattern such as
  `pdata/`, or by an optional one that spells out less of its name than the missing member's does.
- A piece has to match more than bare wildcards, so nothing is suggested for `*/`. A folder that's a
  run itself, or that holds only runs, is no piece.
- A folder's run whose required files are all empty is a guess, as if they were gone. Nothing is
  looked for on behalf of a rival with no folder line, or for a member that the rival has in such a
  folder. A run of files that share a name is never a guess.
- A rival's pieces are timed from the files that the rival lists in the folder, and those files are
  no pieces if it names them as exactly. An empty one counts only if it's optional for the rival.
- Times are compared in whole minutes, and all gaps of a day or more count alike. Only the nearest
  pieces in time and in place are ranked, so among many the order is a best guess.

### Plans
- A gap of 3,600 seconds is within the hour, and one of 3,601 isn't.
- When runs are compared by size, their extras and empty files count. A run of one file isn't
  smaller than another of one file, unless they're parts of one run. So a lone `fid` that passes for
  a Bruker run isn't spare for a Varian folder with only `procpar`.
- A run doesn't give a piece that's only a stray in it, even one that it holds by a pattern such as
  `pdata/`. So it can still get moves of its own.
- An incomplete run that wasn't all read keeps even a stray that fills a required `Frames/`. But it
  can lose an optional member or an extra.
- A member is never settled if any of its alternatives has a wildcard or is a folder. It still
  competes for the files that are spare for it, as do the members of runs that get no moves.
- If the moves of two runs are harmless apart but not together, the later run is blocked. Runs are
  tried in order, and a blocked one isn't tried again. So where several runs' moves bear on each
  other, one may be blocked that another choice would have let through.
- A move is blocked if anything has its new name now, even a file that another move takes away. So
  the moves can be made in any order.
- A new folder is spelled as the pattern is. Of folders that differ only in case, a plan uses the
  one that has the most of the pattern's path, then one that's spelled as the pattern is, and then
  the first.

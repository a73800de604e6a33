# Notes

## Open questions about the spec
- **Is a longer name a run by its companion alone?** We say yes, as it would be if the companion
  were required. So beside a whole `gel_2_b`, a `gel_2.xml` with no image is an incomplete run,
  since `gel` is a shorter name for that image. A `gel.xml` with no image is loose.
- **Should a `required {name}.xml` tell two names apart as surely as a companion?** We say no, since
  only companions were to change. The two differ where a third description accounts for that file,
  as an outer run's `*.xml` does. Then `gel` can still take the images of `gel_2`.
- **Should a move to a name of over 255 bytes be blocked, by rule 9?** We say no, since that finding
  was to keep its behavior. `mv` refuses it, and nothing is lost.

## Rules that must always hold
1. Every file is in exactly one run, or else is listed as loose.
2. A run is called complete only if it holds, for each required member and companion, a file that
   isn't empty. A piece found elsewhere is only a suggestion.
3. A run that was dropped inside another is counted separately, and keeps its files.
4. When descriptions compete for a file, the more specific one gets it. The two runs of one folder
   don't compete, since the second can't have a file that the first lists.
5. Neither the survey nor a plan changes anything on the drive, and planning leaves the inventory as
   it is.
6. Whatever couldn't be read is reported, and never passed off as absent.
7. A piece that's suggested for a rival never makes a run complete, and never changes a run's
   instrument or files.
8. A whole run that's emptied into another's folder, as README.md describes, is counted separately,
   and the other keeps its own files.
9. A whole plan can be carried out without overwriting anything or moving a file twice. Afterwards
   each run that got moves is complete, and each that was complete still is, all under the same
   instruments as before.
10. Whether a file is empty never changes a run's instrument or files. On a drive with no empty
    files, the rules about them change no answer.
11. An empty file is never suggested or spare, and doesn't make its folder a piece.
12. A run with a companion of its own, as README.md describes, is never swallowed by a shorter name
    of the same instrument.
13. A plan never takes a required member or companion from a run that may be incomplete only because
    it wasn't all read.

## Other rules
- Pieces can make a complete run where they land, and the runs that lost them are then called
  stripped. So a `ser` that's dragged beside another run's `fid` isn't suggested, and nor is a
  `_FUNC001.DAT` that passes for a whole `{name}.dat` run.
- One file is enough for a wildcard member, so a Waters run that lost `_FUNC002.DAT` but kept
  `_FUNC001.DAT` is complete.
- If all that a dropped run requires is `*`, `*/` or `{name}`, it competes with the outer run's
  `Results/`, and its files may complete that run.
- Only the part of a description that the drive bears out makes it specific, so a lone `x.raw` is a
  whole `{name}.raw` run, and not a broken `x.raw` + `x.idx` one.
- A folder's run owns the files that its description doesn't list, as extras, but one stray `fid`
  doesn't make all of `Desktop/` a run.
- A folder with one member, inside another run, is a dropped run unless the outer description names
  the folder or a file in it. So a `fid` that's dragged into a run's own `pdata/1/` takes that
  folder with it, and an outer `Results/*/*.txt` is completed by a dropped `Results/10/audita.txt`.
- A run that was split in two is two incomplete runs, which point at each other.
- A file with two hard links is two files.
- Apart from a second run, a folder is one run, even if two descriptions fit different files in it.
  So a lone `fid` wins a `.d` that has no members, and the rest of it is loose.
- A second run has to match more than bare wildcards, so `required * | fid` makes one only by `fid`.
  A companion's pattern counts.
- If a more specific run from another place wants a file of one of a folder's two runs, it gets it,
  by rule 4, and the folder goes by what's left. So a second run is always complete, and the first
  always has a required member, unless some of their files are empty.
- A description that's more specific than a second run, but isn't whole, isn't named as its rival.
- A description that loses a shared file is still an incomplete run if it has another `required`
  file left.
- If a third description accounts for a dropped run's required file, the dropped run still keeps its
  files from any run that's further out.
- If a third description accounts for the companion that tells two names apart, it competes with the
  longer name as usual, but the shorter name still gives way.
- A file that the shorter name's pattern spells out more of isn't kept for the longer name. They
  compete for it.
- A folder with a telling name is a run even if it has no member, so `*.d` takes in a `conf.d`.
- The surveyed folder can be a run itself, under its real name.
- A file fills one member: the one whose pattern spells out the most of its name. So a required
  `Results/` is missing if all that it holds is an optional `Results/report.txt`.
- An empty file goes by that member too. If it's required or a companion, the file is an extra with
  an `empty` line, even if a vaguer optional pattern fits it as well.
- A folder's run whose required files are all empty is a guess, as if they were gone, so its rivals'
  pieces are looked for. That leaves out a rival with no folder line, and a member that the rival
  has in the folder. A run of files that share a name is never a guess.
- The JSON has no field for the `empty` lines. Such a file has a `size` of 0 and no `member`.
- `{name}` has to be spelled the same in all of a run's files. Suggestions ignore its case, spaces
  at either end, and how its accents are encoded.
- Only a dot matches a leading dot, so a Mac's `._x.raw` is no run. Hidden folders, such as a trash
  can, are still surveyed.
- Links are never followed, apart from DRIVE itself. Links, pipes, sockets and devices are always
  loose, even in a run's folder.
- Mounts are entered. With `--one-file-system` they're listed as not read, which isn't a failure.
- A folder that has gone is like one that can't be listed, so it's a run if its name is telling. It
  has gone even if a file or a link has its name now, but a new folder of that name is read instead.
- A piece of a folder's run is suggested under any folder name, unless it's a member of a complete
  run, or is that member in a run of that instrument which has some of the same required members. A
  folder name that's all digits never counts as the same name.
- A piece counts as a stray, and not as a member, if its run holds it only by a pattern such as
  `pdata/`, or by an optional one that spells out less of its name than the missing member's does.
- A piece has to match more than bare wildcards, so nothing is suggested for `*/`. A folder that's a
  run itself, or that holds only runs, is no piece.
- A rival's pieces are timed from the files that the rival lists in the folder, and those files are
  no pieces if it names them as exactly. An empty one counts only if it's optional for the rival.
- For suggestions, times are compared in whole minutes, and all gaps of a day or more count alike.
  Only the nearest pieces in time and in place are ranked, so among many the order is a best guess.
- Runs are numbered by folder, in the byte order of the walk, and then by name.
- In every report, a path's control characters, backslashes and bytes that aren't UTF-8 are written
  as `\xNN`.
- For a plan, a gap of 3,600 seconds is within the hour, and one of 3,601 isn't. A run's extras
  count among its files, and so do its empty files.
- A run of one file isn't smaller than another of one file, unless they're parts of one run. So a
  lone `fid` that passes for a Bruker run isn't spare for a Varian folder with only `procpar`.
- A run doesn't give a piece that's only a stray in it, even one that it holds by a pattern such as
  `pdata/`. So it can still get moves of its own.
- If the moves of two runs are harmless apart but not together, the later run is blocked. Runs are
  tried in order, and a blocked one isn't tried again. So where several runs' moves bear on each
  other, one may be blocked that another choice would have let through.
- A member is never settled if any of its alternatives has a wildcard or is a folder. It still
  competes for the files that are spare for it, as do the members of runs that get no moves.
- A move is blocked if anything has its new name now, even a file that another move takes away. So
  the moves can be made in any order. A name that differs only in case is another name.
- A plan never puts a piece in the place of an empty file, by rule 9, so the run is blocked until
  the empty file is removed. A piece with another name, such as a `ser` for an empty `fid`, is moved
  as usual.
- A plan spells a new folder as the pattern does. Of folders that differ only in case, it uses the
  one that has the most of the pattern's path, then one that's spelled as the pattern is, and then
  the first.
- An incomplete run that wasn't all read keeps even a stray that fills a required `Frames/`. But it
  can lose an optional member or an extra.

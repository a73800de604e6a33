# Notes

## Open questions about the spec
- **What makes a description more specific?** We weigh the part of it that the drive bears out:
  first the required members that were found, then the characters that their patterns spell out.
  Weighing the whole description would call every lone `x.raw` a broken `x.raw` + `x.idx` run.
  The price is that a stripped run can pass for a complete run of a simpler instrument, so the
  inventory names the descriptions that lost.
- **Does a folder's run own files that its description doesn't list?** We say yes, since the run is
  the whole folder, and mark them as extra. But one stray `fid` doesn't make all of `Desktop/` a run.
- **Is a run that was split in two one run or two?** Two incomplete ones that point at each other,
  since joining them would take a suggestion for a fact.
- **Is a file with two hard links one file or two?** Two, since a drive that was deduplicated would
  otherwise lose pieces of whole runs.

## Rules that must always hold
1. Every file is in exactly one run, or else is listed as loose.
2. A run is called complete only if it holds every required member itself. A piece found elsewhere
   is only a suggestion.
3. A run that was dropped inside another is counted separately, and keeps its files.
4. When descriptions compete for a file, the more specific one gets it.
5. The survey changes nothing on the drive.
6. Whatever couldn't be read is reported, and never passed off as absent.

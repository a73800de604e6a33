# Reviews

## 2027-01-07, at 5dce723

I found no panic, and no wrong inventory or plan that the rules forbid. Two unusual drives take
minutes. The cases under "For the owner" follow the rules, and are likelier to hurt than either bug.

### What I tried
All of it was with the built program, on a real disk.
- About 86,000 random labs and drives, with empty files and nested folders. Each file was listed
  once, nothing empty was suggested, and each plan did no harm when it was carried out. On 26,000 of
  them, those that got no moves had their empty files filled, which changed no run's instrument or
  files.
- About 16,000 drives with the example's whole and stripped runs dropped anywhere in each other.
  Each run was found with just its own files.
- Cut-off copies, copies beside their originals, and pieces in a trash can or a run's own folder.
- Folders that can't be listed or entered, a link as DRIVE, 3,000 levels of folders, names that
  aren't UTF-8, a closed output, and descriptions that are piped in, cut short, CRLF or UTF-16.
- Large drives of several shapes, up to 640,000 files.

I didn't try mounts, a drive that ignores case, or changing the drive during a walk.

### Bugs
Times are from a 4-core machine with a warm cache, and up to three of these running at once.

**1. A plan for 24,001 files takes over three minutes.** The lab is:

```text
[EPR]
required {name}.spc
companion {name}.par
[Report]
folder *.rep
required Results/
```

The drive is the "nested" one of test/large_plan.py, with 20 pieces in each report in place of 2.
Every file has one byte and the same time. In `all.rep/Results/`, make `table`, and for each N from
0 to 11,999 make `epr/sN.spc` and `K.rep/Results/sN.par`. N has six digits, and K is N / 20, rounded
down.

- Right: `--plan` takes seconds. README.md gives 2 to 4 s for 60,000 split runs, and the ticket for
  plans asked for seconds at that size.
- Seen: 197 s, for the expected 11,400 moves. It's 12 s with 3,000 runs and 50 s with 6,000. The
  survey alone takes 0.2 s. The plan takes 0.3 s with 16 pieces in each report, and 0.4 s if the
  outer folder isn't a run.

**2. A survey takes minutes when many runs lack different members of a long description.** The lab
is one instrument with `folder *` and 16 lines, `required f0` to `required f15`. The drive has
40,000 folders `n/N/`, each with all 16 files, written at N minutes. Each file is empty with a
chance of 0.3, as after a copy that failed here and there, and otherwise has one byte.

- Right: seconds. The same files take 4.4 s to survey and 4.6 s to plan if the empty ones are the
  last few of each run.
- Seen: 102 s to survey, and 193 s to plan no moves. Half as many runs take 29 s and 65 s. With
  20,000 runs and 8 members, it's 2.5 s.

### For the owner
These follow the rules as they're written, but could cost data. They use example/instruments.txt
unless they say otherwise. Files have one byte and the same time, and `=0` marks an empty one.

1. **A run whose data was cut off can still be called complete.** `a.d/data.ms=0` with
   `a.d/DAD1A.ch` is complete. So is a Waters run with a good `_FUNC001.DAT` and `.IDX` and an empty
   `_FUNC002.DAT` and `.IDX`, and even one in which no `.DAT` has a good `.IDX`. The text has
   `empty` lines, as the ticket asked, but the last line counts the run as complete, and the JSON
   has `"is_complete":true` and no field for them. A script that deletes the originals of complete
   copies would lose data. Should the JSON name these files?
2. **A plan can join two experiments that were both cut off.** With `10/acqus`, `10/fid=0`,
   `11/acqus=0` and `11/ser`, written 30 minutes later, it moves `11/ser` to `10/ser`. The empty
   files show that each folder had its own, so neither was split. Yet a good `usb/fid` for
   `10/fid=0`, which is likely right, is only `blocked`, with no reason. Should an empty file keep
   two runs from being parts of one?
3. **A plan can take a file from a complete run, and doesn't say so.** Let `a.d` lack
   `AcqData/Contents.xml`, and a complete `b.d` have `Results/Qual/Contents.xml`, written 15 minutes
   later. That file is moved, though `--files` lists it as a member of `b.d`, and the plan doesn't
   name run 2. Files are taken from a required `Results/` too, as long as one is left. Should a move
   say which run loses the file?
4. **A plan can move a run to its stray piece.** With `Desktop/acqus`, `Desktop/thesis.doc`,
   `n/10/fid` and `n/10/audita.txt`, it moves `fid` to `Desktop/`. That leaves `audita.txt` behind,
   and makes the whole desktop a run. With `10/acqus` and `10/pdata/1/` holding `fid`, `1r` and
   `procs`, it moves `acqus` into `pdata/1/`. Should such runs be left undecided?
5. **The limits in README.md give no warning in the inventory.** An `acqus` and a `fid` that were
   written 115 days apart make `Desktop/` a complete run, and aren't suggested to the runs that lost
   them. In a lab with both `{name}.raw` and `{name}.raw` + `{name}.idx`, `lc/x.raw` is complete and
   `Desktop/x.idx` is "stripped", though they're the two halves of one run.
6. **A cut-off run can be called "perhaps split" for a piece of another instrument.**
   `s.fid/fid=0` with `s.fid/procpar=0` is, if a lone Bruker `acqus` is anywhere on the drive. This
   is the second open question in NOTES.md.
7. **More names count as the same than NOTES.md says.** Spaces at either end are ignored, and `ß`
   is `ss`. So a plan renames `d/a .wiff.scan` to `lc/a.wiff.scan`, and `d/Masse.wiff.scan` to
   `lc/Maße.wiff.scan`.

## 2027-01-07, a second review, at 8007962

The code is as it was for the review above, so its bugs and questions stand. I found no panic, one
inventory that loses a whole run without a word, and one rare plan that can't be carried out.

### What I tried
All of it was with the built program, on a disk or a tmpfs.
- Changing the drive during a walk: folders renamed, removed, or replaced by a link, a file or a
  pipe, also 100 levels down, and DRIVE itself renamed or removed. A limit of 6 open files.
- About 83,000 random labs and drives, with hidden names, accents and `{name}` after a prefix. Links
  and an unrelated drive alongside changed no run, and `--suggestions` changed no run's condition.
  Planning again after each plan was carried out did no harm, and always came to an end.
- About 22,000 drives of the example's runs, nested and with Bruker runs emptied into them. Each
  whole run was found with just its own files. Then I dragged one piece away, which gave case 3.
- About 2,300 small drives, each repeated 2,000 times side by side or inside a run, or nested 150
  times. No plan took a second. With 208 instruments, 225,000 files took 17 s, and 31 s to plan.
- The largest and smallest times, odd operands, the output as INSTRUMENTS or inside DRIVE, slips in
  a description, and what Windows and Macs leave on a drive.

Mounts and a drive that ignores case are still untried, since I may not mount anything here.

### Bugs
Files have one byte and the same time, unless it says otherwise.

**1. A whole run disappears into a neighbor whose name begins its own.** The lab is:

```text
[Camera]
required {name}_*.tif
companion {name}.xml
optional {name}.log
```

One folder has `gel.xml`, `gel.log`, `gel_001.tif`, `gel_2.xml` and `gel_2_001.tif`.

- Right: two complete runs, `gel` and `gel_2`. README.md says that a run keeps its files even where
  another's pattern covers them, unless nothing tells them apart, and here `gel_2.xml` does. There
  are two runs without `gel.log`, with a `gel_2.log` as well, or if the `.xml` is `required`.
- Seen: one complete run, `gel`, with both images as members, and `gel_2.xml` is loose. No rival is
  named, in the text or the JSON. If `gel_001.tif` is gone or empty, `gel` is still called complete,
  by the other run's image.

README.md's order for competing claims does favor `gel`, for its optional member. I count this as a
bug all the same, since no owner would want a log file to decide whether another run exists.

**2. A plan can move a file to a name that's too long to exist.** This is rare, and loses nothing.
With example/instruments.txt, make `lc/A.wiff` and `usb/B.wiff.scan`. A is 83 times `e` and U+0301,
as a Mac encodes `é`, and B is 83 times U+00E9.

- Right: `blocked`, since rule 9 says that a whole plan can be carried out.
- Seen: a move to `lc/A.wiff.scan`, a name of 259 bytes, and "1 move would complete 1 of 2
  incomplete runs". `mv` fails with "File name too long".

### For the owner
These follow the rules as they're written. They use example/instruments.txt unless they say
otherwise.

1. **A folder that's renamed during a survey is left out, with no warning.** Take `a/x.wiff`, a
   large `m/`, and `z/` with `x.wiff.scan` and a whole Bruker run. Rename `z` while `m/` is being
   read. Nothing in it is listed, `a/x` is "stripped", nothing is "not read", and the exit code is
   0. It's the same if all of DRIVE is removed then. NOTES.md says that the survey is no snapshot,
   but README.md doesn't. Should a folder that has gone be listed as not read?
2. **A plan can break a complete run that it couldn't read all of.** The lab has `folder *.img`,
   `required scan.ini` and `required Frames/`. `a.img` has two frames and no `scan.ini`, and `b.img`
   is whole, but access to its `Frames/` is denied. The plan moves `b.img/scan.ini` to `a.img`. It
   does list the folder as not read, and exits with 1. Should such a run give nothing?
3. **Stray Bruker files can hide an Agilent run.** `a.d/DAD1A.ch` is a complete run, but with
   `a.d/acqus` and `a.d/pdata/1/1r` there's only a stripped Bruker run. And with `a.d/notes.txt` and
   MassHunter's three files in `Desktop/AcqData/`, one stray `a.d/fid` makes the folder a stripped
   Bruker run, and those files aren't suggested. Agilent is named as a rival in both. Should a
   complete run come first, and should a telling rival's pieces be looked for?
4. **A plan can join folders that are named for different samples.** With `aspirin.fid/procpar`, and
   `caffeine.fid/fid` written 30 minutes later, it files caffeine's data under aspirin. Two `.d`
   folders are joined in the same way. Should two different telling names leave a run undecided?
5. **Clutter can stand in for data.** With the lab of case 2, a `Frames/` that holds only
   `Thumbs.db` completes its run. A recycle bin's `$IAB12CD.raw`, which only records a deletion, is
   a complete Thermo run. Should a lab be able to list names to ignore?
6. **Some slips in a description lose every run, with exit code 0.** A no-break space after
   `required {name}.raw`, as in text pasted from a web page, can't be seen, and leaves `a.raw`
   loose. After `companion {name}.par`, it makes a whole run "stripped". Quotes around a pattern and
   a `; comment` after one lose the runs too. Should unusual spaces be refused?

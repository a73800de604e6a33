#!/usr/bin/env python3
"""Plans large drives with the built program, $PROGRAM, and carries each plan out.

Pass an even number of split runs, such as 60000, to try larger drives.
"""
import json
import math
import os
import resource
import subprocess
import sys

RUNS = int(sys.argv[1]) if len(sys.argv) > 1 else 6000

with open("lab", "w") as lab:
    lab.write(
        "[Bruker]\nfolder *\nrequired acqus\nrequired fid | ser\noptional pdata/\n"
        "[Sciex]\nrequired {name}.wiff\nrequired {name}.wiff.scan\n"
        "[EPR]\nrequired {name}.spc\ncompanion {name}.par\n"
        "[Report]\nfolder *.rep\nrequired Results/\n"
    )


def write(path, second=0, size=1):
    os.makedirs(os.path.dirname(path), exist_ok=True)
    with open(path, "w") as file:
        file.truncate(size)
    os.utime(path, (second, second))


def run(*args):
    done = subprocess.run([os.environ["PROGRAM"], "--json", *args], check=True, stdout=subprocess.PIPE)
    return json.loads(done.stdout)


def timed(*args):
    """Also returns the processor time that it took, which other programs hardly change."""
    start = sum(resource.getrusage(resource.RUSAGE_CHILDREN)[:2])
    result = run(*args)
    return result, sum(resource.getrusage(resource.RUSAGE_CHILDREN)[:2]) - start


def check(drive, moves, blocked=()):
    """Expects just those moves, soon, and that they complete their runs and break no other."""
    plan, seconds = timed("--plan", "lab", drive)
    survey, survey_seconds = timed("lab", drive)
    print(f"{drive}: {seconds:.1f} s, and {survey_seconds:.1f} s to survey", flush=True)
    assert seconds < 50 * survey_seconds, "a plan shouldn't survey the drive again for each blocked run"
    assert {move["from"]: move["to"] for move in plan["moves"]} == moves
    assert {left["path"] for left in plan["left"] if left["reasons"] == ["blocked"]} == set(blocked)

    before = survey["runs"]
    for move in plan["moves"]:
        assert not os.path.lexists(f"{drive}/{move['to']}")
        os.rename(f"{drive}/{move['from']}", f"{drive}/{move['to']}")
    moved = {move["run"] for move in plan["moves"]}
    expected = {(old["path"], old["instrument"]) for old in before if old["is_complete"] or old["run"] in moved}
    assert expected <= {(new["path"], new["instrument"]) for new in run("lab", drive)["runs"] if new["is_complete"]}


# Only the times tell whose each fid is.
moves = {f"away/{n * 7919}/fid": f"nmr/{n}/fid" for n in range(RUNS)}
for n, piece in enumerate(moves):
    write(f"timed/nmr/{n}/acqus", n * 120)
    write(f"timed/{piece}", n * 120 + 5)
check("timed", moves)

# Every fid was cut off, and has an empty copy too. A ser can go beside it, but a good fid can't.
for n in range(RUNS):
    write(f"cut/nmr/{n}/acqus", n * 120)
    write(f"cut/away/{n}/{'fid' if n % 2 else 'ser'}", n * 120 + 5)
    for path in [f"nmr/{n}/fid", f"usb/{n}/fid"]:
        write(f"cut/{path}", n * 120, size=0)
moves = {f"away/{n}/ser": f"nmr/{n}/ser" for n in range(0, RUNS, 2)}
check("cut", moves, blocked=[f"nmr/{n}/" for n in range(1, RUNS, 2)])

# Every piece is spare for every run, and all fit alike.
for n in range(RUNS):
    for path in [f"nmr/{n}/acqus", f"away/{n}/fid"]:
        write(f"tied/{path}")
check("tied", {})

# The runs share one folder, and so do their pieces.
for n in range(RUNS):
    for path in [f"lc/s{n}.wiff", f"Desktop/S{n}.wiff.scan"]:
        write(f"flat/{path}")
text = subprocess.check_output([os.environ["PROGRAM"], "--plan", "lab", "flat"], text=True)
assert text.endswith(f"\n{RUNS:,} moves would complete {RUNS:,} of {2 * RUNS:,} incomplete runs\n")
check("flat", {f"Desktop/S{n}.wiff.scan": f"lc/s{n}.wiff.scan" for n in range(RUNS)})


def check_reports(drive, home, report_of):
    """Puts the runs in `home`, and each one's piece in a report, which has to keep its last file."""
    moves, last = {}, {}
    for n in range(RUNS):
        report = report_of(n)
        write(f"{drive}/{home}/s{n:06}.spc")
        write(f"{drive}/{report}/s{n:06}.par")
        moves[f"{report}/s{n:06}.par"] = f"{home}/s{n:06}.par"
        last[report] = n
    for report, n in last.items():
        del moves[f"{report}/s{n:06}.par"]
    check(drive, moves, blocked=[f"{home}/s{n:06}" for n in last.values()])


# One report has all of the pieces.
check_reports("crowded", "epr", lambda n: "q.rep/Results")

# The rest are inside one run's member. No size of report, or mix of sizes, may make them slow.
top = "all.rep/Results"
for drive, report_of in {
    "nested": lambda n: f"{top}/{n // 2}.rep/Results",
    "twenty": lambda n: f"{top}/{n // 20}.rep/Results",
    "every size": lambda n: f"{top}/{math.isqrt(n)}.rep/Results",
    "beside a large one": lambda n: f"{top}/{n // 40 if n % 2 else 'large'}.rep/Results",
}.items():
    write(f"{drive}/{top}/table")
    check_reports(drive, f"{top}/epr", report_of)


# Reports are three deep, and those around the others have to keep a piece too.
def deep_report(n):
    levels = [f"{n // 1000}.rep/Results", f"{n // 20}.rep/Results"]
    return "/".join([top] + levels[: 0 if n % 1000 == 7 else 1 if n % 100 == 8 else 2])


check_reports("deep", f"{top}/epr", deep_report)

#!/usr/bin/env python3
"""Surveys three large drives and a very deep one with the built program, $PROGRAM.

Nearly every run is split, which is the most work for the suggestions. Pass a number of samples to
try a larger drive. Each sample is 10 files in the first drive, 8 in the second and 5 in the third.
"""
import json
import os
import subprocess
import sys
import time

SAMPLES = int(sys.argv[1]) if len(sys.argv) > 1 else 5000
DEPTH = 1500

with open("lab", "w") as lab:
    lab.write(
        "[Bruker]\nfolder *\nrequired acqus\nrequired fid | ser\noptional pdata/\n"
        "[Sciex]\nrequired {name}.wiff\nrequired {name}.wiff.scan\n"
        "[Thermo]\nrequired {name}.raw\n"
    )


def write(path, second):
    os.makedirs(os.path.dirname(path), exist_ok=True)
    with open(path, "w") as file:
        file.truncate(1)
    os.utime(path, (second, second))


def survey(drive):
    start = time.monotonic()
    done = subprocess.run([os.environ["PROGRAM"], "--json", "lab", drive], check=True, stdout=subprocess.PIPE)
    print(f"{drive}: {time.monotonic() - start:.1f} s")
    return json.loads(done.stdout)


def listed_paths(result):
    return [file["path"] for run in result["runs"] for file in run["files"]] + [
        file["path"] for file in result["loose"]
    ]


paths, lost = [], {}
for n in range(SAMPLES):
    lost[f"nmr/{n}/"] = f"away/{n * 7919}/fid"
    lost[f"lc/{n}/blank"] = f"away/{n * 7919}/blank.wiff.scan"
    made = [f"nmr/{n}/{name}" for name in ["acqus", "notes", "pdata/1r", "pdata/dropped.raw"]]
    made += [f"lc/{n}/blank.wiff", lost[f"nmr/{n}/"], lost[f"lc/{n}/blank"]]
    made += [f"flat/s{n}.{extension}" for extension in ["wiff", "wiff.scan", "doc"]]
    for path in made:
        write(f"wide/{path}", n * 600)
    paths += made

result = survey("wide")
assert sorted(listed_paths(result)) == sorted(paths)
assert len(result["runs"]) == 6 * SAMPLES
assert sum(run["is_complete"] for run in result["runs"]) == 2 * SAMPLES
assert len(result["loose"]) == SAMPLES
runs = {run["path"]: run for run in result["runs"]}
for path, piece in lost.items():
    assert runs[path]["missing"][0]["suggestions"][0]["path"] == piece, path

# Half of the .d folders were emptied, and the others had a run emptied into them.
with open("lab", "a") as lab:
    lab.write(
        "[MassHunter]\nfolder *.d\nrequired AcqData/Contents.xml\nrequired AcqData/MSScan.bin\n"
        "[ChemStation]\nfolder *.d\nrequired data.ms\n"
    )

for n in range(SAMPLES):
    made = [f"two/{n}.d/{name}" for name in ["data.ms", "acqus", "fid", "pdata/1r", "notes"]]
    made += [f"emptied/{n}.d/notes"] + [f"away/{n}/AcqData/{name}" for name in ["Contents.xml", "MSScan.bin"]]
    for path in made:
        write(f"agilent/{path}", n * 600)

result = survey("agilent")
emptied, two = result["runs"][:SAMPLES], result["runs"][SAMPLES:]
assert all(run["condition"] == "split" and len(run["rivals"][0]["missing"]) == 2 for run in emptied)
assert [(run["instrument"], len(run["files"])) for run in two] == [("ChemStation", 2), ("Bruker", 3)] * SAMPLES
assert all(second["inside"] == first["run"] for first, second in zip(two[::2], two[1::2]))

# One folder has them all, and every image fits the name gel too.
with open("lab", "a") as lab:
    lab.write("[Camera]\nrequired {name}_*.tif\ncompanion {name}.xml\noptional {name}.log\n")

for name in ["gel"] + [f"gel_{n}" for n in range(SAMPLES)]:
    for ending in [".xml", ".log", "_a.tif", "_b.xml", "_b_a.tif"]:
        write(f"camera/{name}{ending}", 0)

result = survey("camera")
assert len(result["runs"]) == 2 * (SAMPLES + 1) and not result["loose"]
assert all(len(run["files"]) == (2 if run["path"].endswith("_b") else 3) for run in result["runs"])

# Each run is inside the last, and the paths get longer than one system call can take.
top = os.getcwd()
os.mkdir("deep")
os.chdir("deep")
for _ in range(DEPTH):
    os.mkdir("pdata")
    os.chdir("pdata")
    for name in ["acqus", "fid"]:
        write(f"./{name}", 0)
os.chdir(top)

try:
    result = survey("deep")
finally:
    subprocess.run(["rm", "-rf", "deep"], check=True)
assert [run.get("inside", 0) for run in result["runs"]] == list(range(DEPTH))
assert all(run["is_complete"] and len(run["files"]) == 2 for run in result["runs"])
assert not result["loose"] and not result["not_read"]

#!/bin/sh
# Runs the built program, $PROGRAM, on what only a real file system has.
set -eu

cat > lab <<'END'
[Sciex]
required {name}.wiff
required {name}.wiff.scan
END

mkdir drive outside
latin1=$(printf 'Probe\344')
truncate -s 1 "drive/$latin1.wiff" "drive/$latin1.wiff.scan" "drive/$(printf 'two\nlines')"
truncate -s 1 drive/linked.wiff drive/piped.wiff outside/linked.wiff.scan
ln -s ../outside/linked.wiff.scan drive/linked.wiff.scan
ln -s . drive/loop
ln -s ../outside drive/out
mkfifo drive/piped.wiff.scan
ln "drive/$latin1.wiff" drive/hard.wiff
ln "drive/$latin1.wiff.scan" drive/hard.wiff.scan
ln -s drive shortcut

cat > expected <<'END'
Run 1: Probe\xe4
  Sciex; complete; 2 files, 2 B

Run 2: hard
  Sciex; complete; 2 files, 2 B

Run 3: linked
  Sciex; incomplete, stripped; 1 file, 1 B
  missing linked.wiff.scan

Run 4: piped
  Sciex; incomplete, stripped; 1 file, 1 B
  missing piped.wiff.scan

Loose files
  linked.wiff.scan (link)
  loop (link)
  out (link)
  piped.wiff.scan (pipe)
  two\x0alines

4 runs (2 complete, 2 incomplete), 5 loose files
END

describe_drive() { find drive -printf '%p %y %s %m %i %T@ %C@\n' | sort; }
describe_drive > before
"$PROGRAM" lab shortcut > out
diff expected out
describe_drive | cmp before -

code=0
"$PROGRAM" lab drive > /dev/full 2> err || code=$?
test "$code" = 3
grep -q "wasn't all written" err

# A link has the name that one piece needs, and the other run's name isn't UTF-8.
mkdir drive/away
for path in away/linked.wiff.scan "${latin1}2.wiff" "away/${latin1}2.WIFF.scan"; do
  cp -p drive/linked.wiff "drive/$path"
done

cat > expected <<'END'
Run 2: Probe\xe42
  move away/Probe\xe42.WIFF.scan (0 min apart)
    to Probe\xe42.WIFF.scan

Run 4: linked
  blocked

Run 5: piped
  no spare piece for piped.wiff.scan

Run 6: away/Probe\xe42
  gives to run 2

Run 7: away/linked
  no spare piece for linked.wiff

1 move would complete 1 of 5 incomplete runs
END

describe_drive > before
"$PROGRAM" --plan lab drive > out
diff expected out
describe_drive | cmp before -

code=0
"$PROGRAM" --plan lab drive > /dev/full 2> err || code=$?
test "$code" = 3
grep -q "the plan wasn't all written" err

# The folders go deeper than the program may have files open, and each has a file after its folder.
path=deep
for _ in $(seq 100); do
  mkdir -p "$path/d"
  : > "$path/z"
  path="$path/d"
done

(ulimit -n 16 && exec "$PROGRAM" lab deep) > out 2> err
test "$(tail -n 1 out)" = "0 runs (0 complete, 0 incomplete), 100 loose files"

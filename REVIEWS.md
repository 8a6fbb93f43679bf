# Reviews

## 2027-01-07, of a9ce373
Two bugs were found. Neither gives a wrong value.

### Bugs
**1. A mistyped argument makes the whole file unreadable, if messages are redirected to it.**

    $ printf 'a,b\n1,2\n' > f.csv
    $ narrow pack -q f.csv f.rows
    $ narrow unpack f.rows --mising NA >> f.rows 2>&1
    $ narrow unpack f.rows
    narrow: can't use the file: it ends in part of an entry

- **Right answer:** exit code 2, with f.rows unchanged. NOTES.md says that messages are dropped if standard error is the file that's read, and README.md that no command prints to that file. With `--missing` spelled correctly, the file is left alone.
- **What it did:** it exited with 2, and added `narrow: unknown option --mising…` to f.rows. No row can be read until those bytes are cut off by hand.
- The same happens with `get f.rows 0 --missing`, `set f.rows x a=1`, `set f.rows 0` and `get f.rows --help`. `plan f.csv --txt >> f.csv 2>&1` adds a line to the CSV. `set f.rows x a=1 2<> f.rows` writes over the header, which cutting can't undo.

**2. For a damaged text, `unpack` sometimes names a later row than the first one that has it.**

    $ awk 'BEGIN { print "store,units"; for (i = 0; i < 200000; i++) print "CA_" i % 10 "," i % 7 }' > c.csv
    $ narrow pack --text -q c.csv c.rows
    $ printf B | dd of=c.rows bs=1 seek=176 conv=notrunc   # CA_3 becomes BA_3
    $ for i in $(seq 3000); do narrow unpack c.rows 2>&1 > /dev/null; done | sort | uniq -c

- **Right answer:** `can't use row 0: its text in store is damaged`, every time. NOTES.md says that "the first such row is named".
- **What it did:** on four cores, 17 of 4,000 runs named row 16384, although none of the rows before it can be read either.
- Damaged rows vary in the same way, and more often. With a bit flipped in rows 4000 and 6096 of README.md's million sales, 772 of 1,000 runs named rows 3840 to 4095, and 228 named 5888 to 6143. No rule promises the first range, but someone who goes on from the end of the one that's named can pass over damage.

### For the owner to decide
Each of these was seen, and README.md or NOTES.md allows it.
- **A real value can still be taken for a missing one by the tool that reads it.** With `--missing=-999`, -999 units are printed as `"-999"`, and a price of -999 as a bare `-999.00`. A tool that ignores quotes or compares numbers takes both as missing, and there's no warning. NOTES.md's open question has the first case and not the second.
- **A CSV without a header loses its first record to the names,** with no warning. After packing the lines `1,2` and `3,4`, row 0 is `3,4`.
- **One byte added to the end of a packed file, or lost from it, makes every row unreadable,** even if it's only from an entry that one `set` added. Damage in the middle costs just a block.
- **A file from before checksums gives wrong values without warning.** One flipped bit turned 1 unit into 257, with exit code 0. No command says that such a file is unchecked.
- **Memory can be several times README.md's "usual 160 MB".** Packing 30 million rows of one small number took 510 MB. Unpacking a 12 MB file whose rows mostly repeat one text of 1,000 bytes took 1 GB.

### What else was tried, and held
- About 8,000 random files against a model, with and without `--text`: values at the edge of each width and of 64 bits, the reserved codes, odd text, quotes and line endings. Each had a check of its size and its report, up to 12 updates, and `get` and `unpack` with and without `--missing`.
- Odd headers, words that look like options or aren't UTF-8, and a `NARROW01` file from the old program.
- A hundred million sales, which took 4.1 s to unpack with `--missing` and 3.8 s without. Also 1,942 and 200,000 fields, texts that the sample missed, and 1.2 GB of zeroed rows.
- A flipped bit in each byte of an updated file with text, and a cut at each byte, each followed by `set` and `unpack`.
- 3,600 updates from three callers at once, with readers between them, of which about a thousand were killed. Four saves to one name at once. Power cuts weren't tried.
- A file that's copied over, renamed over, cut or removed while it's read. Links, pipes, closed streams, a full disk, and the input as the output.

## 2027-01-07, of aa9f1e3
A second review of the same code, which looked where the first didn't. Three more bugs were found, and the first gives wrong values without warning. The two above are still open.

### Bugs
**1. A file that's the start of one pack and the rest of another can pass every check, and give wrong values.** A copy in place that's cut short leaves such a file, and so does a download that's resumed after the file was packed again.

    $ month() { awk -v m=$1 'BEGIN { print "day,item,units"; for (i = 0; i < 1000000; i++) printf "2027-%02d-%02d,ITEM_%d,%d\n", m, 1 + i % (26 + m), i % 3000, i % (5 + m) }'; }
    $ month 1 > jan.csv; narrow pack --text -q jan.csv jan.rows
    $ month 2 > feb.csv; narrow pack --text -q feb.csv feb.rows
    $ { head -c 16384 jan.rows; tail -c +16385 feb.rows; } > mix.rows
    $ for f in jan feb mix; do narrow get $f.rows 900000 | tail -1; done
    2027-01-10,ITEM_0,0
    2027-02-25,ITEM_0,3
    2027-01-25,ITEM_0,3

- **Right answer:** mix.rows is refused as damaged, with exit code 1. NOTES.md's rule 8 says that a damaged file never gives a wrong value as if it were right.
- **What it did:** it gave February's sales with January's dates. `narrow unpack mix.rows`, which is README.md's check of a whole file, exited with 0, and 992,062 of its million rows matched that row in neither file.
- Of the joins at each 4 KB, those up to 28 KB passed `unpack`. From 32 to 52 KB, `unpack` was refused, but `get` of the last row still passed. From 56 to 76 KB, both were refused.
- Without `--text` and the `item` field, a join at 4 KB gave `get` the same wrong date.
- In both pairs, the two files had the same size, row count and widths. That makes it rare, but a table of a fixed shape that's packed afresh each week could meet it.

**2. `set` and `pack` wait for as long as readers overlap, even readers that began after them.**

    $ awk -v rows=5000000 -f test/sales.awk > s.csv; narrow pack -q s.csv s.rows
    $ for i in 1 2 3; do timeout 200 sh -c 'while :; do narrow unpack s.rows > /dev/null; done' & done
    $ sleep 1; time narrow set s.rows 1 units=3

- **Right answer:** the update is made within a few seconds. Each `unpack` has the file open for about 0.6 s, and a `set` takes 5 ms. NOTES.md says that `set` waits for commands that have the file open, "and readers wait for them". It promises no order, so this counts as minutes of waiting where seconds would do.
- **What it did:** it said once that it was waiting, and finished after 199 s, only because the readers had stopped. About 970 runs of `unpack` went ahead of it. `pack` waited just as long.
- Beside two such readers it took 6 s, and beside one, 0.04 s. Four loops of one-row `get` didn't hold it up.

**3. Without `--text`, `set` can't name a field that has certain private-use characters.** Hardly anyone will meet this.

    $ name=$(printf 'a\364\217\272\200')   # U+10FE80
    $ printf '%s\n1\n' "$name" > p.csv; narrow pack -q p.csv p.rows
    $ narrow set p.rows 0 "$name=2"

- **Right answer:** the value becomes 2, as it does if the file is packed with `--text`.
- **What it did:** it exited with 1, and said that there's no field of that name.

### For the owner to decide
Each of these was seen, and no rule forbids it.
- **"Unpack the file and pack it again" can lose updates.** A `set` between those two commands succeeds, and is then undone without warning. README.md and `set` itself give that advice, and neither says to stop updates first.
- **`pack` replaces any file, even another CSV.** `narrow pack feb.csv jan.csv`, which is what `narrow pack *.csv` becomes, destroys January's data and exits with 0.
- **A CSV that's cut short in a line's last cell is packed without warning.** `2,250` cut to `2,25` is stored as 25. The only sign is the missing final line break, which is allowed.
- **A refused `pack` spoils the earlier output, if messages are redirected to it.** After `narrow pack bad.csv f.rows >> f.rows 2>&1`, no row of f.rows can be read. It's like the first review's bug 1, but NOTES.md protects only the file that's read.

### What else was tried, and held
- About 42,000 simulated power cuts in `set`, with and without `--text`. Its real writes were recorded, and those since the last sync were kept, lost or torn at random, with up to 30 updates on one file, so recovery was cut too. Every file read as all old or all new, no finished update was lost, and the report gave the file's size. Power cuts in `pack` weren't tried.
- A limit on the file's size at each byte that a `set` adds, followed by another `set`. Signals while each command that prints or changes rows waits for its lock.
- Every Unicode character but NUL, CR and LF, in a cell, in a value for `set`, and in a field's name, apart from bug 3. 300,000 texts added to one file by updates.
- With `--text`, four million rows each of sorted and random keys, URLs, timestamps, long decimals, huge steps, nearly empty fields, and rare decimals of 1 to 18 places. Files with text and 2,000 or 20,000 fields, larger than the sample.
- Lines at every alignment to the edge of a 256 KB block. CR-only, UTF-16, tab and semicolon files, and a repeated header. Odd and huge row numbers and counts.
- File names of 255 bytes or not in UTF-8, `..` after a link, descriptors as input and output, a non-blocking pipe, and the same file from one core as from four.

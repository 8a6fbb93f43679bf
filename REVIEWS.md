# Reviews

## 2027-01-07, of a9ce373
Two bugs were found. Neither gives a wrong value.

### Bugs
**1. A mistyped argument makes the whole file unreadable, if messages are redirected to it.**

    $ printf 'a,b\n1,2\n' > f.csv
    $ narrow pack -q f.csv f.rows
    $ narrow unpack f.rows --mising NA >> f.rows 2>&1
    $ narrow unpack f.rows
    narrow: can't use the file: it ends in part of an entry

- **Right answer:** exit code 2, with f.rows unchanged. NOTES.md says that messages are dropped if standard error is the file that's read, and README.md that no command prints to that file. With `--missing` spelled correctly, the file is left alone.
- **What it did:** it exited with 2, and added `narrow: unknown option --mising…` to f.rows. No row can be read until those bytes are cut off by hand.
- The same happens with `get f.rows 0 --missing`, `set f.rows x a=1`, `set f.rows 0` and `get f.rows --help`. `plan f.csv --txt >> f.csv 2>&1` adds a line to the CSV. `set f.rows x a=1 2<> f.rows` writes over the header, which cutting can't undo.

**2. For a damaged text, `unpack` sometimes names a later row than the first one that has it.**

    $ awk 'BEGIN { print "store,units"; for (i = 0; i < 200000; i++) print "CA_" i % 10 "," i % 7 }' > c.csv
    $ narrow pack --text -q c.csv c.rows
    $ printf B | dd of=c.rows bs=1 seek=176 conv=notrunc   # CA_3 becomes BA_3
    $ for i in $(seq 3000); do narrow unpack c.rows 2>&1 > /dev/null; done | sort | uniq -c

- **Right answer:** `can't use row 0: its text in store is damaged`, every time. NOTES.md says that "the first such row is named".
- **What it did:** on four cores, 17 of 4,000 runs named row 16384, although none of the rows before it can be read either.
- Damaged rows vary in the same way, and more often. With a bit flipped in rows 4000 and 6096 of README.md's million sales, 772 of 1,000 runs named rows 3840 to 4095, and 228 named 5888 to 6143. No rule promises the first range, but someone who goes on from the end of the one that's named can pass over damage.

### For the owner to decide
Each of these was seen, and README.md or NOTES.md allows it.
- **A real value can still be taken for a missing one by the tool that reads it.** With `--missing=-999`, -999 units are printed as `"-999"`, and a price of -999 as a bare `-999.00`. A tool that ignores quotes or compares numbers takes both as missing, and there's no warning. NOTES.md's open question has the first case and not the second.
- **A CSV without a header loses its first record to the names,** with no warning. After packing the lines `1,2` and `3,4`, row 0 is `3,4`.
- **One byte added to the end of a packed file, or lost from it, makes every row unreadable,** even if it's only from an entry that one `set` added. Damage in the middle costs just a block.
- **A file from before checksums gives wrong values without warning.** One flipped bit turned 1 unit into 257, with exit code 0. No command says that such a file is unchecked.
- **Memory can be several times README.md's "usual 160 MB".** Packing 30 million rows of one small number took 510 MB. Unpacking a 12 MB file whose rows mostly repeat one text of 1,000 bytes took 1 GB.

### What else was tried, and held
- About 8,000 random files against a model, with and without `--text`: values at the edge of each width and of 64 bits, the reserved codes, odd text, quotes and line endings. Each had a check of its size and its report, up to 12 updates, and `get` and `unpack` with and without `--missing`.
- Odd headers, words that look like options or aren't UTF-8, and a `NARROW01` file from the old program.
- A hundred million sales, which took 4.1 s to unpack with `--missing` and 3.8 s without. Also 1,942 and 200,000 fields, texts that the sample missed, and 1.2 GB of zeroed rows.
- A flipped bit in each byte of an updated file with text, and a cut at each byte, each followed by `set` and `unpack`.
- 3,600 updates from three callers at once, with readers between them, of which about a thousand were killed. Four saves to one name at once. Power cuts weren't tried.
- A file that's copied over, renamed over, cut or removed while it's read. Links, pipes, closed streams, a full disk, and the input as the output.

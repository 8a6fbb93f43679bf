# narrow

Chooses byte widths for the fields of a CSV file, and stores its records as rows of a fixed size that you can read and update by number. Rare values that don't fit go in a side table, when that saves space.

Build it with `stet build -o tmp/narrow`, and put tmp/ on your PATH. Then try it on some made-up sales:

    $ awk -v rows=1000000 -f test/sales.awk > sales.csv
    $ narrow pack sales.csv sales.rows
    field      offset  bytes  exceptions  stored as
    sale            0      4           0  base 0, step 1
    day             8      2           0  base 1970-01-01, step 1 day
    store          12      1           0  table of 200 values
    product        10      2         175  table of 29,971 values
    units           4      4           0  base 0, step 1
    price          13      1         512  base 0.49, step 0.50
    discount       14      1           0  base 0, step 1
    till_time      15      1           0  base 13500, step 300

    rows          16,000,000 bytes  1,000,000 x 16, with 0 of padding
    side table         7,557 bytes  687 x 11
    code tables      241,368 bytes
    overhead             717 bytes
    total         16,249,642 bytes
    plain layout  64,000,717 bytes
    saved         47,751,075 bytes  74.6%
    $ narrow set sales.rows 17 units=250000 discount=
    $ narrow get sales.rows 17
    sale,day,store,product,units,price,discount,till_time
    500000017,2024-01-01,855848,4888088867354,250000,44.49,,39000

Your numbers may differ a little, since each awk has its own random numbers.

| Command | What it does |
|-|-|
| `plan CSV` | Reports the layout and the savings, and writes nothing |
| `pack CSV FILE` | Writes the rows, and prints the same report |
| `get FILE ROW [-n COUNT]` | Prints rows as CSV. The first is row 0 |
| `set FILE ROW FIELD=VALUE...` | Updates a row in place. `FIELD=` makes a value missing |
| `unpack FILE [-o CSV]` | Prints or saves all the rows |
| `report FILE` | Reports on a packed file as it is now |

The input has a header, and each field holds whole numbers of up to 64 bits, decimals, or dates such as 2027-01-07. An empty cell is a missing value. The exit code is 1 if the data or the request is refused, and 2 for a wrong option or a file that can't be read or written.

## How it chooses
A field takes 1, 2 or 4 bytes as a range (`base + code * step`), 1 or 2 as a position in a code table, or a plain 8. Every width reserves one code for a missing value and one for the exception marker. A sample suggests the bases, steps and tables, and then every row is read to count the exceptions that each would have. Fields are aligned, so the widths are chosen together, for the smallest total of rows, padding, code tables and side table. The file's format is at the top of src/header.stet.

On four cores, a hundred million of those sales (5.8 GB of CSV) are packed in 23 s and 160 MB of memory, into 1.6 GB where the plain layout takes 6.4 GB. Unpacking them takes 13 s, and a `get` or a `set` about 5 ms.

## How sure it is
**Proved,** for every input on which the code doesn't panic, and where each proof stops:
- **Text.** A cell that's accepted is printed as the text that it came from, apart from its quotes and any zeros that fill out its field's decimal places. That holds for both parsers, and for the values given to `set`. Whatever is printed parses back to the same value. Splitting and joining lines, and settling on each field's decimal places, are only tested.
- **Codes.** A cell's code stands for that same value, or for a missing value if it was missing, or else is the marker that sends the reader to the side table. A value gets the marker just when its field has no code for it.
- **Rows.** Fields stay inside their row and don't overlap. Unpacking a batch of rows gives back the cells that were packed: every marker has its entry and finds it, and there are no other entries. An entry reads back from its bytes, however many cells the file has. Putting the batches in a file, fetching a batch's rows and entries from it, and reading the header back are only tested.
- **Size.** The planned file is smaller than the plain one, counting the header, padding, code tables and side table, or else it is the plain one. The exceptions that are counted in a batch are just the cells that would get the marker. Adding up the batches' counts is only tested.
- **Updates.** An update writes the code of each cell that it's given, an entry for each marker, and the journal's slot, and nothing else but what's left of an earlier update. So the header and the other cells' codes are untouched. An entry goes over one that was read for that same cell, or else at the end of the file. That a cell's existing entry is always found, and that `set` matches names to the right fields, are only tested.
- **Order of writes.** No code or entry is written until the whole update is durable in the journal's slot, and the slot isn't cleared until they're durable too. That this makes an update safe through a crash is only tested.

**Only tested,** besides those:
- That whole files read back exactly, including one that was worked out by hand from the format, and files of more than 2^32 cells.
- That fields are aligned, and that no other mix of the suggested encodings is smaller. A better base, step or code table than the sample suggests may exist.
- That the report prints the file's size.
- That `set` and `pack` are all or nothing through kills, power cuts, disk errors and other commands at the same time.

**Checked as it runs:** that `pack` wrote just as many rows, entries and bytes as it planned, and that the CSV file didn't change meanwhile; and on reading, the header's checksum, that the file is long enough for its rows, and that its size and time haven't changed since it was opened. If a file has lost whole entries that updates added, that's noticed only when their rows are read. Rows and the side table have no checksum, so a flipped bit there can give a wrong value.

`stet prove --list-claims` lists the claims, and the longer proofs are in src/proofs/. The scripts in slow/ check the built program on a hundred million rows, of 8 fields and of 43.

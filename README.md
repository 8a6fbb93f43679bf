# narrow

Chooses byte widths for the fields of a CSV file, and stores its records as rows of a fixed size that you can read and update by number. Rare values that don't fit go in a side table, when that saves space.

Build it with `stet build -o tmp/narrow`, and put tmp/ on your PATH. Then try it on some made-up sales:

    $ awk -v rows=1000000 -f test/sales.awk > sales.csv
    $ narrow pack sales.csv sales.rows
    field      offset  bytes  exceptions  stored as
    sale            0      4           0  base 0, step 1
    day             8      2           0  base 1970-01-01, step 1 day
    store          12      1           0  table of 200 values
    product        10      2         175  table of 29,971 values
    units           4      4           0  base 0, step 1
    price          13      1         512  base 0.49, step 0.50
    discount       14      1           0  base 0, step 1
    till_time      15      1           0  base 13500, step 300

    rows          16,000,000 bytes  1,000,000 x 16, with 0 of padding
    side table         7,557 bytes  687 x 11
    code tables      241,368 bytes
    overhead             717 bytes
    total         16,249,642 bytes
    plain layout  64,000,717 bytes
    saved         47,751,075 bytes  74.6%
    $ narrow set sales.rows 17 units=250000 discount=
    $ narrow get sales.rows 17
    sale,day,store,product,units,price,discount,till_time
    500000017,2024-01-01,855848,4888088867354,250000,44.49,,39000

Your numbers may differ a little, since each awk has its own random numbers.

| Command | What it does |
|-|-|
| `plan CSV` | Reports the layout and the savings, and writes nothing |
| `pack CSV FILE` | Writes the rows, and prints the same report |
| `get FILE ROW [-n COUNT]` | Prints rows as CSV. The first is row 0 |
| `set FILE ROW FIELD=VALUE...` | Updates a row in place. `FIELD=` makes a value missing |
| `unpack FILE [-o CSV]` | Prints or saves all the rows |
| `report FILE` | Reports on a packed file as it is now |

The input has a header, and each field holds whole numbers of up to 64 bits, decimals, or dates such as 2027-01-07. An empty cell is a missing value. The exit code is 1 if the data or the request is refused, and 2 for a wrong option or a file that can't be read or written.

## How it chooses
A field takes 1, 2 or 4 bytes as a range (`base + code * step`), 1 or 2 as a position in a code table, or a plain 8. Every width reserves one code for a missing value and one for the exception marker. A sample suggests the bases, steps and tables, and then every row is read to count the exceptions that each would have. Fields are aligned, so the widths are chosen together, for the smallest total of rows, padding, code tables and side table. The file's format is at the top of src/header.stet.

On four cores, a hundred million of those sales (5.8 GB of CSV) are packed in 23 s and 160 MB of memory, into 1.6 GB where the plain layout takes 6.4 GB. Unpacking them takes 13 s, and a `get` or a `set` about 5 ms.

## How sure it is
**Proved,** for every input:
- A cell's code stands for that same value, or for a missing value if it was missing, or else is the marker that sends the reader to the side table. Only the marker does that.
- A code fits its field's width. Once it's stored it loads back the same, and no other byte has changed.
- The plain layout is chosen unless another has a smaller total. That the totals match real files is only tested.

**Only tested:**
- That whole files read back exactly, which also depends on parsing and printing text, placing the fields and finding values in the side table.
- That values which fit stay out of the side table, and that no other mix of the suggested encodings is smaller. A better base or step than the sample suggests may exist.
- That the file is the size that's reported, and no larger than a plain one.
- That an update changes only what it names, and that `set` and `pack` are all or nothing through kills, power cuts, disk errors and other commands at the same time.

**Checked as it runs:** the header's checksum, the file's length, and that the CSV file didn't change while it was packed. Rows and the side table have no checksum, so a flipped bit there can give a wrong value.

slow/hundred_million.sh checks the built program at full size.

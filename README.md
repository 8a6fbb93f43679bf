# narrow

Chooses byte widths for the fields of a CSV file, and stores its records as rows of a fixed size that you can read and update by number. Rare values that don't fit go in a side table, when that saves space.

Build it with `stet build -o tmp/narrow`, and put tmp/ on your PATH. Then try it on some made-up sales:

    $ awk -v rows=1000000 -f test/sales.awk > sales.csv
    $ narrow pack sales.csv sales.rows
    field      offset  bytes  exceptions  stored as
    sale            0      4           0  base 0, step 1
    day             8      2           0  base 1970-01-01, step 1 day
    store          12      1           0  table of 200 values
    product        10      2         175  table of 29,971 values
    units           4      4           0  base 0, step 1
    price          13      1         512  base 0.49, step 0.50
    discount       14      1           0  base 0, step 1
    till_time      15      1           0  base 13500, step 300

    rows          16,000,000 bytes  1,000,000 x 16, with 0 of padding
    side table         7,557 bytes  687 x 11
    code tables      241,368 bytes
    overhead          63,261 bytes
    total         16,312,186 bytes
    plain layout  64,063,261 bytes
    saved         47,751,075 bytes  74.5%
    $ narrow set sales.rows 17 units=250000 discount=
    $ narrow get sales.rows 17
    sale,day,store,product,units,price,discount,till_time
    500000017,2024-01-01,855848,4888088867354,250000,44.49,,39000

Your numbers may differ a little, since each awk has its own random numbers.

| Command | What it does |
|-|-|
| `plan CSV [--text]` | Reports the layout and the savings, and writes nothing |
| `pack CSV FILE [--text] [-q]` | Writes the rows, and prints the same report unless `-q` is given |
| `get FILE ROW [-n COUNT] [--missing WORD]` | Prints rows as CSV. The first is row 0 |
| `set FILE ROW FIELD=VALUE...` | Updates a row in place. `FIELD=` makes a value missing |
| `unpack FILE [-o CSV] [--missing WORD]` | Prints or saves all the rows |
| `report FILE` | Reports on a packed file as it is now |

The input has a header, and each field holds whole numbers of up to 64 bits, decimals, or dates such as 2027-01-07. With `--text` it may hold anything. An empty cell is a missing value. The exit code is 1 if the data or the request is refused, and 2 for a wrong option or a file that can't be read or written.

`pack` replaces only an empty file, or one that begins with a packed file's mark, however damaged the rest is. Any other is named and left alone, with exit code 1, so `narrow pack *.csv` can't destroy a CSV. `unpack -o` replaces any file but its input.

A slip such as `>> sales.rows 2>&1` can't spoil a file. Messages are dropped if they'd go to a file that the command reads or would replace, or, when the command line is wrong or asks for help, to any file that an argument names. Help that's withheld from such a file exits with 1.

## Labels and other text
With `--text`, every cell reads back as it was written. The file remembers that, so the other commands need no option.

    $ cat labels.csv
    store,barcode,sold,units,price,note
    CA_1,007,2027-01-07,3,19.9,"Tea, green"
    TX_2,0412,2027-01-07 08:26:00,NA,19.99,
    $ narrow pack --text -q labels.csv labels.rows
    $ narrow set labels.rows 1 store=WI_3 'note=12" pizza'
    $ narrow unpack labels.rows
    store,barcode,sold,units,price,note
    CA_1,007,2027-01-07,3,19.9,"Tea, green"
    WI_3,0412,2027-01-07 08:26:00,NA,19.99,"12"" pizza"

- **A value is any UTF-8 of up to 1,000 bytes, without CR or LF.** `7`, `007`, `7.0` and ` 7` are four values. Only an empty cell is missing, so `NA` is a text.
- **Quotes around a cell aren't part of its value.** Inside them it may have commas and doubled quotes, and it's printed in quotes just when it has either, or is the word given to `--missing`. Any other use of a quote is refused, with its line.
- **`set` takes any value for any field, literally.** The field is the one with the longest name that begins the argument and is followed by `=`.
- **Each field stores each of its different texts once,** and its rows hold codes. The report's `text` line gives their bytes, including what updates added. Packed text counts in the plain layout too.

Numbers stay narrow among texts. test/labels.awk gives the sales above `NA` for empty cells, an `S` before each store and one `unknown` sale, and they still take 16.3 MB.

## A word for missing values
With `--missing WORD` or `--missing=WORD`, `get` and `unpack` print each missing value as WORD in place of an empty cell. It works on every packed file, and the file doesn't remember the word.

    $ narrow get sales.rows 17 --missing '\N'
    sale,day,store,product,units,price,discount,till_time
    500000017,2024-01-01,855848,4888088867354,250000,44.49,\N,39000

- **WORD is printed as you typed it,** without quotes, in every kind of field. The header line doesn't change.
- **It may be any UTF-8 of up to 32 bytes, without a comma, a double quote, CR or LF.** Any other is refused with exit code 2. An empty one is the same as leaving the option out.
- **A real value that's spelled just like WORD is printed in quotes.** So with `--missing=-999`, a missing value is `-999` and the number is `"-999"`. A tool that ignores quotes will take both as missing, so give such a tool a word that isn't among your values.
- **Only the spelling counts.** With `--missing=-999`, a real price of -999 in a field with two decimal places prints as a bare `-999.00`, which a tool that compares numbers will take as missing.

Unpacking is about as fast with it as without.

## Damage
Each block of about 2,048 cells has a checksum, which covers its rows and their entries in the side table. `get`, `unpack` and `set` check every block that they use. If one is damaged, they exit with 1 and name the rows:

    narrow: can't use rows 499968 to 500479: they're damaged

Texts have checksums of their own, and a damaged one is refused with its row and field. Any rows that were printed before that are right, and `get` still reads the others. `set` is refused if it would leave such a text in its row, except in an older file. If there's damage in several places, the earliest among the rows that you asked for is named. A damaged header makes the whole file unreadable. `report` doesn't read the rows, so to check a whole file, run `narrow unpack FILE > /dev/null`. Checksums find damage and can't repair it. They count as overhead, in the plain layout too, and add 0.39% to the sales above.

A file that's part one pack and part another, as an interrupted copy or a resumed download can leave, is damaged too. The header has a fingerprint of the CSV, and the checksums of the rows and the packed texts depend on the header, so the other pack's don't match.

**Older files still read and update, with less protection.** A file's first eight bytes are its mark, which says what it has. `set` adds no protection. To get it, unpack the file and pack it again.

| Mark | Packed | What can give a wrong value |
|-|-|-|
| `NARROW01` | before checksums | a flipped bit or any other damage, and a join with any other pack |
| `NARROW02`, or `NARROW03` with text | before fingerprints | a join with another such pack |
| `NARROW04`, or `NARROW05` with text | now | none of those |

## Several commands at once
Any number of commands may read a file together, while `set` and `pack` each need it alone. When one of those is waiting, later readers wait behind it, so beside readers of up to three seconds it gets its turn in about that time. Beside longer ones that overlap, it may take up to five times as long as one of them does. A long `unpack` that's piped into a loop of `get`s pauses for about five seconds when an update arrives, and then finishes ahead of it.

## Limits
- **Without `--text`, types are learned from the cells, and can't be declared.** A field that's empty at packing holds whole numbers, so it can never be `set` to 1.5 or a date. Nor can `set` give a field more decimal places than it was packed with. Unpack the file, edit it and pack it again.
- **Without `--text`, a field keeps the most decimal places that any of its cells has,** so 19.9 may read back as 19.90. One stray 0.30000000000000004 gives its field 17 places, at which nothing above 92.23 fits. The file is then refused, with the line and text of both cells.
- **With `--text`, a file may have 150 million different texts, of 4 GB in all.** A text counts once for each field that has it. More than that is refused with exit code 1.
- **Different texts take memory.** `plan` and `pack` need up to about 30 bytes for each and twice its size, on top of the usual 160 MB. Five million order numbers such as `ORD-0000001` take 320 MB in all, and a file at both limits takes 11 GB and three minutes. `unpack` holds the texts too: 115 MB and 5 GB for those two. `get` and `set` read only the few that they need.
- **A field holds its numbers in one style,** which is the commonest in the sample: dates, or decimals with or without their last zeros. A number in any other style is stored as a text, which costs only space.
- **Texts that `set` adds are never removed,** until the file is unpacked and packed again, and every command reads them when it opens the file. After about a gigabyte of additions, a new text is refused with exit code 1.
- **The sample is 32 MB, however wide the rows are,** and a code table lists only values that are in it. So wide rows can pack less well: 60,000 product codes take 2 bytes each in a file of 10 fields, and 8 in one of 200.
- **`set` doesn't choose the layout again.** Enough oversized updates can make a file larger than the plain layout, until it's unpacked and packed again. `set` and `report` say when that has happened.

## How it chooses
A field takes 1, 2 or 4 bytes as a range (`base + code * step`), 1 or 2 as a position in a code table, or a plain 8. A range may leave its last codes for the field's texts. Every width reserves one code for a missing value and one for the exception marker. A sample suggests the bases, steps and tables, and then every row is read to count the exceptions that each would have. Fields are aligned, so the widths are chosen together, for the smallest total of rows, padding, code tables and side table. The file's format is at the top of src/header.stet.

On four cores, a hundred million of those sales (5.8 GB of CSV) are packed in 23 s and 160 MB of memory, into 1.6 GB where the plain layout takes 6.4 GB. Unpacking them takes 13 s, and a `get` or a `set` about 5 ms. With test/labels.awk's changes and `--text`, packing and unpacking take about 1.4 times as long. `get` and `set` take as little as ever among five million different texts.

## How sure it is
**Proved,** for every input on which the code doesn't panic. The proofs are about single cells, batches of rows in memory, and the writes that an update makes. What joins those into a command is only tested: passing on the arguments, splitting and joining lines, putting the batches and texts in a file, and reading them and the header back.
- **Numbers and dates.** Without `--text`, a cell or a value given to `set` is accepted only if it will be printed as it was written, apart from its quotes and any zeros that fill out its field's decimal places. A number or date that's printed is accepted again, as the same value. Choosing each field's decimal places is only tested.
- **Cells kept as written.** With `--text`, a cell or a value given to `set` is held as a number or date only if it will be printed just as it was written, and such a number can't be taken for a text. While packing, looking up a text never finds a different one. Quoting, that only an empty cell is missing, and looking up a text for `set` are only tested.
- **The word for missing values.** Just the words described above are accepted. In a file without `--text`, a missing value is printed as the bare word and no other cell is. The others are printed as usual, in quotes if they're spelled like the word. For a file with text, that's only tested.
- **Codes.** A row holds a code for each cell. It stands for that cell's own value, or for a missing value if it was missing, or else it's the exception marker, which says that the value has an entry in the side table. A value gets the marker just when its field has no code for it.
- **Rows.** Fields stay inside their row and don't overlap. Unpacking a batch of rows gives back the cells that were packed. Every marker has its entry and finds it, and there are no other entries. An entry reads back as it was written, however many cells the file has.
- **Size.** The planned file is smaller than the plain one, or else it is the plain one. That counts the header, checksums, padding, code tables, side table and text. Each batch's exceptions are counted exactly. Adding up those counts, and that a smaller layout is found when there is one, are only tested.
- **Updates.** An update writes the new code of each cell that it's given, an entry for each marker, and its block's checksum. None of those lands on the header, the packed texts, or another cell's code or entry. The checksum is written only if the block matched its old one. That `set` hands on the row and fields that you named, that the new checksum is right, and that a cell's existing entry is always found, are only tested.
- **Order of writes.** An update first writes to the journal, a small area of the file that records the change in progress. It changes no code, entry or checksum until that write is safely on disk, and doesn't clear the journal until those changes are too. A new text is added at the end of the file, after a write to the journal is on disk, and is on disk itself before its update begins. An update writes nothing else, except to finish one that was cut short. That the journal is in the right place, records the whole update and is read back correctly is only tested, and so is safety through a crash.

**Only tested,** besides those:
- That whole files read back exactly, including one in each format that was worked out by hand, and files of more than 2^32 cells.
- That fields are aligned, and that no other mix of the suggested encodings is smaller. A better base, step or code table than the sample suggests may exist.
- That the report prints the file's size.
- That `set` and `pack` are all or nothing through kills, power cuts, disk errors and other commands at the same time, and that a crash never makes a file look damaged.
- That overlapping readers and updates each get their turn in the times given above, and that a pipeline of readers finishes.
- That a changed byte, a zeroed block or a lost entry gives no wrong value or text, before or after an update, and that the rows that are named are the ones that can't be read, and the earliest of them. The checksum is a CRC-32, so about one damaged block in four billion would still match it.
- That a file that joins two packs, at any byte, gives and updates no row that mixes them. About one pair of packs in four billion would still match each other's checksums.
- That a text that's lost from the end of a file isn't replaced by a later one, and that labels add under 1% to the sales.
- That files from before checksums or fingerprints read and update as they did.
- That `pack` replaces no other data, even if that takes the name during the save. It looks just before its rename, so a file that arrives in that last instant is still replaced.
- That no message, report or help goes to a file that a command reads or would replace, that a wait is announced once, and that a signal leaves no temporary file.

**Checked as it runs:** that `pack` wrote just as many rows, entries and bytes as it planned, and that the CSV file didn't change meanwhile; and on reading, the checksums of the header, of each block and of the texts that are printed, that the file is long enough for its rows, and that its size and time haven't changed since it was opened. If a file has lost whole entries that updates added, that's noticed only when their rows are read.

`stet prove --list-claims` lists the claims, and the longer proofs are in src/proofs/. The scripts in slow/ check the built program on a hundred million rows, of 8 fields with and without labels, and of 43.

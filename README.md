# narrow

`narrow` is a command that stores a large CSV file in much less space, as rows that you can read and update by number. It's meant for data such as a hundred million sales records, whose wide fields mostly hold small numbers. It measures each field, chooses how few bytes will do, and keeps the rare values that don't fit in a side table. Every value reads back exactly.

## Packing a file
Build the program with `stet build -o tmp/narrow`, and put tmp/ on your PATH. The examples on this page run in order, in an empty folder. This one makes up 100,000 sales, a few of them huge, and packs them.

    $ echo day,store,units,price > sales.csv
    $ seq 0 99999 | awk '{ printf "2027-01-%02d,%d,%d,%d.99\n", 1 + $1 % 28, 1000 + $1 % 50, $1 % 5000 ? $1 % 40 : 90000 + $1, $1 % 200 }' >> sales.csv
    $ narrow pack sales.csv sales.rows
    field  offset  bytes  exceptions  stored as
    day         0      1           0  base 2026-09-10, step 1 day
    store       1      1           0  base 898, step 1
    units       2      1          20  base 0, step 1
    price       3      1           0  base 0.99, step 1.00

    rows            400,000 bytes  100,000 x 4, with 0 of padding
    side table          220 bytes  20 x 11
    code tables           0 bytes
    overhead          3,553 bytes
    total           403,773 bytes
    plain layout  3,203,553 bytes
    saved         2,799,780 bytes  87.4%

The report shows how each field is stored, and compares the file with the plain layout, which has 8 bytes for every cell. You can now read a row, update it in place, or get the whole CSV back.

    $ narrow get sales.rows 17
    day,store,units,price
    2027-01-18,1017,17,17.99
    $ narrow set sales.rows 17 units=250000 price=
    $ narrow get sales.rows 17
    day,store,units,price
    2027-01-18,1017,250000,
    $ narrow unpack sales.rows -o again.csv

The CSV begins with a line of field names. Each field holds whole numbers of up to 64 bits, decimals, or dates such as 2027-01-07, and an empty cell is a missing value. For anything else, use `--text`, which is described below.

| Command | What it does |
|-|-|
| `plan CSV [--text]` | It reports the layout and the savings, and writes nothing. |
| `pack CSV FILE [--text] [-q]` | It writes the rows, and prints the same report unless `-q` is given. |
| `get FILE ROW [-n COUNT] [--missing WORD]` | It prints rows as CSV. The first is row 0. |
| `set FILE ROW FIELD=VALUE...` | It updates a row in place. `FIELD=` makes a value missing. |
| `unpack FILE [-o CSV] [--missing WORD]` | It prints or saves all the rows. |
| `report FILE` | It reports on a packed file as it is now. |

The exit code is 1 if the data or the request is refused, and 2 for a wrong option or a file that can't be read or written.

On four cores, a hundred million sales of eight fields (5.8 GB of CSV) are packed in 23 s, into 1.6 GB where the plain layout takes 6.4 GB. Unpacking them takes 13 s, and a `get` or a `set` about 5 ms. With labels and `--text`, packing and unpacking take about 1.4 times as long.

## What is proved, and what is only tested
The compiler proves the statements below for every input on which the code doesn't panic. They're about single cells, batches of rows in memory, and the writes that an update makes.

- **Numbers and dates keep their spelling.** A value is held as a number or date only if it will be printed as it was written, apart from its quotes. Without `--text`, zeros may fill out its decimal places, and what's printed is accepted again as the same value.
- **Texts aren't confused.** A number can't be taken for a text, and while packing, looking up a text never finds a different one.
- **No value is mistaken for the exception marker.** A cell's code stands for its own value, or for a missing one if it was missing. It gets the marker just when its field has no code for the value.
- **A batch of rows reads back.** Fields stay inside their row and don't overlap. Every marker finds its entry in the side table, there are no other entries, and an entry reads back as it was written.
- **The planned file is smaller than the plain one, or else it is the plain one.** That counts every part of the file, and each batch's exceptions are counted exactly.
- **An update writes only its own cells.** It writes their codes, an entry for each marker, and their block's checksum, and only if the block matched its old one. None of those lands on the header, the packed texts, or another cell's code or entry.
- **An update writes in a safe order.** It changes no code, entry or checksum until a write to the journal is on disk, and clears the journal only once those changes are too. A new text goes at the end of the file after such a write, and is on disk before its update begins. Nothing else is written, except to finish an update that was cut short.
- **`--missing` accepts just the words described below.** In a file without text, a missing value is printed as the bare word, and no other cell is.

Everything that joins those pieces into a command is only tested. That includes:

- Passing on the arguments, splitting lines, quoting, choosing a field's decimal places, and telling which cells are missing in a file with text or printing a word for them.
- Writing a whole file and reading it back, even one of an older format or with more than 2^32 cells, and reporting its true size.
- Adding up the exceptions, aligning the fields, and finding the smallest mix of the encodings that a sample suggests. A better base, step or code table may exist.
- Finding the row, fields, entries and texts that `set` should change, and working out the new checksum.
- Recording a whole update in the journal and reading it back, so that `set` is all or nothing through kills, power cuts and disk errors. The same goes for `pack`, and for commands that run at the same time, each of which has to get its turn.
- Refusing damaged files and files that join two packs. The checksum is a CRC-32, so about one damaged block in four billion would still match.
- Keeping `pack` and messages away from your other files, and leaving no temporary file after a signal.

Some things are checked on every run. `pack` checks that it wrote what it planned, and that the CSV didn't change meanwhile. A reader checks what it prints against the file's checksums, if it has them, and that the file's size and time haven't changed.

## Labels and other text
With `--text`, every cell reads back as it was written. The file remembers that, so the other commands need no option.

    $ printf '%s\n' store,barcode,units,note 'CA_1,007,3,"Tea, green"' TX_2,0412,NA, > labels.csv
    $ narrow pack --text -q labels.csv labels.rows
    $ narrow set labels.rows 1 store=WI_3 'note=12" pizza'
    $ narrow unpack labels.rows
    store,barcode,units,note
    CA_1,007,3,"Tea, green"
    WI_3,0412,NA,"12"" pizza"

- A value is any UTF-8 of up to 1,000 bytes, without CR or LF. So `7`, `007` and `7.0` are three values, and `NA` is a text. Only an empty cell is missing.
- Quotes around a cell aren't part of its value. Inside them it may have commas and doubled quotes, and it's printed in quotes when it has either. Any other use of a quote is refused, with its line.
- `set` takes any value literally. The field is the one with the longest name that begins the argument and is followed by `=`. Without `--text`, the name ends at the last `=`.
- Each field stores each of its different texts once, and numbers stay narrow among them. The report's `text` line gives their bytes, including what updates added. Packed text counts in the plain layout too.

## A word for missing values
With `--missing WORD` or `--missing=WORD`, `get` and `unpack` print each missing value as that word, without quotes. The file and the line of names don't change.

    $ narrow get sales.rows 17 --missing NA
    day,store,units,price
    2027-01-18,1017,250000,NA

The word may be any UTF-8 of up to 32 bytes, without a comma, a double quote, CR or LF. Any other is refused with exit code 2, and an empty one is the same as leaving the option out.

A real value that's spelled just like the word is printed in quotes. So with `--missing=-999`, the number is `"-999"`, but a price of -999 is a bare `-999.00`. A tool that ignores quotes or compares numbers will take those as missing, so choose a word that isn't among your values.

## Keeping your data safe
**Your other files are left alone.** `pack` replaces only an empty file or one that begins with a mark from the table below, so `narrow pack *.csv` is refused and can't destroy a CSV. `unpack -o` replaces any file but its input. After a slip such as `>> sales.rows 2>&1`, messages are dropped so that they can't spoil the file.

**Several commands may run at once.** Any number may read a file together, while `set` and `pack` each wait to have it alone, and later readers wait behind them.

**Damage is refused.** Each block of about 2,048 cells has a checksum, and texts have their own. If one doesn't match, `get`, `unpack` and `set` exit with 1 and name the damaged rows, or the row and field of the text. Rows that were printed before that are right, and `get` still reads the sound ones, unless the header is damaged. A file that's part one pack and part another, as an interrupted copy can leave, counts as damaged. Nothing is repaired. `report` doesn't read the rows, so check a whole file like this:

    $ narrow unpack sales.rows > /dev/null

**Older files still read and update, with less protection.** A file's first eight bytes are its mark. To get today's protection, unpack the file and pack it again.

| Mark | When it was packed | What can give a wrong value |
|-|-|-|
| `NARROW01` | before checksums | any damage, or a join with another pack |
| `NARROW02`, or `NARROW03` with text | before headers had a fingerprint of the CSV | a join with another such pack |
| `NARROW04`, or `NARROW05` with text | today | neither of those |

## Limits
**The input**
- The first line is always the header, and a CSV that's cut short in its last cell can't be noticed.
- Without `--text`, types are learned from the cells. A field that's empty at packing holds whole numbers, and `set` can't give a field more decimal places than it was packed with.
- Without `--text`, a field keeps the most decimal places that any of its cells has, so 19.9 may read back as 19.90. One stray 0.30000000000000004 gives its field 17 places, at which nothing above 92.23 fits. The file is then refused, with the line and text of both cells.
- With `--text`, a file may have 150 million different texts, of 4 GB in all, and more is refused. A text counts once for each field that has it.

**Updates**
- A `set` between unpacking and packing again is lost, so stop updates first.
- `set` doesn't choose the layout again, so updates can make a file larger than the plain layout. `set` and `report` say when it's time to unpack it and pack it again.
- Texts that `set` adds stay until then, and every command reads them when it opens the file. After about a gigabyte of additions, a new text is refused.
- Without `--text`, `set` can't name a field that has certain private-use characters, such as U+10FE80.

**Memory**
- Packing usually takes about 160 MB, but memory can pass that. Packing 30 million rows of one small number took about 510 MB. Unpacking rows that mostly repeat one text of 1,000 bytes took up to 1.8 GB.
- For each different text, `plan` and `pack` also need about 30 bytes and twice its size. Five million order numbers take 320 MB to pack and 115 MB to unpack, and a file at both limits takes 11 GB and 5 GB. `get` and `set` read only the few texts that they need.

**The packed file**
- A stray byte at the end of a packed file makes every row unreadable.
- A code table lists only values that are in a sample of 32 MB, so very wide rows can pack less well.
- With `--text`, a field holds its numbers in the style that's commonest in the sample. A number in another style is stored as a text, which costs only space.
- The report gives a base and step even for a field that holds only labels.

## For programmers
A field takes 1, 2 or 4 bytes as a range (`base + code * step`), 1 or 2 as a position in a code table, or a plain 8. Every width reserves one code for a missing value and one for the exception marker. A sample suggests encodings, and then every row is read to count the exceptions that each would have. Fields are aligned, so their widths are chosen together, for the smallest file.

| To see | Start in src/ with |
|-|-|
| The command line | main.stet, changes.stet and outputs.stet |
| How a CSV is read, measured and packed | source.stet, survey.stet and pack.stet |
| The file's format | header.stet |
| How rows are read, updated and printed | row_file.stet and printing.stet |

NOTES.md has the rules that must always hold, and the finer points. `stet prove --list-claims` lists the claims. `stet test --scripts` runs the tests beside each module, those of whole files and commands in src/tests/, and the scripts in test/. The scripts in slow/ try a hundred million rows.

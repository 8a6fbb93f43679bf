# Notes

## Open questions
- **What form do the records come in?** The spec doesn't say. We take CSV with a header, whose cells are whole numbers, decimals, dates or empty. A field of free text is refused.
- **How wide is the plain layout?** CSV declares no widths, so we take it to be 8 bytes for each field.
- **Should an update choose the layout again?** We assume not, since that would rewrite every row. So enough oversized updates can make a file larger than the plain layout, until it's unpacked and packed again. `set` and `report` say when that has happened.
- **Should rows have a checksum?** They have none, so one flipped bit on the disk can read back 2 as 18, with no warning. One for each block of rows would catch that, but it changes the format, and every `get` and `set` would have to check a block.
- **Is it enough for a decimal to keep its value, and not its spelling?** We assume so. But one stray `0.30000000000000004` gives its whole field 17 places, and then the file is refused at the first price above 92.23, and not at the stray. The side table could hold such cells with their own places instead.
- **Should a field's type be declarable?** It's learned from the cells, so a `forecast` field that's empty at packing can never be `set` to 1.5 or a date.
- **Should a command give up waiting for another?** It waits for ever and says nothing, so a long `unpack` that's piped into a loop of `set` hangs. A time limit would end that, but would also fail a `set` that's just waiting for a long `pack`.
- **Should the sample grow with the width of the rows?** It's 32 MB, and a code table lists only values that are in it. So 60,000 product codes take 2 bytes each in a file of 10 fields, and 8 in one of 200. A larger sample would take more memory.
- **Should Ctrl-C clean up?** Stopping `pack` or `unpack -o` leaves a hidden `.NAME.….saving~` file, up to the size of the output, until the next save to that name.

## Rules that must always hold
1. Every value reads back exactly as I gave it, including missing values and outliers, apart from zeros that fill out its decimal places. One that couldn't is refused.
2. An ordinary value is never mistaken for the exception marker, or for a missing value.
3. Packing never gives me a larger file than the plain layout would, counting padding, code tables and the side table.
4. The size in the report is the size of my file.
5. An update changes the values that I named, and no others.
6. A crash, or another command at the same time, never leaves me half an update or half a file.
7. If another program writes over a file while I'm reading it, I get an error and not a mix of the two.

## Other rules
- A field keeps the most decimal places that any of its cells has, up to 18, so 19.9 beside 19.99 reads back as 19.90. `set` refuses more places than that.
- `007`, `+7` and `-0` are refused, since they wouldn't read back that way. So are `NA`, `1e3`, spaces around a value, and dates mixed with numbers.
- Quotes around cells, CR LF and a byte-order mark are accepted, and aren't kept.
- A blank line is a missing value in a file with one field, and an error in any other.
- The header is one line, and no two fields may have the same name. The first line is always taken as the header, even if it's all numbers.
- A field whose values are all missing holds whole numbers.
- The CSV has to be a regular file and not a pipe, because it's read more than once.
- Every field takes at least a byte, even if it's constant, so that it can be updated.
- The plain layout wins a tie. It has the same header, and two numbers that look like its reserved codes go to its side table.
- A cell keeps its entry in the side table after it gets a value that fits, and uses it again later. The report counts entries, and its `exceptions` column is as of packing.
- `set` and `pack` wait for other commands that have the packed file open, so don't pipe a long `unpack` into a loop that updates the same file.
- A change by another program is noticed by the file's size and time, so `touch` counts as one, and a write that keeps both doesn't. The exit code is 2, and the rows that were printed before it are right. Renaming a new file over it doesn't disturb a reader.
- A `set` that ends with a disk error may still have taken effect, as a whole. If it was cut short, the report counts its entries, but the total is the file's size as it is.

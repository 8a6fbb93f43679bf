# Notes

## Rules that must always hold
1. Every value reads back exactly as I gave it or set it, including missing values and outliers, and one that couldn't is refused. Only without `--text` may zeros fill out its decimal places.
2. A number, a text, a missing value and the exception marker are never taken for one another, nor one text for another. So with `--missing`, only a missing value is printed as my bare word.
3. Packing never gives me a larger file than the plain layout would, counting checksums, padding, code tables, the side table and text.
4. The size in the report is the size of my file.
5. An update changes the values that I named, and no others.
6. A crash, or another command at the same time, never leaves me half an update, half a file or a wrong text.
7. If another program writes over a file while I'm reading it, I get an error and not a mix of the two.
8. A damaged file, or one that joins two packs at any place, never gives me a wrong value, text or row as if it were right, and `set` never makes it look sound. The exceptions are any damage to a file from before checksums, and a join of files from before fingerprints.
9. A sound file is never called damaged, even after a crash during `set`.
10. The same damage always gets the same message: `get` and `unpack` name the earliest among the rows that I asked for.
11. `pack` never replaces my other data: only an empty file, or one that begins with a packed file's mark.
12. No message or help is written to a regular file that the command reads or would replace. If the command line is wrong or asks for help, that's any regular file that an argument names. A panic's report, which only a bug can cause, is the exception.

## Other rules

### Reading the CSV
- The CSV has to be a regular file and not a pipe, because it's read more than once.
- The header is one line, and no two fields may have the same name.
- Quotes around cells, CR LF and a byte-order mark are accepted, and aren't kept. A CR at the very end ends the last line.
- A blank line is a missing value in a file with one field, and an error in any other.
- Without `--text`, a field keeps up to 18 decimal places. A cell that doesn't fit at another's places is refused along with the first cell that has the field's most.
- Without `--text`, `007`, `+7`, `-0`, `NA`, `1e3`, spaces around a value, and dates mixed with numbers are refused. The refusal of a cell suggests `--text`. That of a line with too many or too few cells doesn't.
- The 1,000 bytes of a value are counted without the quotes around it, and with a doubled quote as one. They don't limit the fields' names.

### The layout and the report
- The same CSV and options always give the same file.
- Every field takes at least a byte, even if it's constant, so that it can be updated.
- The plain layout wins a tie. It has the same header, and two numbers that look like its reserved codes go to its side table.
- A text that the sample missed goes to the side table, like a number that it missed, while such cells are no more than one for each 4,096 rows. Beyond that, all of them get codes, and planning takes another pass.
- The report counts entries in the side table, even those of a `set` that was cut short, and its `exceptions` column is as of packing. Its `text` line counts each text with its length. Checksums count as overhead.

### Updates
- A cell keeps its entry in the side table after it gets a value that fits, and uses it again later. A cell that's set to an added text always takes an entry.
- `set` uses a text again if its field was packed with it, or if any update has added it. Any other is added to the file, and may stay there even if the `set` is cut short.
- A `set` that ends with a disk error may still have taken effect, as a whole. If it was cut short and its record in the file is then damaged, the row reads as all old or all new, or is refused.

### Damage
- A range of damaged rows is named whole, even if it begins before the rows that were asked for. Within one row, a damaged block comes before a damaged text, and texts go by the order of the fields.
- Damage to an entry that an update added can cost a second block, if the entry now seems to belong there.
- Packed texts are checked 64 at a time, and an added one by itself. Damage costs the rows that have those texts.
- `set` can replace a damaged text, but not a value in a damaged block. It's refused if it meets damage as it looks for a new text, or if it would leave a damaged text in its row. In a file from before fingerprints, it may leave one.
- If a file has lost whole entries that updates added, that's noticed only when their rows are read.
- Two packs of the same CSV and options count as one, so a join of them is refused only where their updates clash. Each row that's printed is whole, from one or the other.

### Other commands and programs
- A command that has waited a second for its turn says so once on standard error, and it never gives up. So don't pipe a long `unpack` into a loop that updates the same file.
- Beside readers of up to three seconds, `set` or `pack` gets its turn in about that time. Beside longer ones that overlap, it may take up to five times as long as one of them does.
- New readers stop holding back for an update within a second while any reader is overdue, since that one may depend on them. A reader is overdue once it has had the file for three seconds and a quarter of the update's wait. So an `unpack` that's piped into a loop of `get`s pauses for about five seconds when an update arrives, and then finishes ahead of it.
- A reader needs no right to write. A command that's killed holds nobody up, and one that's suspended while it waits does so for a second at most.
- Where the file system has no separate locks on ranges of bytes, as on NFS, commands still take turns, but readers don't hold back. Nor do those of older versions.
- A change by another program is noticed by the file's size and time, so `touch` counts as one, and a write that keeps both doesn't. The exit code is 2, and the rows that were printed before it are right. Renaming a new file over it doesn't disturb a reader.
- SIGINT, SIGTERM and SIGHUP end `pack` and `unpack -o` by that signal, with no temporary file left. The earlier output stays, unless the new one was already complete. A sync that's under way finishes first, and a signal that was ignored at startup stays ignored. SIGKILL or a crash can leave a hidden `.NAME.….saving~` until the next save to that name.

### Arguments and output
- The argument after `--missing` is always its word, even if it's `--` or looks like an option. If the option is given twice, the last one counts.
- For rule 12, an argument names a file by itself, or as the VALUE of `--name=VALUE` or `-oVALUE`. A bad word for `--missing`, and a change without `=`, count as a wrong command line. Dropping a message doesn't change the exit code, but help that's withheld exits with 1.
- A command that prints is refused with exit code 1 if standard output is the file that it reads. `set`, `pack -q` and `unpack -o` print nothing, so they go ahead. `pack`'s report is dropped if standard output is the file that it replaces.
- `pack` looks at the file that it would replace before it reads the CSV, and again just before it replaces it, so only a file that arrives in that last instant is still replaced. A file that it can't read is left alone, with exit code 2.

# Notes

## Open questions
- **Should `set` go ahead on a row that keeps a damaged text?** A text from another pack can't be told from one with a flipped bit, and `set` has to refuse a row that mixes two packs. So in a file with a fingerprint it's refused unless it replaces every damaged text in the row. In older files it goes ahead.

## Rules that must always hold
1. Every value reads back exactly as I gave it, including missing values and outliers, apart from zeros that fill out its decimal places. One that couldn't is refused. With `--text`, every cell reads back as I wrote it or set it, with no zeros added. A missing value is printed as an empty cell, or as my word if I give `--missing`.
2. An ordinary value is never mistaken for the exception marker, or for a missing value. A text is never taken for a number, a missing value or another text. So with `--missing`, only a missing value is printed as my bare word.
3. Packing never gives me a larger file than the plain layout would, counting checksums, padding, code tables, the side table and text.
4. The size in the report is the size of my file.
5. An update changes the values that I named, and no others.
6. A crash, or another command at the same time, never leaves me half an update, half a file or a wrong text.
7. If another program writes over a file while I'm reading it, I get an error and not a mix of the two.
8. A damaged file never gives me a wrong value or text as if it were right, and `set` never makes damage look sound. Files from before checksums are the exception.
9. A sound file is never called damaged, even after a crash during `set`.
10. A file never gives me a row that mixes two packs, wherever they're joined. Files from before fingerprints are the exception.
11. `pack` never replaces my other data: only an empty file, or one that begins with a packed file's mark.
12. No message or help is written to a regular file that the command reads or would replace. If the command line is wrong or asks for help, that's any regular file that an argument names. A panic's report, which only a bug can cause, is the exception.
13. The same damage always gets the same message: `get` and `unpack` name the earliest among the rows that I asked for.

## Other rules
- Without `--text`, a field keeps up to 18 decimal places. A cell that doesn't fit at another's places is refused along with the first cell that has the field's most.
- Without `--text`, `007`, `+7` and `-0` are refused, since they wouldn't read back that way. So are `NA`, `1e3`, spaces around a value, and dates mixed with numbers. The refusal of a cell suggests `--text`. That of a line with too many or too few cells doesn't.
- Quotes around cells, CR LF and a byte-order mark are accepted, and aren't kept.
- A blank line is a missing value in a file with one field, and an error in any other.
- The argument after `--missing` is always its word, even if it's `--` or looks like an option. If the option is given twice, the last one counts.
- The header is one line, and no two fields may have the same name. The first line is always taken as the header, even if it's all numbers.
- The CSV has to be a regular file and not a pipe, because it's read more than once.
- Every field takes at least a byte, even if it's constant, so that it can be updated.
- The plain layout wins a tie. It has the same header, and two numbers that look like its reserved codes go to its side table.
- A cell keeps its entry in the side table after it gets a value that fits, and uses it again later. The report counts entries, and its `exceptions` column is as of packing.
- `set` and `pack` wait for other commands that have the packed file open, and readers wait for them. After a second, a command says so once on standard error, and it never gives up. So don't pipe a long `unpack` into a loop that updates the same file.
- While `set` or `pack` waits for readers, new readers hold back, so it gets its turn once the present ones end. They stop holding back within a second while any reader is overdue, since that one may depend on them. A reader is overdue once it has had the file for three seconds and a quarter of the update's wait.
- A reader needs no right to write. A command that's killed holds nobody up, and one that's suspended while it waits does so for a second at most.
- Where the file system has no separate locks on ranges of bytes, as on NFS, commands still take turns, but readers don't hold back. Nor do those of older versions.
- A command that prints is refused with exit code 1 if standard output is the file that it reads. `set`, `pack -q` and `unpack -o` print nothing, so they go ahead.
- A message that rule 12 keeps out of a file is dropped, and the exit code stays. So is `pack`'s report, if standard output is the file that it replaces.
- An argument names a file by itself, or as the VALUE of `--name=VALUE` or `-oVALUE`. A bad word for `--missing`, and a change without `=`, count as a wrong command line.
- `pack` looks at the file that it would replace before it reads the CSV, and again just before it replaces it. Only the five marks in README.md count. A file that it can't read is left alone, with exit code 2.
- SIGINT, SIGTERM and SIGHUP end `pack` and `unpack -o` by that signal, with no temporary file left. The earlier output stays, unless the new one was already complete. A sync that's under way finishes first, and a signal that was ignored at startup stays ignored. SIGKILL or a crash can leave a hidden `.NAME.….saving~` until the next save to that name.
- A range of damaged rows is named whole, even if it begins before the rows that were asked for. Within one row, a damaged block comes before a damaged text, and texts go by the order of the fields.
- `set` is refused for any row of a damaged block, even if it would replace the damaged value.
- Damage to an entry that an update added can cost a second block, if the entry now seems to belong there.
- A change by another program is noticed by the file's size and time, so `touch` counts as one, and a write that keeps both doesn't. The exit code is 2, and the rows that were printed before it are right. Renaming a new file over it doesn't disturb a reader.
- A `set` that ends with a disk error may still have taken effect, as a whole. If it was cut short, the report counts its entries, but the total is the file's size as it is. If its record in the file is then damaged, the row reads as all old or all new, or is refused.
- The 1,000 bytes of a value are counted without the quotes around it, and with a doubled quote as one. They don't limit the fields' names.
- A CR at the very end of the CSV ends its last line, with or without `--text`.
- `set` uses a text again if its field was packed with it, or if any update has added it. Any other is added to the file, and stays there when no cell has it any more. A `set` that's cut short may leave such a text too.
- A cell that's set to an added text always takes an entry in the side table.
- Packed texts are checked 64 at a time, and an added one by itself. Damage costs the rows that have those texts, and the first such row is named. `set` can replace a damaged text, but is refused if it meets damage as it looks for the new one. In a file with a fingerprint, it's also refused if it would leave one in its row.
- The same CSV and options always give the same file. So two packs of it count as one, and a join of them is refused only where their updates clash. Each row that's printed is whole, from one or the other.
- The report's `text` line counts each text with its length. The checksums of packed texts count as overhead.
- A text that the sample missed goes to the side table, like a number that it missed, while such cells are no more than one for each 4,096 rows. Beyond that, all of them get codes, and planning takes another pass.

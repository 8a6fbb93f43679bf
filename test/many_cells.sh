#!/bin/sh
# Reads and updates a file of a hundred million rows of 43 fields, whose last cells are numbered
# past 2^32. It's stretched from a file of one row, so it's sparse, and every cell starts as 0. Only
# the blocks that are used are given their checksums.
# slow/many_cells.sh packs a real one.
set -eu

{ seq -s , -f 'f%g' 0 42; yes 0 | head -n 43 | paste -s -d , -; } > one.csv
"$PROGRAM" pack one.csv wide.rows > report
grep -q '1 x 43, with 0 of padding' report

write_at() { dd of=wide.rows bs=1 seek="$1" conv=notrunc status=none; }
crc32() { gzip | tail -c 8 | head -c 4; }

# The header has its size at offset 8, the count of rows at 16 and the plain layout's size at 24. It
# ends with the CRC-32 of the rest.
checked=$(($(od -A n -t u4 -j 8 -N 4 wide.rows) - 4))
printf '\000\341\365\005' | write_at 16
printf '\000\130\146\002\010' | write_at 24
head -c $checked wide.rows | crc32 | write_at $checked

# A block has 48 rows and a seal of 16 bytes. The seals follow the slot, which has room for 87 patches.
seals_at=$((checked + 4 + 12 + 87 * 24))
truncate -s +$((99999999 * 43 + 99999999 / 48 * 16)) wide.rows
size=$(wc -c < wide.rows)

# Prints a row's cells that aren't 0.
nonzero() {
  "$PROGRAM" get wide.rows "$1" |
    awk -F , 'NR == 2 { for (i = 1; i <= NF; i++) if ($i != "0") printf "f%d=%s ", i - 1, $i }'
}

# A block's checksum goes on from the header's.
zeros_sum() { { head -c $checked wide.rows; head -c "$1" /dev/zero; } | crc32; }

# The numbers of these two cells are the same in their low 32 bits.
last=4299999999
twin=$((last - 4294967296))
zeros_sum $((16 * 43)) | write_at $((seals_at + last / 43 / 48 * 16))
zeros_sum $((48 * 43)) | write_at $((seals_at + twin / 43 / 48 * 16))
"$PROGRAM" set wide.rows $((last / 43)) f$((last % 43))=-1 f0=7
"$PROGRAM" set wide.rows $((twin / 43)) f$((twin % 43))=-2
[ "$(nonzero $((last / 43)))" = "f0=7 f42=-1 " ]

# The second update of the last cell finds its entry, so there are only two, of 13 bytes each.
"$PROGRAM" set wide.rows $((last / 43)) f42=-3
[ "$(nonzero $((last / 43)))" = "f0=7 f42=-3 " ]
[ "$(nonzero $((twin / 43)))" = "f$((twin % 43))=-2 " ]
[ "$(wc -c < wide.rows)" -eq $((size + 26)) ]

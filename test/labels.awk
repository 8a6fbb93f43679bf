# Changes the sales that sales.awk prints as R might have: awk -v unknown=ROW -f labels.awk
BEGIN { FS = OFS = "," }
NR > 1 {
  for (field = 1; field <= NF; field++) if ($field == "") $field = "NA"
  $3 = "S" $3
  if (NR - 2 == unknown) $1 = "unknown"
}
{ print }

# Prints made-up sales records: awk -v rows=1000 -f sales.awk
BEGIN {
  srand(1)
  print "sale,day,store,product,units,price,discount,till_time"
  for (row = 0; row < rows; row++) {
    day = int(row / rows * 1008)  # Three years, of months of 28 days.
    store = int(rand() * 200)
    product = int(30000 * rand() ^ 3)
    luck = rand()
    units = luck < 0.001 ? 300 + int(rand() * 90000) : luck < 0.01 ? "" : 1 + int(40 * rand() ^ 4)
    cents = rand() < 0.0005 ? int(rand() * 5000000) : 49 + 50 * (product % 240)
    printf "%d,%d-%02d-%02d,%d,4%06d%06d,%s,%d.%02d,%s,%d\n",
      500000000 + row,
      2024 + int(day / 336), 1 + int(day / 28) % 12, 1 + day % 28,
      1000 + store * store * 37,
      product * 31 % 999983, product * 7919 % 999983,
      units,
      int(cents / 100), cents % 100,
      rand() < 0.7 ? "" : 5 * int(rand() * 11),
      21600 + 300 * int(rand() * 200)
  }
}

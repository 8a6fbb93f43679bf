# Notes

## Open questions
- **What form do the records come in?** The spec doesn't say. We take CSV with a header, whose cells are whole numbers, decimals, dates or empty. A field of free text is refused.
- **How wide is the plain layout?** CSV declares no widths, so we take it to be 8 bytes for each field.
- **Should an update choose the layout again?** We assume not, since that would rewrite every row. So enough oversized updates can make a file larger than the plain layout, until it's unpacked and packed again.

## Rules that must always hold
1. Every value reads back exactly as I gave it, including missing values and outliers. One that couldn't is refused.
2. An ordinary value is never mistaken for the exception marker, or for a missing value.
3. Packing never gives me a larger file than the plain layout would, counting padding, code tables and the side table.
4. The size in the report is the size of my file.
5. An update changes the values that I named, and no others.
6. A crash, or another command at the same time, never leaves me half an update or half a file.

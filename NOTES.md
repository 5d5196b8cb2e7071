# Notes

## Rules that must always hold
These hold with or without `--grade`, unless they say otherwise.

1. Nobody is counted as fitted unless one size is within the allowance at all four measurements.
2. The counts are exactly those of checking each body by hand, in whole millimeters.
3. A size that I locked is in the chart, exactly as I gave it.
4. Bust, waist and hip never shrink from one size to the next.
5. I never get more sizes than I can afford.
6. Being too tight is worse than being too loose by the same amount.
7. No body in my file is skipped or rounded. A row that can't be read stops the run.
8. Nobody is left out while I have a size to spare and there's room for her. In a graded chart,
   there's room if continuing its steps from either end, within my budget, would fit her.
9. Making room never lowers the number fitted.
10. No line of my file is swallowed by another row without my being told.
11. In a graded chart, each size differs from the one before by exactly the printed steps, and a
    step that I gave is never changed.
12. A file in centimeters gives the same report as the same bodies in millimeters.
13. Without `--grade`, no unlocked size could move by itself to suit its wearers better, or be
    exchanged for the offer to fit more people.
14. Asking for one more size gains at least what the report promised.

## Other rules
- A length is from 1 to 65,535 mm, and an allowance from 0 to 65,535, as vector lanes have 16 bits.
- The back isn't a girth, so it may shrink from one size to the next.
- One set of allowances serves everybody. It may allow more tightness than looseness, and tightness
  still counts for more when two fits are compared.
- Scoring may skip work that can't change the answer: bodies whose busts are out of range, sizes
  that were scored already, and gaps in which no size could win.
- A body that's exactly at the edge of an allowance fits.
- The file's first line names its columns, in any order and any case. Each measurement has to be
  named just once, but other columns may share a name.
- The separator is a comma, semicolon, tab or bar, whichever splits the first line into those names.
- Warnings come after the report, so a run whose output is lost gives only that error. They're in
  the order of README.md. A body's line is the one on which its row begins, and empty lines are
  counted.
- Only LF and CR LF end a line. A lone CR stops the run outside quotes, and is text inside them.
- An empty line isn't a row, and is passed over. A row of spaces or of empty cells stops the run.
- The other columns have to be valid CSV too, so an unquoted `5'6"` stops the run.
- Fitting more people comes first, and comfort second. For comfort, a millimeter of tightness counts
  as three of looseness, so a size leans toward its larger wearers.
- Without `--grade`, of two candidates that fit equally many people, the roomier is taken. With 200
  or fewer poorly served, a full search replaces that offer only with one that fits more people,
  which is placed for their comfort.
- Without `--grade`, of two equally comfortable places for a size, the roomier is taken.
- Someone whom two sizes suit equally well is counted under the later.
- Without `--grade`, room is only made when no size can be added as the chart stands. It's made for
  the size that's found to fit the most people, and the others move no more than they must before
  they're settled.
- Without `--grade`, when a size gives way, the fewest added sizes are preferred.
- Locks may be given in any order. They're refused if one is repeated, or if no order keeps their
  girths from shrinking. A locked size stays even if it fits nobody.
- Candidates come from the bodies, and are sampled if a step has over 4,096. The same file and
  options always give the same chart.
- A poorly served body is described by where it misses the closest size, with tightness counting
  triple. It's larger or smaller than the chart if all three girths are, and one of them doesn't
  fit.
- Shares are rounded down, so 100.0% means everybody.

## Other rules for `--grade`
- A step is digits, with a minus sign only for the back, or `any` in lower case.
- Every refusal of the locks names `--grade`, even if they're repeated, crossed or too many.
- Locks with equal girths go in order of rising back, unless the back's step is given as negative.
- Unless the locks leave few charts to try, a longer chart is only taken if it fits more people.
  It's placed for comfort by moving its sizes and open steps together, as far as each person still
  fits the size that she's counted under.
- For a chart of one size with open steps, the offer is the very best size at either end. On a large
  survey that search may be cut short, and then it's the best that was found.
- When I ask for one more size, the unlocked sizes and the open steps may all change.

## Other rules for `--cm`
- A length may have any number of leading zeros, and of zeros after its first decimal place.
- A comma in a length is always the decimal mark, so `1,200` is 1.2 cm.
- Where commas separate the cells, an unquoted `92,5` is two cells. If that gives its row more cells
  than the first line has, the run stops with the usual error for such a row.

# Notes

## Open questions
- **Does a lone CR end a line?** It's taken not to, as in the line numbers of errors, so only LF and
  CR LF do. Outside quotes a lone CR stops the run. Inside a quoted cell it's text and gets no
  warning, though some editors show it as a new line.

## Rules that must always hold
1. Nobody is counted as fitted unless one size is within the allowance at all four measurements.
2. The counts are exactly those of checking each body by hand, in whole millimeters.
3. A size that I locked is in the chart, exactly as I gave it.
4. Bust, waist and hip never shrink from one size to the next.
5. I never get more sizes than I can afford.
6. Being too tight is worse than being too loose by the same amount.
7. No body in my file is skipped or rounded. A row that can't be read stops the run.
8. Nobody is left out while I have a size to spare and there's room for her.
9. Making room never moves a locked size, and never lowers the number fitted.
10. No line of my file is swallowed by another row without my being told.

## Other rules
- A length is from 1 to 65,535 mm, and an allowance from 0 to 65,535, as vector lanes have 16 bits.
- The back is a length, nape to waist. It isn't a girth, so it may shrink from one size to the next.
- One set of allowances serves everybody. It may allow more tightness than looseness, and tightness
  still counts for more when two fits are compared.
- Scoring may skip work that can't change the answer: bodies whose busts are out of range, sizes
  that were scored already, and gaps in which no size could win.
- A body that's exactly at the edge of an allowance fits.
- The file's first line names its columns, in any order and any case. Each measurement has to be
  named just once, but other columns may share a name. `-` as the file reads standard input.
- The separator is a comma, semicolon, tab or bar, whichever splits the first line into those names.
- Warnings come after the report, so a run whose output is lost gives only that error. A body's line
  is the one on which its row begins, and empty lines are counted.
- An empty line isn't a row, and is passed over. A row of spaces or of empty cells stops the run.
- The other columns have to be valid CSV too, so an unquoted `5'6"` stops the run.
- Fitting more people comes first, and comfort second. For comfort, a millimeter of tightness counts
  as three of looseness, so a size leans toward its larger wearers.
- Of two candidates that fit equally many people, the roomier is taken.
- Someone whom several sizes fit is counted under the most comfortable, or the later if they tie.
- Room is only made when no size can be added as the chart stands. It's made for the size that's
  found to fit the most people, and the others move no more than they must before they're settled.
- Asking for one more size gains at least what the report promised, and the other sizes may move.
- Locks may be given in any order. They're refused if one is repeated, or if no order keeps their
  girths from shrinking. A locked size stays even if it fits nobody.
- Candidates come from the bodies, and are sampled if a step has over 4,096. Every body is always
  counted, and the same file and options always give the same chart.
- A poorly served body is described by where it misses the closest size, with tightness counting
  triple. It's larger or smaller than the chart if all three girths are, and one of them doesn't fit.
- The ten commonest shapes are listed, and the rest share a line.
- Shares are rounded down, so 100.0% means everybody.

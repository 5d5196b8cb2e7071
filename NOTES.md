# Notes

## Open questions
- **Is "back" a length?** It's taken as the back length, nape to waist. So it isn't a girth, and it
  may shrink from one size to the next.
- **Is there one set of allowances for everybody?** That's assumed: a tight and a loose allowance
  for each measurement, and not for each body or size.
- **May she allow more tightness than looseness?** She may. Her allowances are used as given, and
  tightness still counts for more when two fits are compared.
- **May the other sizes move to make room for "one more size"?** They don't. The gain is that of
  adding a size to the chart as it's printed.

## Rules that must always hold
1. Nobody is counted as fitted unless one size is within the allowance at all four measurements.
2. The counts are exactly those of checking each body by hand, in whole millimeters.
3. A size that I locked is in the chart, exactly as I gave it.
4. Bust, waist and hip never shrink from one size to the next.
5. I never get more sizes than I can afford.
6. Being too tight is worse than being too loose by the same amount.
7. No body in my file is skipped or rounded. A row that can't be read stops the run.

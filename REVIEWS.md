# Reviews

## 2027-01-07, at 030ba14

Two bugs, both in how a chart is chosen without `--grade`. I saw no wrong count, moved lock or panic.

### What I tried
- 20,000 drawn surveys of 1 to 60 bodies, with locks, grades, ties, and lengths and allowances at
  their limits. Each report was recounted, and compared with the run in centimeters and the run with
  one more size. Graded charts and refusals were compared with a list of every chart, where there
  are few, and comfort with the sizes nearby.
- 600 surveys built from a known chart, and 1,000 from examples/make_bodies.py.
- Odd files: a byte-order mark, CRs, stray quotes, other encodings, a repeated heading, a file cut
  short, links, pipes, the program's own output, and a full disk.
- A million bodies (7 s, or 20 s with `--grade any`), the largest `--sizes`, and one core against
  four.

### Bugs
**1. A size isn't where it's most comfortable for its wearers.**

    printf 'bust,waist,hip,back\n935,735,990,385\n980,790,1040,420\n970,825,1000,430\n940,780,1010,390\n' | tmp/main -

- Right answer: size 1 is 940,780,1010,390, given that the first and last bodies are its wearers.
  README.md says that "a size is moved to where it's most comfortable for its wearers". That size is
  closer to both at all four measurements, is tight on neither, and keeps the order. Locking it
  beside the same size 2 still fits all four.
- What it did: size 1 is 975,785,1040,410, which is 35 and 40 mm too large at their busts.
- It can also leave a size tight. With the bodies 970,750,1075,410 and 945,745,1090,455 and
  940,785,1025,395, size 1's hip is 1065. That's 25 mm tight on its only wearer, and 1075 is allowed.
- With the default options and `make_bodies.py COUNT SEED` for seeds 1 to 200, some size could move
  by itself to suit its wearers better in 36 surveys of 20 bodies, 68 of 200, 13 of 1,000 and none
  of 5,000.

**2. The chart keeps a size that fits fewer people than the one that its own report offers.**

    printf 'bust,waist,hip,back\n870,705,935,390\n1005,810,1095,435\n915,730,980,405\n' | tmp/main - --sizes 1

- Right answer: 2 of 3 fitted, by 910,730,980,405. SPEC.md says that the command "swaps sizes to
  cover more people". README.md allows that a better chart may exist, but this one is a single swap
  away, for a size that the program has found and printed.
- What it did: it chose 1005,810,1095,435 and fitted 1 of 3. Then it said "One more size would fit
  another 2 people", and offered 910,730,980,405.
- It happens with the default options too. For `make_bodies.py 200 150`, size 8 fits 6 people and the
  offer fits 7 new ones. Locking the offer in its place fits 138, where the chart fits 137.
- For seeds 1 to 200, swapping the offer in gained one person in 8 surveys of 50 bodies and 3 of 200,
  and in none of 20, 1,000 or 5,000.

### For the owner to decide
README.md or NOTES.md allows each of these, but each could hurt.
- **"Nobody new" is said with sizes to spare, though a chart could fit everybody.** The bodies
  965,725,995,385 and 955,800,1080,405 and 895,765,1020,445 get one size of the eight, 2 of 3 fitted,
  and "One more size would fit nobody new, as girths may not shrink between sizes". `--grade any`
  fits all three, with girths in order. Should room include splitting a size's wearers between two?
- **A file in the wrong unit can pass without a warning.** With `--cm`, the millimeters
  `900,700,1000,400` give a bust of 9000, and the inches `36,28,39,16` give one of 360. Should very
  large bodies get a warning, as small ones do?
- **An unquoted decimal comma can shift a row's cells without a warning,** if the row also leaves
  out its last cell. With `--cm` and the columns `bust,waist,hip,back,note`, the row
  `92,74,100,50,41` means a hip of 100.5 and a back of 41, and is read with a back of 50.
- **A survey converted from inches is refused** with `--cm`, as 36.5 inches is 92.71 cm. This is the
  open question in NOTES.md.
- **A large budget is slow, and prints nothing meanwhile.** `--sizes 1000` on 50,000 bodies took 77 s
  without `--grade`. README.md only warns of this for graded charts.

## 2027-01-07, at 10a20b2

One more bug, again in how a chart is chosen without `--grade`. The code hasn't changed since the
review above, so its two bugs stand. I saw no wrong count, panic or run of minutes.

### What I tried
- One change at a time to surveys of 6 to 1,000 bodies: an odd or mistyped row, every row twice,
  sorted rows, wider allowances, and locking a size from the program's own chart.
- Surveys of two groups, such as adults with children or dolls, and graded charts with empty sizes.
- Allowances of 0, of 65,535 and on one side only, on up to 50,000 bodies with up to 40 sizes, graded
  or not. The slowest run took 4 s.
- On 200 surveys, each budget from 1 to 10, 30 to 39 and 63 to 66. Every promised gain was delivered,
  and no chart grew longer without fitting more people.
- Ungraded offers against an exact search for the best size that could be added.
- Repeated, misspelled and extreme options, mistyped locks, and rows that only resemble bodies.
- The program under valgrind, which has no AVX-512. Nine reports were the same to the byte.

### Bug
**3. One odd body can shut most of the others out of the chart, while sizes go unused.**

    printf 'bust,waist,hip,back\n900,720,980,400\n960,780,1040,400\n1020,840,1100,400\n1080,900,1160,400\n8400,660,920,400\n' | tmp/main -

- Right answer: at least 4 of 5 fitted. Without the last row, whose bust has a zero too many, the
  program fits all four with 940,770,1030,400 and 1060,890,1150,400. That chart is just as valid with
  the row, and `--grade any` fits four too. SPEC.md says that the command "adds and swaps sizes to
  cover more people", and NOTES.md that "fitting more people comes first".
- What it did: it fitted 2 of 5 with 900,710,970,400 and 8400,710,970,400, and left six sizes unused.
  It said "One more size would fit nobody new", and gave no warning. `--sizes 1000` fits no more.
- It doesn't take a typo. `make_bodies.py 6 1` gets 6 of 6 fitted. Add the very full-busted
  1400,700,1050,430, and it gets 3 of 7.
- In `make_bodies.py 20 10`, type line 20's bust as 9080 for 908. Five sizes then fit 12 of 20, where
  the other 19 alone are all fitted. README.md says that the search was up to 10% short with 20
  bodies, and this is 37%.
- With a zero added to one random girth, and seeds 1 to 200, fewer people were fitted than with that
  row deleted in 41 surveys of 10 bodies, 24 of 20, 8 of 50, and none of 200 or 1,000. Narrow
  allowances make it commoner: 111 surveys of 10 bodies, with `--bust 10,20 --waist 10,25
  --hip 10,25 --back 10,15`.
- The review above left "nobody new" to the owner, where it cost one person, and rule 8 does hold
  here as README.md defines room. I count this as a bug since one more row loses several people who
  were fitted without it, for the sake of a size that fits only that row.

### For the owner to decide
README.md or NOTES.md allows each of these, but each could hurt.
- **The gain from one more size can be far too low,** so she may decide against a size that's worth
  drafting. For `make_bodies.py 20 19` with `--sizes 3`, it says 1 person. Adding 1020,865,1108,415 to
  that chart fits 3 more, and `--sizes 4` fits 4 more. With the default options, `200 32` says 5, and
  813,656,903,392 fits 8. A better offer existed in 12 of 60 surveys of 200 bodies. Should the report
  say "at least", or the offer be the very best?
- **A code for "not measured" gets a size of its own, with no warning.** With 8 rows of
  9999,9999,9999,9999 added to 200 bodies, one of the eight sizes went to them in 48 of 50 surveys.
  The warning about very large bodies that's asked about above would catch this.
- **A mistyped lock gets no warning, and can ruin the chart.** `make_bodies.py 200` gets 141 fitted.
  With `--lock 920,1000,740,410`, whose waist and hip are swapped, it gets 12 and "nobody new". The
  lock's row does show 0 people. Should a lock that fits nobody get a warning?
- **A graded chart can settle on the smaller of two groups.** Take `make_bodies.py 1000 1`, and add
  `600 100` as children, with each length times 0.65 and rounded down. `--grade any` fits 555, with
  busts from 532 to 763. Giving it the steps that it chooses for the adults alone fits 604.
- **A graded chart can have more sizes than it needs.** For 874,674,984,409 and 1056,936,1170,423 and
  1055,852,1098,425, `--grade any` gives five sizes. Locking its own last size, 1096,936,1170,430,
  fits all three with four.

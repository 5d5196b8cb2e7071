# Reviews

## 2027-01-07, at 030ba14

Two bugs, both in how a chart is chosen without `--grade`. I saw no wrong count, moved lock or panic.

### What I tried
- 20,000 drawn surveys of 1 to 60 bodies, with locks, grades, ties, and lengths and allowances at
  their limits. Each report was recounted, and compared with the run in centimeters and the run with
  one more size. Graded charts and refusals were compared with a list of every chart, where there
  are few, and comfort with the sizes nearby.
- 600 surveys built from a known chart, and 1,000 from examples/make_bodies.py.
- Odd files: a byte-order mark, CRs, stray quotes, other encodings, a repeated heading, a file cut
  short, links, pipes, the program's own output, and a full disk.
- A million bodies (7 s, or 20 s with `--grade any`), the largest `--sizes`, and one core against
  four.

### Bugs
**1. A size isn't where it's most comfortable for its wearers.**

    printf 'bust,waist,hip,back\n935,735,990,385\n980,790,1040,420\n970,825,1000,430\n940,780,1010,390\n' | tmp/main -

- Right answer: size 1 is 940,780,1010,390, given that the first and last bodies are its wearers.
  README.md says that "a size is moved to where it's most comfortable for its wearers". That size is
  closer to both at all four measurements, is tight on neither, and keeps the order. Locking it
  beside the same size 2 still fits all four.
- What it did: size 1 is 975,785,1040,410, which is 35 and 40 mm too large at their busts.
- It can also leave a size tight. With the bodies 970,750,1075,410 and 945,745,1090,455 and
  940,785,1025,395, size 1's hip is 1065. That's 25 mm tight on its only wearer, and 1075 is allowed.
- With the default options and `make_bodies.py COUNT SEED` for seeds 1 to 200, some size could move
  by itself to suit its wearers better in 36 surveys of 20 bodies, 68 of 200, 13 of 1,000 and none
  of 5,000.

**2. The chart keeps a size that fits fewer people than the one that its own report offers.**

    printf 'bust,waist,hip,back\n870,705,935,390\n1005,810,1095,435\n915,730,980,405\n' | tmp/main - --sizes 1

- Right answer: 2 of 3 fitted, by 910,730,980,405. SPEC.md says that the command "swaps sizes to
  cover more people". README.md allows that a better chart may exist, but this one is a single swap
  away, for a size that the program has found and printed.
- What it did: it chose 1005,810,1095,435 and fitted 1 of 3. Then it said "One more size would fit
  another 2 people", and offered 910,730,980,405.
- It happens with the default options too. For `make_bodies.py 200 150`, size 8 fits 6 people and the
  offer fits 7 new ones. Locking the offer in its place fits 138, where the chart fits 137.
- For seeds 1 to 200, swapping the offer in gained one person in 8 surveys of 50 bodies and 3 of 200,
  and in none of 20, 1,000 or 5,000.

### For the owner to decide
README.md or NOTES.md allows each of these, but each could hurt.
- **"Nobody new" is said with sizes to spare, though a chart could fit everybody.** The bodies
  965,725,995,385 and 955,800,1080,405 and 895,765,1020,445 get one size of the eight, 2 of 3 fitted,
  and "One more size would fit nobody new, as girths may not shrink between sizes". `--grade any`
  fits all three, with girths in order. Should room include splitting a size's wearers between two?
- **A file in the wrong unit can pass without a warning.** With `--cm`, the millimeters
  `900,700,1000,400` give a bust of 9000, and the inches `36,28,39,16` give one of 360. Should very
  large bodies get a warning, as small ones do?
- **An unquoted decimal comma can shift a row's cells without a warning,** if the row also leaves
  out its last cell. With `--cm` and the columns `bust,waist,hip,back,note`, the row
  `92,74,100,50,41` means a hip of 100.5 and a back of 41, and is read with a back of 50.
- **A survey converted from inches is refused** with `--cm`, as 36.5 inches is 92.71 cm. This is the
  open question in NOTES.md.
- **A large budget is slow, and prints nothing meanwhile.** `--sizes 1000` on 50,000 bodies took 77 s
  without `--grade`. README.md only warns of this for graded charts.

# Reviews

## 2027-01-09, at 9907ae5
**No bug was found.**

### What was tried
- 260 generated rooms of one to six sensors, against a new model in exact fractions, each with
  `--all` in all three notations. Every row's odds, cost and table matched, as did the picks, the
  steps, the weak points and the exit code. The rooms had many ties, chances of 0 and 3.3e-20, CR LF
  line ends, and sensors with names such as `any`, `installed`, `1e-3` and `扉`.
- Edges: odds exactly at the limit, limits of 0, 1 and 1e-99, chances that add up to just 1, the
  largest costs, a seventh sensor, and 19,291 designs that all tie.
- About 120 odd or malformed chances, costs, names, formulas and files, among them 200,000 open
  brackets, UTF-16, lone CRs, the same list twice, and the report piped back in. Each was read as
  written, or refused with code 2.
- Misspelt and clashing options, a link, a pipe, a folder, and closed input and output.
- Size, with six sensors. 100 shared faults take a second or less, and 5,000 take 14 s. Plain
  `--all` is the slowest: 43 s with 3,000 faults, and 49 s with 1,000 whose chances have 17 digits.
  `--all --one-in` takes 10 s and 5 s on those. A real room is unlikely to have so many.

### For the owner to decide
None of these breaks the spec, but each could mislead a reader of the report.

1. **With `--one-in`, wiring that fails can read the same as the limit.** With `limit 0.006`, an
   installed sensor with `stuck=0.00601` shows `1 in 166`, under a limit of `0.006 (1 in 166)`. Its
   note does say `above the limit`, and the code isn't 0. The report also doesn't say that N is
   rounded down, so a committee that checks 0.006 on a calculator gets 167. See the open question in
   NOTES.md.
2. **A list that's cut short is taken as whole,** if what's left is well formed, even with no line
   end. Under `limit 1e-3`, `sensor reed cost=25 trip=0.002 stuck=0.01` isn't recommended. Without
   its last digit it is, with a miss of `0`. The report doesn't say how many shared faults it read,
   so lost lines don't show either. With `limit 1e-4`, examples/three.txt without its last two lines
   recommends `any(reed, hall)` at 5.00000e-5, though the magnet makes that 5.49975e-4.

The owner has already settled these two as they stand. This is what they can cost.

3. **One sensor under two names that look alike counts as two.** List `reed` with `stuck=0.01`, and
   again with a Cyrillic "е". Under `limit 1e-3`, `any(reed, rеed)` is recommended at 1.00000e-4,
   though the one real switch misses 100 times as often.
4. **Votes of 2 of 4 and 3 of 6 are never offered, and can't be written as installed.** Take four
   sensors with `stuck=0.01 trip=0.01`, and `limit 1e-4`. The quietest design that's offered trips
   at 1.02951e-2. A vote of 2 of 4 would miss at 3.97e-6 and trip at 5.92e-4, 17 times less.

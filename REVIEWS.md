# Reviews

## 2027-01-09, a second review, at d7f7770
**One minor bug was found,** in how names are matched. No wrong figure, pick or exit code was found
for a list as it was read.

### The bug: case tells two Turkish names apart
NOTES.md says "Case doesn't tell two names apart". That fails for names with `ı` or `İ`, such as
`kapı` (door), whose capitals are `KAPI`.

```
limit 1e-3
sensor kapı cost=25 stuck=0.01 trip=0.002
sensor KAPI cost=25 stuck=0.01 trip=0.002
```

- **The right answer** is code 2 and `line 3: the name KAPI is already taken`, as for `door` and
  `DOOR`.
- **The program** exits with 0, and recommends `any(kapı, KAPI)` at a miss of 1.00000e-4. The one
  real switch misses at 0.01, ten times the limit. `ipek` and `İPEK` count as two as well.
- It also refuses a good list. With `installed KAPI` as line 3, or a shared fault with
  `sensors=KAPI`, it exits with 2 and `no sensor above this line is named KAPI`. It should print the
  report, as it does for `door` and `installed DOOR`.

It's minor because the unsafe answer needs such a name to be listed twice.

### What was tried
This looked where the review below didn't, on the release build. The findings were then repeated on
tmp/main.

- The shorter reports, without `--all`: 1,000 generated rooms against a new exact model, with and
  without `--ties`. The counts, the line that stands for a tie, the picks, the steps, every note and
  the exit code matched. About 400 rooms had a limit that was exactly some design's odds.
- The same rooms with their lines reordered, with a fault that never happens, and with `--one-in`.
  No figure or note changed that shouldn't. Each pick and the first steps, pasted back as
  `installed`, passed with the same odds and spelling.
- 60,000 lists with one to three random typos, against a separate reader. The two agreed on which
  were mistakes, and on what the other 2,234 meant.
- Case and accents in several scripts, numbers as spreadsheets write them, each control character
  and space inside a comment, joined files, and odd file names.
- Slow non-blocking pipes, a terminal, a read error partway, signals while reading and writing, a
  file size limit, and a full or closed standard error. No cut-off run exited with 0, 1 or 4.
- Long numbers: 63 shared faults at 1e-99, chances of 2,000 digits and a limit of 10,000. Each took
  under a second, or at most 15 s and 870 MB with `--all`. README.md's times for 1,000 faults hold.

### For the owner to decide
1. **The report doesn't say that the votes and wiring are taken never to fail.** Only README.md
   does, and a committee may see just the report. examples/six.txt recommends a design at
   1.93098e-5. Add one relay that sticks at 1e-4, as a `shared` fault on all six sensors, and no
   design is within the limit. README.md doesn't mention that a relay can be listed that way.
2. **Joining two files can lose a fault in a comment.** Under `limit 1e-3`, list `reed` and `hall`
   with `stuck=0.01`, and end the file with `# new` and no line end. Join it by `cat` to a file that
   begins `shared magnet sensors=reed,hall stuck=0.01 trip=0`. `any(reed, hall)` is recommended at
   1.00000e-4, though the magnet makes that 1.00990e-2. As in point 2 of the review below, a count
   of the shared faults in the report would show it.
3. **A spreadsheet's zero is refused.** `1.00E-03` is read, but `0.00E+00` from the same column
   "isn't a chance from 0 to 1". That's safe, but NOTES.md doesn't say that a chance's exponent
   needs a minus sign.

## 2027-01-09, at 9907ae5
**No bug was found.**

### What was tried
- 260 generated rooms of one to six sensors, against a new model in exact fractions, each with
  `--all` in all three notations. Every row's odds, cost and table matched, as did the picks, the
  steps, the weak points and the exit code. The rooms had many ties, chances of 0 and 3.3e-20, CR LF
  line ends, and sensors with names such as `any`, `installed`, `1e-3` and `扉`.
- Edges: odds exactly at the limit, limits of 0, 1 and 1e-99, chances that add up to just 1, the
  largest costs, a seventh sensor, and 19,291 designs that all tie.
- About 120 odd or malformed chances, costs, names, formulas and files, among them 200,000 open
  brackets, UTF-16, lone CRs, the same list twice, and the report piped back in. Each was read as
  written, or refused with code 2.
- Misspelt and clashing options, a link, a pipe, a folder, and closed input and output.
- Size, with six sensors. 100 shared faults take a second or less, and 5,000 take 14 s. Plain
  `--all` is the slowest: 43 s with 3,000 faults, and 49 s with 1,000 whose chances have 17 digits.
  `--all --one-in` takes 10 s and 5 s on those. A real room is unlikely to have so many.

### For the owner to decide
None of these breaks the spec, but each could mislead a reader of the report.

1. **With `--one-in`, wiring that fails can read the same as the limit.** With `limit 0.006`, an
   installed sensor with `stuck=0.00601` shows `1 in 166`, under a limit of `0.006 (1 in 166)`. Its
   note does say `above the limit`, and the code isn't 0. The report also doesn't say that N is
   rounded down, so a committee that checks 0.006 on a calculator gets 167. See the open question in
   NOTES.md.
2. **A list that's cut short is taken as whole,** if what's left is well formed, even with no line
   end. Under `limit 1e-3`, `sensor reed cost=25 trip=0.002 stuck=0.01` isn't recommended. Without
   its last digit it is, with a miss of `0`. The report doesn't say how many shared faults it read,
   so lost lines don't show either. With `limit 1e-4`, examples/three.txt without its last two lines
   recommends `any(reed, hall)` at 5.00000e-5, though the magnet makes that 5.49975e-4.

The owner has already settled these two as they stand. This is what they can cost.

3. **One sensor under two names that look alike counts as two.** List `reed` with `stuck=0.01`, and
   again with a Cyrillic "е". Under `limit 1e-3`, `any(reed, rеed)` is recommended at 1.00000e-4,
   though the one real switch misses 100 times as often.
4. **Votes of 2 of 4 and 3 of 6 are never offered, and can't be written as installed.** Take four
   sensors with `stuck=0.01 trip=0.01`, and `limit 1e-4`. The quietest design that's offered trips
   at 1.02951e-2. A vote of 2 of 4 would miss at 3.97e-6 and trip at 5.92e-4, 17 times less.

# Notes

## Open questions
The spec leaves these open. Each says what the program does today.

1. **What if one fault sticks a sensor while another would trip it?** The sensor is stuck. Of the
   two ways to keep it from being both, this one never understates the odds of a missed opening.
2. **Is a tied vote a majority?** No. A majority is more than half, so the votes are 2 of 3, 3 of 4,
   3 of 5 and 4 of 6. Votes of 2 of 4 and 3 of 6 aren't among the arrangements.
3. **Does a design that ties on one of the odds and loses on the other count as beaten?** Yes.
   Designs that tie on both don't beat each other.
4. **What part does cost play?** None in which designs are unbeaten. It orders designs with the same
   odds, and the cheapest design within the limit is named even if dearer ones beat it.
5. **Does a design have to use every sensor?** No. It uses one or more.
6. **Should names that only look alike be refused?** They aren't. A Latin "a" and a Cyrillic "а" are
   two names, so a sensor that's listed under both counts as two. Allowing only one script in a list
   would stop most of that, but would refuse some honest lists.

## Rules that must always hold
1. A design above my limit for missed openings is never recommended, whatever it saves.
2. The odds are exact, shared faults included, and rounding never makes a design look safer.
3. The best tradeoffs are just the designs that nothing else beats: none is left out.
4. Every arrangement is counted, and logically identical ones are counted once.
5. A sensor appears only once in a design.
6. A sensor is never stuck and falsely tripped at once.
7. A mistake in the form of my list is refused, and never skipped or guessed at.

## Other rules that a user would notice
- A design that's exactly at the limit is within it. If the limit has more than six figures, the
  rounded odds of a design that's within it can be printed a little above it.
- If several designs within the limit trip least, the one that misses least is recommended, and then
  the cheapest. If several cost least, it's the one that misses least, and then trips least. After
  that, fewer sensors win.
- A name is made of letters, accents, digits, `-` and `_`, and has no invisible characters. Case
  doesn't tell two names apart, and sensors and shared faults can't share one.
- An exponent has one or two digits. A smaller chance can be written out in full.
- A cost may have a plus sign or an exponent, as in `2e3`, if it comes to a whole number of cents.
- A list is refused if its costs add up to more than 92,233,720,368,547,758.07.
- A line ends with LF or CR LF. A comment that runs on past any other line break is refused, since
  it could hide a sensor or a fault.
- Only the first mistake in a list is reported.

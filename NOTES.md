# Notes

## Rules that must always hold
1. A design above my limit for missed openings is never recommended or shown as a step, whatever it
   saves, even if it's installed already and costs nothing.
2. The odds are exact, shared faults included, and rounding never makes a design look safer. The
   report counts just the shared faults that went into them.
3. The best tradeoffs are just the designs that nothing else beats: none is left out.
4. Every arrangement is counted, and logically identical ones are counted once.
5. A sensor appears only once in a design.
6. A sensor is never stuck and falsely tripped at once.
7. My list is read as I wrote it. A mistake in its form is refused, and never skipped or guessed at.
   A chance that's accepted is just the number that I wrote, and what's said of today's wiring is
   true of the formula that I wrote.
8. A name means the same sensor or fault in capitals as in small letters, if its accents are kept.
9. Whatever I can spend, if a design within the limit fits that sum, so does a step that trips no
   more.
10. No fault that alone defeats today's wiring or a step goes unnamed.
11. `--one-in` changes only how figures are written. The same designs come in the same tables and
    order, with the same notes and exit code, even where two rows then read alike.

## Other rules that a user would notice
- A design uses one or more of the sensors, and needn't use them all. Votes of 2 of 4 and 3 of 6
  aren't among the arrangements, since a tied vote isn't a majority.
- A design that's exactly at the limit is within it. Rounding can blur that on the page. If the
  limit has more than six figures, a design that's within it can be printed a little above it. With
  `--one-in`, such a design never shows a smaller N than the limit's, but one that's just above the
  limit may show the same N.
- If several designs within the limit trip least, the one that misses least is recommended, and then
  the cheapest. If several cost least, it's the one that misses least, and then trips least. After
  that, fewer sensors win. In the tradeoffs, designs with the same odds are listed cheapest first.
- A name is made of letters, accents, digits, `-` and `_`, and has no invisible characters. An
  accent is a combining mark of any script, such as U+0301 or a Hindi vowel sign, so a name can
  begin with `é` though not with the mark itself. A combining dot that's directly on an `i`, `I`,
  `ı` or `İ` is part of that letter, and doesn't tell two names apart.
- No two sensors or shared faults can have the same name. Names that only look alike, such as a
  Latin "a" and a Cyrillic "а", are two names.
- In the `installed` formula, a word that's followed by `(` is a vote, and any other is a sensor.
  Votes are written in lower case, like the list's other keywords, so `ANY(a, b)` is refused.
- An exponent has one or two digits. A smaller chance can be written out in full.
- A cost may have a plus sign or an exponent, as in `2e3`, if it comes to a whole number of cents.
  A list is refused if its costs add up to more than 92,233,720,368,547,758.07.
- A line ends with LF or CR LF, though the last needs no line end. A comment that runs on past any
  other line break is refused, since it could hide a sensor or a fault.
- Only the first mistake in a list is reported. In a formula, that's the first from the left.

# Notes

## Open questions
1. **Is a name the same if its capitals drop an accent?** Greek is usually written that way, so
   `πόρτα` becomes `ΠΟΡΤΑ`, and French sometimes is. Only the dot of an `i` has been ruled on, so
   other accents still count: `πόρτα` matches `ΠΌΡΤΑ`, but `ΠΟΡΤΑ` is another name. One switch
   that's listed both ways counts as two. Ignoring accents would stop that, but would also make
   `côte` and `côté` one name.

## Rules that must always hold
1. A design above my limit for missed openings is never recommended, whatever it saves.
2. The odds are exact, shared faults included, and rounding never makes a design look safer.
3. The best tradeoffs are just the designs that nothing else beats: none is left out.
4. Every arrangement is counted, and logically identical ones are counted once.
5. A sensor appears only once in a design.
6. A sensor is never stuck and falsely tripped at once.
7. A mistake in the form of my list is refused, and never skipped or guessed at.
8. No step is above my limit, even if it's installed already and costs nothing.
9. Whatever I can spend, if a design within the limit fits that sum, so does a step that trips no
   more.
10. What's said of today's wiring is true of the formula that I wrote.
11. No fault that alone defeats today's wiring or a step goes unnamed.
12. `--one-in` changes only how figures are written. The same designs come in the same tables and
    order, with the same notes and exit code, even where two rows then read alike.
13. The report counts just the shared faults that went into its odds.
14. A name means the same sensor or fault in capitals as in small letters.
15. A chance that's accepted is read as just the number that I wrote.

## Other rules that a user would notice
- A majority is more than half, so a tied vote isn't one. Votes of 2 of 4 and 3 of 6 aren't among
  the arrangements.
- A design uses one or more of the sensors, and needn't use them all.
- A design that ties on one of the odds and loses on the other is beaten. Designs that tie on both
  don't beat each other.
- Cost plays no part in which designs are unbeaten. It orders designs with the same odds, and the
  cheapest design within the limit is named even if dearer ones beat it.
- A design that's exactly at the limit is within it. If the limit has more than six figures, the
  rounded odds of a design that's within it can be printed a little above it.
- With `--one-in`, the limit's N is rounded down like a design's. So a design that's within the
  limit never shows a smaller N than the limit's, and one that's just above it may show the same N.
- If several designs within the limit trip least, the one that misses least is recommended, and then
  the cheapest. If several cost least, it's the one that misses least, and then trips least. After
  that, fewer sensors win.
- A name is made of letters, accents, digits, `-` and `_`, and has no invisible characters. Sensors
  and shared faults can't share one. Names that only look alike, such as a Latin "a" and a Cyrillic
  "а", are two names.
- An accent is a combining mark of any script, such as U+0301 or a Hindi vowel sign. A name can
  begin with an accented letter, such as `é`, but not with the mark itself.
- Accents tell two names apart, but a combining dot that's directly on an `i`, `I`, `ı` or `İ` is
  part of that letter.
- In the `installed` formula, a word that's followed by `(` is a vote, and any other is a sensor.
  Votes are written in lower case, like the list's other keywords, so `ANY(a, b)` is refused.
- An exponent has one or two digits. A smaller chance can be written out in full.
- A cost may have a plus sign or an exponent, as in `2e3`, if it comes to a whole number of cents.
- A list is refused if its costs add up to more than 92,233,720,368,547,758.07.
- A line ends with LF or CR LF, though the last needs no line end. A comment that runs on past any
  other line break is refused, since it could hide a sensor or a fault.
- Only the first mistake in a list is reported. In a formula, that's the first from the left.

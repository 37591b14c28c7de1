# Notes

## Open questions
- **Is infinity the neighbor of the largest finite number?** SPEC.md doesn't say. The program follows IEEE 754's nextUp and nextDown, so the two are neighbors, with an infinite gap. Nothing lies beyond an infinity.
- **Where does a number that's too large land?** Read literally, "the nearest value" is always the largest finite one. The program does what IEEE 754 and real machines do: from half a gap beyond the largest finite number, it lands on infinity.

## Rules that must always hold
1. The decimal that I see is the stored value, to the last digit.
2. A number that I type lands on the nearest value that the precision can hold, and a tie goes to the even one. Switching precision never rounds it twice.
3. The neighbors that I see are the very next values, with nothing in between. A NaN has none, and nothing lies beyond an infinity.
4. The gaps, and the distance from what I typed, are exact.
5. Zeros, subnormals, infinities and NaNs are called what they are, with the right sign.
6. Flipping a bit changes that bit and no other.

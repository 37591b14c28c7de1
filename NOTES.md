# Notes

## Open questions
None.

## Rules that must always hold
1. The decimal that I see is the stored value, to the last digit.
2. A number that I type lands on the nearest value that the precision can hold, and a tie goes to the even one. Switching precision never rounds it twice.
3. The neighbors that I see are the very next values, with nothing in between. A NaN has none, and nothing lies beyond an infinity.
4. The gaps, and the distance from what I typed, are exact.
5. Zeros, subnormals, infinities and NaNs are called what they are, with the right sign.
6. Flipping a bit changes that bit and no other.
7. If my flips and steps bring me back to the bits that my number landed on, switching precision gives just what typing that number in the other precision gives.
8. Pressing `p` twice never changes a bit.
9. "Exactly what was typed" is said only of the same value with the same sign.

## Other rules
- The screen opens on 0.1 in double precision, as if it had been typed.
- The error is the stored value minus what was typed. It goes on comparing with that number after flips and steps.
- If the typed number and the stored value are zeros of different signs, the Error line reads "none: both are zero, but their signs differ", with no digits under it. A number that only rounds to zero, such as 1e-400, has its error shown as usual.
- A flip or a step that ends on the very bits that the typed number lands on in the current precision makes the value count as typed again, whatever keys led there. Every bit counts, including a zero's sign and a NaN's payload.
- Any other flip or step is an edit. Switching precision converts the edited pattern, and switching back restores every bit of it.
- Switching precision never undoes an edit, even if it lands on the typed number's bits. Nor does a step that has nowhere to go.
- A converted NaN keeps its sign and the top of its fraction, and stays quiet or signaling. If none of its set bits survive, its lowest bit is set, so that it's still a NaN.
- A typed `nan` is the quiet NaN with no payload. Words and the `e` may be in either case. Hexadecimal and digit separators are refused.
- Any character but Space or an ASCII letter begins a number, as `i` and `n` do. So `,5`, or `−1` with a typographic minus, is refused whole. A letter that isn't a shortcut does nothing.
- The two zeros aren't each other's neighbors: both lie between the smallest subnormals. A step onto zero, or a number that rounds to it, keeps its sign.
- As with IEEE 754's nextUp and nextDown, infinity and the largest finite number are neighbors, with an infinite gap.
- As in IEEE 754, a number lands on infinity from half a gap beyond the largest finite number.
- A step with no neighbor to go to does nothing.
- The cursor stops at either end. When the precision changes, it stays as far from the left of its field as it can.
- A short form such as 5.551…e-18 is cut off and never rounded. The whole number is underneath it.
- A typed number or an error that would need over 2,000 zeros is written with an exponent, still with every digit. If what was typed is thousands of places away from the stored value in size, as 1e-999999999 is from 1, the error is written as the two exact terms of a subtraction.
- On a screen that's too small for both panels, the bits scroll along with the decimals. Everything can be reached from 20 columns by 4 rows up, though a narrow screen cuts off the title's hexadecimal.
- Storing a number scrolls the decimals to the top. Other keys leave them where they are.

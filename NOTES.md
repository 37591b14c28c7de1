# Notes

## Open questions
None.

## Rules that must always hold
1. The decimal that I see is the stored value, to the last digit.
2. A number that I type lands on the nearest value that the precision can hold, and a tie goes to the even one. Switching precision never rounds it twice.
3. The neighbors that I see are the very next values, with nothing in between. A NaN has none, and nothing lies beyond an infinity.
4. The gaps, and the distance from what I typed, are exact.
5. Zeros, subnormals, infinities and NaNs are called what they are, with the right sign.
6. Flipping a bit changes that bit and no other.
7. If my flips and steps bring me back to the bits that my number landed on, switching precision gives just what typing that number in the other precision gives.
8. Pressing `p` twice never changes a bit.
9. "Exactly what was typed" is said only of the same value with the same sign.
10. Every stage of a calculation has the bits that IEEE 754 arithmetic gives in the chosen precision, and its verdict is true.
11. A calculation's Unrounded and Error are exact, never approximations.
12. Unless I've edited a calculation's result, `p` gives just what typing the calculation in the other precision gives.
13. Typing the title's hexadecimal, in that same precision, gives just the bits that it showed.
14. Every text that was accepted before patterns could be typed gives the same answer as it did then.
15. Typing a printable text gives the same value or refusal as pasting it, unless it begins with Space, `p`, `j`, `k` or `q`.
16. Two pieces of one typed or pasted text, with a tab or a line break between them, are never stored as one number or calculation. A carriage return that arrives as a key is Enter, and not a line break.
17. A mistyped lone number is never said to break a limit.

## Other rules
- The screen opens on 0.1 in double precision, as if it had been typed.
- The error is the stored value minus what was typed. It goes on comparing with that number after flips and steps.
- If the typed number and the stored value are zeros of different signs, the Error line reads "none: both are zero, but their signs differ", with no digits under it. A number that only rounds to zero, such as 1e-400, has its error shown as usual.
- A flip or a step that ends on the very bits that the typed number lands on in the current precision makes the value count as typed again, whatever keys led there. Every bit counts, including a zero's sign and a NaN's payload.
- Any other flip or step is an edit. Switching precision converts the edited pattern, and switching back restores every bit of it.
- Switching precision never undoes an edit, even if it lands on the typed number's bits. Nor does a step that has nowhere to go.
- A converted NaN keeps its sign and the top of its fraction, and stays quiet or signaling. If none of its set bits survive, its lowest bit is set, so that it's still a NaN.
- A typed `nan` is the quiet NaN with no payload. Words and the `e` may be in either case. Digit separators are refused.
- A line break is a line feed, a carriage return or both, and stands on the number line as a tab. A paste that opens the line loses the spaces at its ends, but not its tabs or the line breaks at its start.
- The two zeros aren't each other's neighbors: both lie between the smallest subnormals. A step onto zero, or a number that rounds to it, keeps its sign.
- As with IEEE 754's nextUp and nextDown, infinity and the largest finite number are neighbors, with an infinite gap.
- As in IEEE 754, a number lands on infinity from half a gap beyond the largest finite number.
- A step with no neighbor to go to does nothing.
- The cursor stops at either end. When the precision changes, it stays as far from the left of its field as it can.
- A short form such as 5.551…e-18 is cut off and never rounded. The whole number is underneath it.
- A typed number or an error that would need over 2,000 zeros is written with an exponent, still with every digit. If what was typed is thousands of places away from the stored value in size, as 1e-999999999 is from 1, the error is written as the two exact terms of a subtraction.
- On a screen that's too small for both panels, the bits scroll along with the decimals. Everything can be reached from 20 columns by 4 rows up, with two exceptions: a narrow screen cuts off the title's hexadecimal, and a refusal may be cut off on a screen with no room for it, such as one of 20 by 4.
- Storing a number scrolls the decimals to the top. Other keys leave them where they are.

### Bit patterns
- A pattern may stand wherever a number may. It's `0x` and then exactly 8 hexadecimal digits for a single, or exactly 16 for a double, with the `x` and the digits in either case. Any other count of digits, a `+` or `-` of its own, and hexadecimal floats such as `0x1.8p3` are refused.
- It's another way to write the value that its bits hold, and never changes the precision. In its own precision it's stored bit for bit. In the other its value lands as any number does, and a NaN is converted as an edited one is.
- For a lone pattern, Typed is the pattern in lowercase, over its value in full, or over the name of an infinity or a NaN. Error reads as for any lone number, so a NaN's is undefined even though its bits were kept.
- In a calculation it counts as one number, and its stage shows it as it was typed. Its `e` is a digit, so `0x3f80000e-1` is a subtraction, and nothing that begins with `0x` breaks the limit on exponents.
- The stage of a NaN's pattern is "exact" in either precision, even if it's signaling or loses some of its payload.
- The opening hint and the "isn't a number" message each show a pattern, and fit in 80 columns.

### Calculations
- A calculation is made of numbers, `+`, `-`, `*`, `/` and parentheses. `*` and `/` bind tighter, and otherwise it goes left to right. One number in parentheses is a calculation too.
- Spaces may stand between those, but a tab or a line break may not. A number's own sign touches the number, and a minus before a parenthesis touches the parenthesis. So `- 1`, `- (1)`, `+(1)` and `--(1)` are refused.
- It may have 50 numbers, 2,000 characters once it's trimmed, and exponents from -400 to 400 as they're written, so `0.01e401` is over the limit and `100e400` isn't. A lone number has no limits.
- In telling whether a refused text is a calculation, its leading signs are the unbroken run of `+` and `-` that it starts with once it's trimmed. A pattern there is `0x` and any count of hexadecimal digits, so the minus in `0x3f8000e-1` is an operator, and the one in `0x.5e-1` isn't.
- Each number lands as a lone one does. Each operation takes stored values and rounds its exact result once, to the nearest, ties to even. Overflow, subnormals, infinities and the signs of zeros follow IEEE 754.
- An operation that gives a NaN gives the one that typing `nan` gives. A minus before a parenthesis only flips the sign bit, even a NaN's.
- The rules on flips, steps and `p` hold for a calculation, with its result's bits standing for those that a typed number lands on.
- Typed, Unrounded, Error and the stages come between Exact value and Next up. Typed is the text, trimmed.
- Unrounded is the answer if nothing were ever rounded. Its zero is a single 0, with no sign and no short form. It reads "undefined" if an infinity or a NaN was typed, as a word or a pattern, or an unrounded divisor is zero.
- Error is the stored value minus Unrounded, also after edits, and ends "above the unrounded result" or "below the unrounded result". For equal values, including either zero, it reads "none: the stored value equals the unrounded result". It reads just "undefined" whenever Unrounded does. Otherwise an infinity or a NaN reads as it does for a lone number.
- A calculation's error is always written as one number, however far apart in size the two are.
- Where the decimal of Unrounded or Error never ends, its full form is a fraction in lowest terms, with any minus first. One that ends, but would need over 2,000 zeros, is written with an exponent.
- There's a stage for each number, operation and minus before a parenthesis: the left operand's, then the right's, then the operation. Under each is its stored value in full, or the name of an infinity or a NaN. Edits don't change the stages, but `p` works them out again, even after an edit.
- A stage's verdict is "overflow", "division by zero" or "invalid" where IEEE 754 signals that, and a finite number that lands on infinity is an overflow too. Otherwise it's "rounded up by" or "rounded down by" the stage's own rounding, with ", a tie" if it was exactly halfway. Up is toward positive infinity. Otherwise it's "exact", as `inf/0` and `nan+1` are.
- As in IEEE 754, an operation on a signaling NaN is "invalid", even if its other operand is a quiet one. A minus before a parenthesis is "exact", and leaves it signaling.

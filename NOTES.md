# Notes

## Open questions
None.

## Rules that must always hold
1. The decimal that I see is the stored value, to the last digit.
2. A number that I type lands on the nearest value that the precision can hold, and a tie goes to the even one.
3. The neighbors that I see are the very next values, with nothing in between. A NaN has none, and nothing lies beyond an infinity.
4. The gaps, the Error and a calculation's Unrounded are exact, never approximations.
5. Zeros, subnormals, infinities and NaNs are called what they are, with the right sign.
6. Flipping a bit changes that bit and no other.
7. If I haven't edited my number or calculation, or my flips and steps have brought me back to the bits that it lands on, `p` gives just what typing it in the other precision gives, so it's never rounded twice. Otherwise `p` converts my latest edit, and never undoes it, even by landing on those bits. Either way, pressing `p` twice never changes a bit.
8. "Exactly what was typed" is said only of the same value with the same sign.
9. Every stage of a calculation has the bits that IEEE 754 arithmetic gives in the chosen precision, and its verdict is true.
10. Typing the title's hexadecimal, in that same precision, gives just the bits that it showed.
11. Typing a printable text gives the same value or refusal as pasting it, unless it begins with Space, `p`, `j`, `k` or `q`.
12. Two pieces of one typed or pasted text, with a tab or a line break between them, are never stored as one number or calculation. A carriage return that arrives as a key is Enter, and not a line break.
13. A mistyped lone number is never said to break a limit.

## Other rules

### Typing and pasting
- Words and the `e` may be in either case. Digit separators are refused, and so are hexadecimal floats such as `0x1.8p3`.
- A line break is a line feed, a carriage return or both, and stands on the number line as a tab. A paste that opens the line loses the spaces at its ends, but not its tabs or the line breaks at its start.
- A refusal is shown until the text changes. An empty line is refused too.
- The opening hint and the "isn't a number" message each show a pattern, and fit in 80 columns.

### Values and keys
- In telling whether a flip or a step is an edit, every bit counts, including a zero's sign and a NaN's payload.
- A NaN that's converted, whether it was edited or typed as a pattern, keeps the top of its fraction. If none of its set bits survive, its lowest bit is set, so that it's still a NaN.
- The two zeros aren't each other's neighbors: both lie between the smallest subnormals.
- As with IEEE 754's nextUp and nextDown, infinity and the largest finite number are neighbors, with an infinite gap.
- The cursor stops at either end, and storing a number leaves it where it was. When the precision changes, it stays as far from the left of its field as it can.

### What's shown
- A number that only rounds to zero, such as 1e-400, has its error shown as usual. A NaN's error is undefined, even if it was typed as a pattern whose bits were kept.
- For a lone pattern that's an infinity or a NaN, its name stands in place of digits under Typed.
- A typed number, an Unrounded or an Error that would need over 2,000 zeros is written with an exponent, still with every digit.
- If a lone number is thousands of places away from the stored value in size, as 1e-999999999 is from 1, the error is written as the two exact terms of a subtraction. A calculation's error is always written as one number.
- On a screen that's too small for both panels, the bits scroll along with the decimals. Everything can be reached from 20 columns by 4 rows up, with two exceptions: a narrow screen cuts off the title's hexadecimal, and a refusal may be cut off on a screen with no room for it, such as one of 20 by 4.
- Storing a number scrolls the decimals to the top. Other keys leave them where they are.

### Reading a calculation
- One number in parentheses is a calculation too.
- Spaces may stand between its numbers, operators and parentheses. But a number's own sign touches the number, and a minus before a parenthesis touches the parenthesis. So `- 1`, `- (1)`, `+(1)` and `--(1)` are refused.
- Its characters are counted once it's trimmed, and its exponents as they're written, so `0.01e401` is over the limit and `100e400` isn't. Nothing that begins with `0x` breaks the limit on exponents, and `0x3f80000e-1` is a subtraction.
- In telling whether a refused text is a calculation, its leading signs are the unbroken run of `+` and `-` that it starts with once it's trimmed. A pattern there is `0x` and any count of hexadecimal digits, so the minus in `0x3f8000e-1` is an operator, and the one in `0x.5e-1` isn't.

### What's shown for a calculation
- Typed, Unrounded, Error and the stages come between Exact value and Next up. Typed is the text, trimmed.
- An Unrounded of zero is a single 0, with no sign and no short form.
- For equal values, including either zero, Error reads "none: the stored value equals the unrounded result". Unless Unrounded is undefined, the error of a stored infinity or NaN reads as it does for a lone number.
- Where the decimal of Unrounded or Error never ends, its full form is a fraction in lowest terms, with any minus first.
- The left operand's stages come first, then the right's, then the operation. A minus before a parenthesis is a stage too, and a pattern's stage shows it as it was typed. `p` works the stages out again, even after an edit.
- A verdict is "overflow", "division by zero" or "invalid" where IEEE 754 signals that, and a finite number that lands on infinity is an overflow too. Otherwise it's "rounded up by" or "rounded down by" the stage's own rounding, with ", a tie" if it was exactly halfway. Up is toward positive infinity. Otherwise it's "exact", as `inf/0` and `nan+1` are.
- The stage of a NaN's pattern is "exact" in either precision, even if it's signaling or loses some of its payload. A minus before a parenthesis is "exact" too, and leaves it signaling. Any other operation on a signaling NaN is "invalid", even if its other operand is a quiet one.

# Reviews

## 2027-01-06, at a31bca9
I found two small bugs, both in what's refused and how. I found no wrong bit, digit, name or verdict, and no panic.

### What I tried
All of it was on the built program, in a terminal.
- About 19,000 random entries, flips, steps and switches, with the title, the name and the whole panel of decimals compared after each with a new model in exact fractions. They included ties and near ties, patterns of every kind in both precisions, signaling NaNs, calculations with few parentheses, and some 1,400 malformed texts. All matched.
- Typing and pasting line breaks, tabs, control characters, invisible characters, broken UTF-8 and words, and several entries sent at once.
- Reading the bits back on 90 sizes of screen, and the decimals on 40 of those. Also resizing to 1 by 1 while typing, scrolling as the text shrinks, Ctrl-Z and `fg`, and a pipe for a terminal.
- The largest inputs: 999 nested parentheses, 665 stages, 50 extreme patterns, an exponent of a million digits and a number of 4 million. The last takes about 5 s to store and 4 s for `p`, and the others take under a second.

### Bugs
1. **Two pasted lines are worked out as one calculation, if the number line is already open.**
   - Input: press `1` and Backspace, paste the two lines `0.5` and `-0.25`, and press Enter.
   - Right answer: it's refused, as the same paste is on a fresh screen. NOTES.md says that a line break may not stand between a calculation's parts, and these are two numbers, such as two lines of a log.
   - What it did: it showed `0.5 -0.25`, and stored 0.25 (0x3fd0000000000000) with no warning.
2. **A mistyped lone number is said to break a calculation's limit.**
   - Input: any of the texts below, and Enter.
   - Right answer: "That isn't a number", which `1,5e-5` and `1e-500x` get. NOTES.md says "A mistyped lone number is never said to break one". The message blames something that's allowed, since `-1e-500` and `1.5e-500` are accepted.
   - What it did: it refused each, but with "A calculation may have only…":

     | Text | The limit that it named |
     |-|-|
     | `−1e-500` with a typographic minus, `1,5e-500`, `1_000e500` or `1.5e-500;` | exponents from -400 to 400 |
     | `3.` and 60 groups of five digits with spaces between, as tables print π | 50 numbers |
     | `0.`, 2,100 threes and a comma | 2,000 characters |

### For the owner to decide
NOTES.md allows each of these, so I don't count them as bugs.
- **Letters at the start of a typed text are dropped, and the rest is stored with no warning.** It matters more now that patterns can be typed: without their `0x`, `c0000000` (the single -2) stores 0, and `bf800000` stores 800000. Also `log(2)` stores 2, `cos(0)` stores 0, `abs(-2)` stores -2 and `e-5` stores -5. `exp(1)` switches precision and stores 1, and `sqrt(2)` quits. Typed does show what was kept. Should a letter that isn't a shortcut begin a number, so that it's refused whole, as `,5` is?
- **A NaN's stage reads "exact" when its payload is lost.** In single precision, `(0x7ff8000000000123)` gives 0x7fc00000 and "exact". A signaling NaN from the other precision also stays signaling and reads "exact", where IEEE 754's conversion makes it quiet and signals "invalid". Should the stage say so?

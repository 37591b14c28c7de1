# Reviews

## 2027-01-06, at a31bca9
I found two small bugs, both in what's refused and how. I found no wrong bit, digit, name or verdict, and no panic.

### What I tried
All of it was on the built program, in a terminal.
- About 19,000 random entries, flips, steps and switches, with the title, the name and the whole panel of decimals compared after each with a new model in exact fractions. They included ties and near ties, patterns of every kind in both precisions, signaling NaNs, calculations with few parentheses, and some 1,400 malformed texts. All matched.
- Typing and pasting line breaks, tabs, control characters, invisible characters, broken UTF-8 and words, and several entries sent at once.
- Reading the bits back on 90 sizes of screen, and the decimals on 40 of those. Also resizing to 1 by 1 while typing, scrolling as the text shrinks, Ctrl-Z and `fg`, and a pipe for a terminal.
- The largest inputs: 999 nested parentheses, 665 stages, 50 extreme patterns, an exponent of a million digits and a number of 4 million. The last takes about 5 s to store and 4 s for `p`, and the others take under a second.

### Bugs
1. **Two pasted lines are worked out as one calculation, if the number line is already open.**
   - Input: press `1` and Backspace, paste the two lines `0.5` and `-0.25`, and press Enter.
   - Right answer: it's refused, as the same paste is on a fresh screen. NOTES.md says that a line break may not stand between a calculation's parts, and these are two numbers, such as two lines of a log.
   - What it did: it showed `0.5 -0.25`, and stored 0.25 (0x3fd0000000000000) with no warning.
2. **A mistyped lone number is said to break a calculation's limit.**
   - Input: any of the texts below, and Enter.
   - Right answer: "That isn't a number", which `1,5e-5` and `1e-500x` get. NOTES.md says "A mistyped lone number is never said to break one". The message blames something that's allowed, since `-1e-500` and `1.5e-500` are accepted.
   - What it did: it refused each, but with "A calculation may have only…":

     | Text | The limit that it named |
     |-|-|
     | `−1e-500` with a typographic minus, `1,5e-500`, `1_000e500` or `1.5e-500;` | exponents from -400 to 400 |
     | `3.` and 60 groups of five digits with spaces between, as tables print π | 50 numbers |
     | `0.`, 2,100 threes and a comma | 2,000 characters |

### For the owner to decide
NOTES.md allows each of these, so I don't count them as bugs.
- **Letters at the start of a typed text are dropped, and the rest is stored with no warning.** It matters more now that patterns can be typed: without their `0x`, `c0000000` (the single -2) stores 0, and `bf800000` stores 800000. Also `log(2)` stores 2, `cos(0)` stores 0, `abs(-2)` stores -2 and `e-5` stores -5. `exp(1)` switches precision and stores 1, and `sqrt(2)` quits. Typed does show what was kept. Should a letter that isn't a shortcut begin a number, so that it's refused whole, as `,5` is?
- **A NaN's stage reads "exact" when its payload is lost.** In single precision, `(0x7ff8000000000123)` gives 0x7fc00000 and "exact". A signaling NaN from the other precision also stays signaling and reads "exact", where IEEE 754's conversion makes it quiet and signals "invalid". Should the stage say so?

## 2027-01-06, at 893898d
I looked where the review above didn't, and found one very small bug, in a refusal on a tiny screen. I found no wrong bit, digit, name or caption, and no panic. The code hasn't changed since that review, so its two bugs are still open.

### What I tried
All of it was on the built program, in tmux or a bare terminal.
- Every text of up to five pieces from `1`, `e`, `.`, `+`, `-`, `/`, `(`, `)`, a space, `inf` and `0x3f80000e`, which makes 177,155. Whether each is accepted, and its stages if so, matched a parser written from NOTES.md.
- The bits' colors, the highlighted bit, the formula, a NaN's payload and the cursor's caption, after 1,350 random moves and flips on every kind of value, in both precisions and at five sizes. All matched a model. The cursor also shows with `NO_COLOR`.
- Editing the number line, with 1,500 random runs of arrows, clicks, pastes, readline's keys and undo. What was stored was always what the line showed. Also Alt, Tab, the keypad and pastes that the terminal doesn't mark.
- Scrolling at 18 sizes, most of them small. `j`, `k`, Page Down and Page Up pass over no row. The wheel moves three rows, so it skips some where only two are in view. After 700 random runs of keys and resizes, a full repaint changed nothing but, at times, the scrollbar's thumb.
- Ctrl-C and four signals, which all put the terminal back, closing the terminal, and sizes from 0 by 0 to 2,000 by 1,000.
- Holding a key down. A step takes at most 15 ms with five calculations near the limits. With a number of a million digits it takes 0.8 s, and a Backspace takes 40 ms.

### Bugs
1. **On the smallest screens a refusal is cut off, and the rest can't be reached.**
   - Input: on a screen of 20 columns by 4 rows, enter `1e401` followed by `+1` fifty times.
   - Right answer: both limits can be read, by scrolling if need be. NOTES.md says "A refusal names every limit that was broken" and "Everything can be reached from 20 columns by 4 rows up", and excepts only the title's hexadecimal.
   - What it did: it showed "A calculation may have only 50 number…", and neither Page Down nor the wheel shows more. `1e401*1` gets "…have only exponents…", without the range. With all three limits broken, it's also cut at 20 by 6 and at 40 by 4. The text is still refused, and the value is left alone.

### For the owner to decide
Neither is ruled out by SPEC.md, README.md or NOTES.md.
- **Alt with a letter or Backspace throws away the number line.** It's read as Esc and then that key. Type `0.1+0.2*7`, press Alt-B to go back a word, type `3` and press Enter: it stores 3, where Ctrl-Left in place of Alt-B gives `0.1+0.2*37`. Undo doesn't bring the text back. Ctrl-W and readline's other Ctrl keys do work, so a user may well try these, and macOS's Terminal sends Alt-B for Option-Left. Should they edit the line, or do nothing?
- **A Tab or a line feed that arrives as a key is dropped, and the numbers on either side are joined.** That happens when a terminal doesn't mark its pastes, as with tmux's `paste-buffer` without `-p`. Two cells of a table, `1`, Tab, `500`, then store 1500, and `0.5`, Tab, `-0.25` stores 0.25. The line does show the joined text before Enter, and a marked paste of either is refused on a fresh screen. Should the key go into the line, so that it's refused too?

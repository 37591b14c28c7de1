# Floating Point Bit Inspector

This is a full-screen terminal program for chasing a rounding error. You type a number, and it shows the bits that a machine stores for it in single or double precision, their exact decimal value, the values on either side, and how far it is from what you typed. You can also flip the bits, or type a calculation and see where it rounds.

## A first use
Build the program and start it in a terminal:

    stet build
    tmp/main

It opens on 0.1 in double precision, as if you had typed that. Type `0.3`. Your text appears in the top row, which is called the number line. Press Enter, and you see this:

    ╭ double precision, 0x3fd3333333333333 ────────────────────────────────────────╮
    │ sign exponent    fraction                                                    │
    │ 0    01111111101 0011 00110011 00110011 00110011 00110011 00110011 00110011  │
    │ positive normal number: +1.fraction × 2^-2 (exponent 1021 - bias 1023)       │
    │ bit 63: the sign, 1 for negative                                             │
    ╰──────────────────────────────────────────────────────────────────────────────╯
    ╭ exact decimals ──────────────────────────────────────────────────────────────╮
    │ Exact value  2.99999999999999988…e-1, a positive normal number               │
    │              0.299999999999999988897769753748434595763683319091796875        │
    │ Typed        0.3                                                             │
    │ Error        -1.110…e-17: the stored value is below what was typed           │
    │              -0.000000000000000011102230246251565404236316680908203125       │
    │ Next up      3.00000000000000044…e-1, a positive normal number               │
    │              0.3000000000000000444089209850062616169452667236328125          │
    │ Gap up       5.551…e-17 = 2^-54                                              │
    │              0.000000000000000055511151231257827021181583404541015625        │
    │ Next down    2.99999999999999933…e-1, a positive normal number               │
    │              0.29999999999999993338661852249060757458209991455078125         │
    │ Gap down     5.551…e-17 = 2^-54                                              │
    │              0.000000000000000055511151231257827021181583404541015625        │
    │                                                                              │
    ╰──────────────────────────────────────────────────────────────────────────────╯

The upper panel has the bits, and its title gives them in hexadecimal. In the lower panel, Exact value is the number that was stored, and Error is that minus what you typed. Next up and Next down are its neighbors, and each gap is the distance to one of them. A short form such as -1.110…e-17 is cut off and never rounded, and the whole number is underneath it.

Press `p` to see 0.3 in single precision, or type another number, such as `-2.5e-7`, `inf` or `nan`. Press `q` to quit.

## Keys
| Key | What it does |
|-|-|
| A paste, or any character that isn't listed below | Begins a number or a calculation. Enter stores it, and Esc drops it |
| Left, Right, Home, End | Moves the cursor |
| Space | Flips the bit under the cursor |
| Up, Down | Steps to the next value up or down |
| `p` | Switches between single and double precision |
| `j`, `k`, Page Down, Page Up, the wheel | Scrolls the decimals |
| `q` | Quits |

To select digits with the mouse, most terminals need Shift held down.

## Typing a bit pattern
A *pattern* is a float's bits. You can type one as the title shows it: `0x` and then exactly 8 hexadecimal digits for a single, or 16 for a double. That's another way to write the value that they hold, so it counts as a number and doesn't change the precision. It takes no `+` or `-` of its own. Typing `0x3dcccccd` gives these lines:

    │ Typed        0x3dcccccd                                                      │
    │              0.100000001490116119384765625                                   │
    │ Error        none: the stored value is exactly what was typed                │

## Typing a calculation
A calculation is made of numbers, `+`, `-`, `*`, `/` and parentheses. `*` and `/` bind tighter, and otherwise it goes left to right. You get the bits that a machine gets. Typing `0.1+0.2` gives these lines:

    │ Typed        0.1+0.2                                                         │
    │ Unrounded    3e-1                                                            │
    │              0.3                                                             │
    │ Error        4.440…e-17: the stored value is above the unrounded result      │
    │              0.0000000000000000444089209850062616169452667236328125          │
    │ #1           0.1: rounded up by 5.551…e-18                                   │
    │              0.1000000000000000055511151231257827021181583404541015625       │
    │ #2           0.2: rounded up by 1.110…e-17                                   │
    │              0.200000000000000011102230246251565404236316680908203125        │
    │ #3           #1 + #2: rounded up by 2.775…e-17, a tie                        │
    │              0.3000000000000000444089209850062616169452667236328125          │

Unrounded is the answer if nothing were ever rounded, and Error is the stored value minus that. Each numbered line is a *stage*, which stands for one number or one operation. It ends with a *verdict*, which says what happened there: it was exact, it was rounded up or down, or it was an overflow, a division by zero or invalid.

A number that you type by itself, and not in a calculation, is called a *lone number*. An *entry* is a lone number or a calculation, and it *lands on* the value that's stored for it.

## Changing the bits
A flip or a step is an *edit*, unless it ends on the very bits that your entry lands on in the current precision. After an edit, `p` converts the edited bits, and switching back restores all of them. Otherwise `p` starts again from your entry. Either way, Error goes on comparing the stored value with your entry.

## Limits and refusals
A lone number has no limits, and may have any number of digits. A calculation may have 50 numbers, 2,000 characters and exponents from -400 to 400.

A text that's malformed or over a limit is refused, and stays on the number line to be corrected. A calculation's refusal names every limit that it broke, even if it's malformed too. A refused text counts as a calculation only if it has a parenthesis, a `*`, a `/`, or a `+` or `-` that's neither among its leading signs nor straight after an `e` or `E`. A pattern's `e` is a digit, so a sign after it does count. Any other refused text, such as `1,5e-500`, gets "That isn't a number".

## More about the number line
Space and the lowercase `p`, `j`, `k` and `q` are shortcuts, so they can't begin a typed text. Every other character does, including any other letter in either case. So `log(2)`, `,5` and `c0000000` are refused whole.

On the number line, Ctrl-Left and Ctrl-Right move by a word, as do Alt-B and Alt-F. Alt-Backspace and Alt-D delete one. Alt with a letter or Backspace never closes the line, and does nothing while it's closed. A key that follows Esc at once can't be told from Alt with that key, so it's taken as Alt.

A pasted tab or line break gets the text refused if it has text on both sides of it on the number line, and does no harm at either end. Line breaks at a paste's very end are dropped. While the line is open, a Tab or a line feed that arrives as a key counts as a pasted tab, since some terminals don't mark their pastes. While it's closed, they do nothing. A carriage return that arrives as a key is Enter.

## What's proved
Stet's compiler proves the rules in this section, when you run `stet prove --thorough`. They hold for every pattern and every text, in both precisions, whenever the program gives an answer. They rest on the claims of Stet's `big` and standard libraries.

The proofs begin at the text that's on the number line when you press Enter, or at the action that a key stands for. They end at the text of the lines of exact decimals. So the keys and the drawing are only tested, including that the number line holds all that you typed.

Names such as "negative infinity" are only tested, wherever they appear. That includes one that stands in place of digits, under a stage or under Typed.

### What you type
- A decimal number is read as exactly what it says, however long it is. src/numerals.stet says what counts as one.
- `inf`, `infinity` and `nan` are read with their signs. A typed `nan` is quiet and has no payload.
- `0x` and exactly 8 or 16 hexadecimal digits, in either case, are read as just those bits.
- Any other text is read as a calculation, or else is refused and leaves the value alone.
- A decimal number lands on the nearest value, with its own sign, and a tie goes to the even one. As in IEEE 754, infinity counts as lying one gap beyond the largest finite number.
- A typed pattern is stored bit for bit in its own precision, so typing the hexadecimal that's written for the title gives just those bits. In the other precision it lands on the nearest value, and an infinity or a NaN keeps its kind and its sign. Entering one never changes the precision.

### Flips, steps and switches of precision
- A flip changes the bit under the cursor and no other, and the cursor is always on a bit.
- A step goes to the neighbor, or does nothing if there's none. A step onto zero keeps its sign.
- If a flip or a step ends on the very bits that your entry lands on, switching precision gives just what typing that entry there gives. Any other flip or step is an edit, which a switch or a step with nowhere to go never undoes.
- Switching precision starts from the lone number that you typed, or from your latest edit, and lands on the value nearest to that. So a switch never rounds it twice.
- An edited pattern comes back whole in its own precision. In the other, an infinity or a NaN keeps its kind and its sign, and a NaN keeps the top 23 bits of its fraction if any of them is set.
- Switching precision twice never changes a bit.
- A neighbor is on the right side, with no value in between. Only a NaN, or an infinity in its own direction, has none.

### What you read
The rules on Typed and Error here are for a lone number, and not a calculation.
- The lines of exact decimals are always about the current value and what was last typed.
- The number that's written in full on each line is exactly what its label says: the stored value, what was typed, the error, a neighbor or the gap to it. A line has no digits if there's no such finite number, or if the error is zero. For a pattern, Typed also gives its hexadecimal in lowercase.
- An error that's written as one number is rightly called above or below what was typed, and a gap's power of two is right.
- The Error line reads "none: the stored value is exactly what was typed" just when the two have the same value and the same sign, and "none: both are zero, but their signs differ" just when that's so.
- The error is written as the two exact terms of a subtraction only if one is over 10^2000 times the size of the other.
- Each pattern is classed as zero, subnormal, normal, infinity, quiet NaN or signaling NaN just as IEEE 754 classes it.

### What a calculation gives
These hold once a calculation has been split into stages. Splitting it is only tested, and that includes the order of its operations.
- A number's stage lands just as the text that it shows would alone.
- Each operation gives the bits that IEEE 754 does, from its operands' stored values and in the chosen precision. That includes overflow, subnormals, infinities, signaling NaNs and the signs of zeros. Its NaN is the one that `nan` gives, and a minus before a parenthesis flips just the sign bit. src/ieee.stet says what's asked.
- Each stage's line names its operands, has the true verdict, including its direction and whether it was a tie, and has its stored value underneath. The size of a rounding is worked out exactly, but its short form is only tested.
- Unrounded and Error are written in full as exactly what they are, and the error is rightly called above, below or none. Unrounded reads "undefined" in place of digits just when an infinity or a NaN was typed, as a word or a pattern, or an unrounded divisor is zero, and then so does Error. A stored infinity or NaN has no digits for its error either.
- Unless you've edited it, the stored value is the last stage's, so `p` gives just what typing the calculation in the other precision gives. The rules on flips and steps hold for a calculation too, and no edit changes a stage.

In the program's own code, no index can be out of range, no sum can overflow and no contract can fail.

## What's only tested
The rest has tests but no proof. `stet test --thorough --scripts` runs them.
- **How a calculation is split into stages, and which are refused:** precedence, signs, spaces, where a pattern ends, the limits, which refused texts count as calculations, and the messages. Tests write out random trees and read them back, and try each limit from both sides.
- **That a fraction is in lowest terms,** and is used only where the decimal never ends. That reducing it leaves no remainder is checked on every call.
- **The rest of the wording:** the short forms such as 5.551…e-18, the names, and the other reasons why a line has no number. Tests compare each short form with the digits underneath it.
- **The drawing.** Tests scroll through long numbers on screens of four sizes, from 45 columns up, and read back every digit. They also read the bits, the names, the formula and the cursor's caption off the bits panel. Another reads back every bit and digit of one number, on screens of random sizes from 20 columns by 4 rows up.
- **The keys:** which action each stands for, how far the cursor moves, and how typing or pasting builds the text. Tests compare typing with pasting, put a tab or a line break all through a calculation, and press Alt with every ASCII letter. The longest paste that's tested has 24 million digits.
- **What's left of a typed NaN's payload** in the other precision.
- **When a number is written with an exponent.**
- **That nothing else panics.** Twelve assumptions are checked at run time, each by an explicit `panic`, and the libraries have checks of their own.

test/compare.py also types some 340 numbers into the built program, including ties and near ties, and compares each number that's written in full with Python's. It does the same for some 200 calculations in both precisions, including the largest, and there it compares the short forms and the verdicts too. Another 40 lone patterns and some 40 calculations with patterns go through the same checks.

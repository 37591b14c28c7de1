# Floating Point Bit Inspector

A full-screen terminal program that shows how a number is stored in single or double precision. Flip its bits, and see its exact decimal value, its neighbors, the gaps to them, and how far it is from what you typed.

    stet build
    tmp/main

Type a number such as `0.1`, `-2.5e-7`, `inf` or `nan`, and press Enter. It may have any number of digits.

    ╭ double precision, 0x3fb999999999999a ────────────────────────────────────────╮
    │ sign exponent    fraction                                                    │
    │ 0    01111111011 1001 10011001 10011001 10011001 10011001 10011001 10011010  │
    │ positive normal number: +1.fraction × 2^-4 (exponent 1019 - bias 1023)       │
    │ bit 63: the sign, 1 for negative                                             │
    ╰──────────────────────────────────────────────────────────────────────────────╯
    ╭ exact decimals ──────────────────────────────────────────────────────────────╮
    │ Exact value  1.00000000000000005…e-1, a positive normal number               │
    │              0.1000000000000000055511151231257827021181583404541015625       │
    │ Typed        0.1                                                             │
    │ Error        5.551…e-18: the stored value is above what was typed            │
    │              0.0000000000000000055511151231257827021181583404541015625       │
    │ Next up      1.00000000000000019…e-1, a positive normal number               │
    │              0.10000000000000001942890293094023945741355419158935546875      │
    │ Gap up       1.387…e-17 = 2^-56                                              │

| Key | What it does |
|-|-|
| A digit, `.`, `+`, `-`, `i`, `n` or a paste | Begins a number. Enter stores it, and Esc drops it |
| Left, Right, Home, End | Moves the cursor |
| Space | Flips the bit under the cursor |
| Up, Down | Steps to the next value up or down |
| `p` | Switches between single and double precision |
| `j`, `k`, Page Down, Page Up, the wheel | Scrolls the decimals |
| `q` | Quits |

To select digits with the mouse, most terminals need Shift held down.

## What's proved
These hold for every pattern and every decimal number, in both precisions, whenever the calculation returns.

- A decimal number lands on the nearest value, with its own sign, and a tie goes to the even one. As in IEEE 754, infinity counts as lying one gap beyond the largest finite number.
- The decimal number that's worked out for a finite pattern is exactly its value.
- A neighbor is on the right side, with no value in between. Only a NaN, or an infinity in its own direction, has none.
- A gap between finite neighbors is exactly their difference, both as a decimal and as a power of two.
- When two decimal numbers are subtracted to give the error, the answer is exact.
- Each pattern is classed as zero, subnormal, normal, infinity, quiet NaN or signaling NaN just as IEEE 754 classes it.
- A flip changes the bit under the cursor and no other, and the cursor is always on a bit.
- Switching precision starts again from what was last typed or edited, and not from an earlier rounding of it.

## What's only tested
Reading the typed text as a decimal number, writing a decimal number as text, the wording of names, which number goes on which line, the keys, the drawing, and that nothing panics. test/compare.py types some 340 numbers into the built program, including ties and near ties, and compares each number that's written in full with Python's. Indexes, overflow and the rounding's own assumptions are checked at run time where the compiler can't rule them out.

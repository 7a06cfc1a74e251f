# Notes

## Rules that must always hold
1. Every step finds its inputs intact, working values included. So no request byte is overwritten while a step still needs it, unless it was saved first.
2. The reply matches the two-buffer reply exactly, so nothing of the request is left in its gaps.
3. A field that I pinned keeps its offset.
4. The plan never uses more scratch than it reports, working values included, or more buffer than the chip has.
5. A field is saved only when the chosen offsets and order would lose it, and "the least possible" is said only when it's true.
6. I'm told that a reply doesn't fit only when it really doesn't.
7. A working value is never put in the buffer, and nothing of it is left in scratch when the plan ends.
8. No step runs before one that it's `after`.
9. Once a secret's wipe is done, no byte of it is left in the buffer or in scratch. That holds for scratch even if no step fills its working values.
10. Apart from the added `zero` lines, the plan is the one that I'd get without the `secret` marks.
11. Steps run as I listed them, even if that saves more fields, unless it takes more scratch with the chosen offsets.

## Other rules
**The input**
- Request fields are listed in order of offset and can't overlap.
- A name is made of ASCII letters, digits and `_`, and may be `secret`, `after` or `reads_first`. A message's request fields, reply fields and working values share one set of names, and its steps have another.
- A reply field or a working value that no step writes is reported by name, at its `message` line.

**The order of the steps**
- The offsets aren't chosen to suit the listed order. If that order takes more scratch, then in a message of up to 64 steps, two that run one straight after the other are out of order only if swapping them would take more scratch.

**Saves and scratch**
- A field is saved whole, even if only one of its bytes is overwritten, and only ever to scratch. Request bytes that no step reads may be overwritten at any time.
- Scratch goes first to a step's saves, and then to its working values in the order that it lists them. A working value isn't moved before it's written.
- Each message gets its own least scratch, and "scratch to reserve" is the largest of those.

**`zero` lines**
- Secrets that are due together are wiped in the order of their `request` lines. Each wipe covers the buffer and then scratch, from the lowest byte up, with a line of its own for each unbroken stretch.
- Each `move` of a secret is followed at once by one `zero` line, for the bytes of its old place that its new place doesn't cover, even if they're overwritten next.
- The closing lines for the gaps and for scratch are printed even where they repeat a wipe.
- Nothing is zeroed but secrets, the reply's gaps and the scratch of a message with working values, so other request bytes may remain in scratch or beyond the reply.

**The search**
- The same file and effort always give the same plan.
- A reply starts at byte 0 and ends with its last field. Its gaps are ruled out by a second search at the same effort, so the two may take up to three times as long as one.
- Only the default effort is a floor, for the scratch and then for the reply's length. Of any other two efforts, the higher may do worse.
- One layout that's tried puts the free fields on bytes that no step reads, or if they don't fit there, as late as `max_reply` allows.
- At any size and effort, a plan needs no more scratch than the in-place layout would with the steps as listed, if that layout is allowed. It puts a `reads_first` step's free result on the step's input, if they're its only reply field and only request field, they're the same size, and no other step reads the input. The step may also read earlier results and use working values. The other free fields, including a result whose input is under a pin or past `max_reply`, go side by side in one stretch that no step reads and no pin uses.
- "The least found" can be more than the least. In a full buffer it was up to 6 bytes more on 1 of 20 generated messages with 40 fields a side, and on 7 of 20 with 100.
- It may give up fitting fields between pins. Of generated replies with 48 fields that fill their holes exactly, it did on 2 of 20 with 8 pins, and on 7 of 20 with 16.

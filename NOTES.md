# Notes

## Open questions
- **May a step that gets its result on its own input also read earlier results?** The ticket only says that it may use working values. I allow it, since that never costs scratch. A result whose input is under a pin, or past `max_reply`, goes with the other free fields.
- **May ruling out needless gaps take more than twice the time?** The ticket allows twice. The rule needs a whole second search, and with no room for gaps that one can be the longer. On random messages, the two took up to about 2.6 times as long as one. I kept the rule.

## Rules that must always hold
1. No request byte is overwritten while a step still needs it, unless it was saved first.
2. The reply matches the two-buffer reply exactly, so nothing of the request is left in its gaps.
3. A field that I pinned keeps its offset.
4. The plan never uses more scratch than it reports, working values included, or more buffer than the chip has.
5. A field is saved only when the chosen offsets and order would lose it, and "the least possible" is said only when it's true.
6. I'm told that a reply doesn't fit only when it really doesn't.
7. A working value is never put in the buffer, and nothing of it is left in scratch when the plan ends.
8. No step runs before one that it's `after`, and every step finds its inputs intact, working values included.
9. Once a secret's wipe is done, no byte of it is left in the buffer or in scratch. That holds for scratch even if no step fills its working values.
10. Apart from the added `zero` lines, the plan is the one that I'd get without the `secret` marks.
11. Steps run as I listed them, unless that takes more scratch.

## Other rules
- A plan covers only a run in which every step goes ahead. Code that stops early has to wipe scratch and its secrets itself.
- A secret is wiped straight after the last step to run that reads it, before any other work, or at the very start if no step reads it.
- Secrets that are due at the same point are wiped in the order of their `request` lines, and never share a `zero` line.
- A secret's wipe covers the buffer and then scratch, each from the lowest byte up, with one line for each unbroken stretch.
- A wipe leaves alone the bytes that a reply field has gone over, so a step has to write all of such a field.
- Each `move` of a secret is followed at once by one `zero` line, for the bytes of its old place that its new place doesn't cover, even if they're overwritten next. Other moves get no such line.
- The closing `zero` lines, for the gaps and for scratch, are printed even where they repeat a wipe.
- What a step computes from a secret isn't itself a secret, and a working value can't be marked as one.
- A reply has zeroed gaps only if, with `max_reply` at the sum of its fields and the same effort, the message would get more scratch or no plan. It starts at byte 0 and ends with its last field.
- Only `reads_first` lets a step overwrite its inputs, and then only with reply fields.
- If the listed order needs no more scratch with the printed offsets, the steps run as listed, even if that saves more fields. The offsets aren't chosen to suit that order.
- Otherwise, in a message of up to 64 steps, two steps that run one straight after the other are out of listed order only if swapping them would raise the message's scratch.
- Less scratch wins over the listed order, so a step is only sure to wait for the results that it reads and the steps that it's `after`, even if a check is listed above it.
- The planner wants the least scratch at any one time, and not the fewest saves, so another plan with the same scratch may save fewer fields.
- A field is saved whole, even if only one of its bytes is overwritten, and only ever to scratch, never to a spare part of the buffer.
- Scratch goes first to a step's saves, and then to its working values in the order that it lists them. A working value isn't moved before it's written.
- Only a message with working values wipes all of its scratch. Apart from its secrets, what's left of the request isn't otherwise wiped, in scratch or in the buffer beyond the reply.
- Request fields are listed in order of offset and can't overlap. Request bytes that no step reads may be overwritten at any time.
- A message's request fields, reply fields and working values share one set of names, made of ASCII letters, digits and `_`, in which `secret` is a name like any other. Its steps have another, in which `after` and `reads_first` are names like any other.
- A reply field or a working value that no step writes is reported by name, at its `message` line.
- Each message gets its own least scratch, and "scratch to reserve" is the largest of those.
- A message of up to five steps, five fields a side and a 16-byte buffer gets "the least possible" at the default effort, however many working values it has.
- A larger one may get "the least found", which can be more than the least. In a full buffer it was up to 6 bytes more on 1 of 20 generated messages with 40 fields a side, and on 7 of 20 with 100.
- It may give up, with exit code 4, even with bytes to spare between the pins. Of generated replies that fill their holes exactly, it did on 2 of 20 with 48 fields and 8 pins, and on 7 of 20 with 16 pins.
- At any size and effort, a plan needs no more scratch than this layout would with the steps as listed, if the layout is allowed. Each free result of a `reads_first` step goes on that step's input, if they're the step's only reply field and only request field, they're the same size, and no other step reads the input. The other free fields go side by side in one stretch that no step reads and no pin uses. Such a step may also use working values.
- An effort above the default never gives more scratch than the default does, or a longer reply with the same scratch. Of any other two efforts, the higher may do worse.
- The same file and effort always give the same plan.

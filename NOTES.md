# Notes

## Open questions
- **May a reply have gaps?** The spec doesn't say. Here it may, since it says to use scratch only when necessary, and a gap can make scratch unnecessary. The planner wants the least scratch first, and the shortest reply second. `max_reply` caps the length where gaps aren't wanted.
- **May a step overwrite its own inputs?** The spec only protects "a later step". A step on a small chip often writes as it reads, so here it may not, unless it's marked `reads_first`.
- **When is a save "necessary"?** Here, when the chosen offsets and order would otherwise lose the field. The planner wants the least scratch at any one time, and not the fewest saves, so another plan with the same scratch may save fewer fields. That was so for 12 of 5,000 small generated messages.
- **Is "the least found" good enough?** In a full buffer, a search that doesn't finish can save a field when some plan saves none. It asked for up to 6 needless bytes on 1 of 20 generated messages with 40 fields a side, and on 7 of 20 with 100. The alternative is to print nothing unless the least is known.
- **May it give up on a reply that fits?** It does, with exit code 4, on some replies that fill the holes between their pins exactly: 2 of 20 generated ones with 48 fields and 8 pins, and 7 of 20 with 16 pins. One with 64 fields needed an effort above 1,000. Any packer has to give up sometimes, but a cleverer one would do so less often, at the cost of more unproved code behind "can't be fitted".
- **Should a plan wipe what's left of the request?** The spec doesn't ask for that, so a PIN block can stay in scratch, or in the buffer beyond the reply. The alternative is to end each plan by zeroing both.
- **May a field be saved in a spare part of the buffer?** The spec says scratch, so a pinned result that covers an input costs scratch even when the buffer has room to spare. The alternative would need less scratch.

## Rules that must always hold
1. No request byte is overwritten while a step still needs it, unless it was saved first.
2. The reply matches the two-buffer reply exactly, so nothing of the request is left in its gaps.
3. A field that I pinned keeps its offset.
4. The plan never uses more scratch than it reports, or more buffer than the chip has.
5. A field is saved only when that's necessary, and "the least possible" is said only when it's true.
6. I'm told that a reply doesn't fit only when it really doesn't.

## Other rules
- Steps affect each other only through reply fields. Two steps that share none may run in either order, even if one is listed first.
- A field is saved whole, even if only one of its bytes is overwritten, and only ever to scratch, never to a spare part of the buffer.
- Request fields are listed in order of offset and can't overlap. Request bytes that no step reads may be overwritten at any time.
- A reply starts at byte 0 and ends with its last field. Scratch, and the buffer beyond the reply, aren't wiped.
- A message's request and reply fields share one set of names, made of ASCII letters, digits and `_`.
- Each message gets its own least scratch, and "scratch to reserve" is the largest of those.
- The same file and effort always give the same plan.

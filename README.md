# replyplan
Plans how a chip with room for only one message can build each reply in the buffer that holds its request. You list the request's layout, the reply's fields and the steps that compute them. It chooses the reply's offsets and the order of the steps, saves a field in scratch space where it has to, and checks the plan against a run with two buffers.

    stet build
    tmp/main examples/balance.txt

That file says:

    buffer 12

    message balance
      request account 8
      request nonce   4

      reply status 2 at 0
      reply amount 6
      reply mac    4

      step check:  account -> status
      step lookup: account -> amount
      step seal reads_first: nonce status amount -> mac

and its plan is:

    message balance
      reply: 12 bytes
        status buffer[0..2] pinned
        amount buffer[2..8]
        mac buffer[8..12]
      scratch: 8 bytes, the least possible
      work:
        save account: buffer[0..8] -> scratch[0..8]
        run  check: account scratch[0..8] -> status buffer[0..2]
        run  lookup: account scratch[0..8] -> amount buffer[2..8]
        run  seal: nonce buffer[8..12] status buffer[0..2] amount buffer[2..8] -> mac buffer[8..12]
      checked: no input is lost, and the reply matches a run with two buffers

    scratch to reserve: 8 bytes

examples/reader.txt has two larger messages. With no file, it reads standard input.

## Describing messages
| Line | Meaning |
|-|-|
| `buffer SIZE` | The chip's buffer, of up to 1,048,576 bytes. This comes first. |
| `message NAME` | Starts a request and its reply. A file can have several. |
| `request NAME SIZE [at OFFSET] [secret]` | The request's next field. Without `at`, it follows the previous one. `secret` has it wiped as soon as it's been used. |
| `reply NAME SIZE [at OFFSET]` | A reply field. `at` pins it. |
| `temp NAME SIZE` | A working value, such as a session key, which isn't part of the reply. It may be larger than the buffer. A message's working values add up to 1,048,576 bytes at most. |
| `max_reply SIZE` | The longest that this reply may be, which is otherwise the buffer's size. To forbid gaps, give the sum of its fields. |
| `step NAME [reads_first] [after STEP...]: INPUT... -> OUTPUT...` | A step, which reads fields and working values, and writes reply fields and working values. Either list may be empty. |

Numbers are decimal or `0x` hex, and `#` starts a comment. List a field or a working value before the steps that use it, and list the steps in an order that would work with two buffers. Exactly one step writes each reply field and each working value.

A step's results are kept off its own inputs, since it may write as it reads. Mark it `reads_first` if it's done with all of its inputs before it writes anything, as a hash is. That only lets its reply fields go over its inputs, and never its working values.

### Working values, checks and waiting
    buffer 16
    message generate_ac
      request nonce 4
      request amount 4
      request pin_block 8 secret
      temp key 16
      reply cryptogram 8 at 0
      step verify: pin_block ->
      step derive after verify: nonce -> key
      step sign: key amount -> cryptogram

needs 20 bytes of scratch, for this work:

    run  verify: pin_block buffer[8..16] ->
    zero buffer[8..16]
    run  derive: nonce buffer[0..4] -> key scratch[0..16]
    save amount: buffer[4..8] -> scratch[16..20]
    run  sign: key scratch[0..16] amount scratch[16..20] -> cryptogram buffer[0..8]
    zero scratch[0..20]

A working value lives only in scratch, from the start of the step that writes it to the end of the last that reads it. If none reads it, it's room for that one step. A message that has any ends by zeroing its scratch.

A step with no outputs is a check. Nothing waits for a check unless you say so. `after` names steps listed above that all have to run first, even if that costs scratch, though others may come between.

### The order of the steps
Steps run as you listed them, unless that takes more scratch with the offsets that were chosen. If it does, in a message of up to 64 steps, two that run one straight after the other are out of order only if swapping them would take more scratch. Less scratch always wins, so use `after` wherever a step has to wait for one whose results it doesn't read.

### Secrets
A `secret` request field, such as `pin_block` above, is wiped straight after the last step to run that reads it, or at the very start if none does. If it was saved, its copy in scratch is wiped next. Bytes of it that a reply field has already gone over are left alone, so its wipe may take several `zero` lines, or none, and a step has to write all of such a reply field. Each `move` of a secret is followed at once by a `zero` line for what it leaves behind. A working value can't be secret. Marking a field only adds `zero` lines to the plan, and doesn't make its readers run any sooner.

A plan covers only a run in which every step goes ahead. If your code stops early, as when a check fails, it has to wipe scratch and its secrets itself.

## Reading a plan
`buffer[2..8]` is bytes 2 to 7. `save` copies a field to scratch, `run` runs a step with its inputs where the line says, and `zero` clears a secret, a gap in the reply, or the scratch. `move` slides a saved field or a working value down within scratch to make room. Its ranges may overlap, so copy from the lowest byte up.

The scratch size is the most that saved fields and working values take together during any step. The planner wants the least of that, and then the shortest reply. "The least possible" means that no offsets and order need less scratch. "The least found" means that the search didn't finish, which is common beyond ten free fields when some scratch is needed. The plan is just as safe. A higher `--effort` than the default of 100 may improve it, and never gives a worse one than the default does. Beyond 64 request fields, reply fields or steps, a plan is only known to be the least if it needs no scratch, or just what one step's working values take.

One layout that it tries puts the free fields on bytes that no step reads, or if they don't fit there, as late as `max_reply` allows. Another puts the result of each `reads_first` step on that step's own input, where nothing else needs it. A reply has gaps only if forbidding them with `max_reply` would give more scratch, or no plan.

At the default effort, a search takes up to about a second. One on a message with 65,536 fields takes up to three, and one with 300,000 that are mostly saved takes twenty. A million secrets add under a second. A million working values take about three seconds and up to 650 MB, but if scratch holds 100,000 while others come and go among them, that takes half a minute, and grows with the square of their number. The checks add about a second for every 80 MB that the steps read in all. A higher effort takes longer in proportion, but the search stays under 512 MB.

If a search doesn't finish and its reply has gaps, a second one forbids them, and the two take two to three times as long as the first. Above the default effort, searches that don't finish are also made at the default, which can double the time. Tens of thousands of pins, or 100,000 working values among a few dozen steps, can take far longer than any of these times.

| Exit code | Meaning |
|-|-|
| 0 | Every message has a plan. Otherwise no plan is printed. |
| 1 | A reply can't fit. |
| 2 | The input or an option is wrong. |
| 3 | The output couldn't be written. |
| 4 | It gave up fitting fields between pins, which can happen with bytes to spare. A higher `--effort` may settle it. |
| 5 | A plan failed its checks, which is a bug in replyplan. |

## What's proved, checked and tested
**Checked on every run.** The search isn't proved. Instead, each plan is audited byte by byte, and isn't printed unless it passes. It's proved that in a plan that passes (src/rules.stet and src/chip.stet):
- each step runs exactly once, and later than every step that it's `after`
- each step finds all of its inputs intact
- a step's results don't go over each other or over its inputs, except that a `reads_first` step's reply fields may go over its inputs
- the reply is exactly what a chip with two buffers would build in the same layout, for any request and whatever the steps compute
- the reply's fields don't overlap, its gaps are zero, and it's no longer than `max_reply`
- pinned fields keep their offsets
- nothing is read or written outside the chip's buffer, or past the plan's scratch size
- a working value is never in the buffer, and if the message has any, scratch ends as all zeros
- a secret is gone from the buffer and from scratch straight after its last reader, before any other `save`, `move` or `run`. One that no step reads is gone before the first of those
- no working value is put over a byte of a secret, so a secret is gone from scratch by then even if no step writes anything to its working values

Each plan is also tried against a run with two buffers on four sample requests, with a hash standing in for each step.

**What those proofs assume of your code:**
- It follows the plan to the end, and copies each `save` and `move` from the lowest byte up.
- Each step writes every byte of its listed results, and nothing else. A byte of a reply field that it skips may still hold part of a secret. A working value that's only room needn't be filled for a secret's wipe to work.
- A step's results depend only on its listed inputs, and it really reads first if you marked it so.

They don't follow what a step copies or computes from a secret or a working value. That counts as a new value.

**Proved for every file that's accepted** (src/message.stet):
- the request's fields are in order, don't overlap and are inside the buffer
- `max_reply` and the working values are within their limits
- `after` names only earlier steps
- each reply field and working value is written by exactly one step, which is listed before any that reads it

**Proved of adding the wipes** (src/wipe.stet): it changes nothing in the plan but its `zero` lines, and nothing at all if there are no secrets. It's only tested that the closing `zero` lines stay as they were, and that the search ignores the marks.

**Proved of a refusal** (src/packing.stet): if it says that two pins overlap, that a pin goes past the reply's limit, or that the fields add up to too much, then that's true.

**Only tested.** The proofs don't cover reading the file, or putting a plan or a refusal into words. Nor do they say that a plan is found, that its saves are needed, that its steps keep to the listed order, or that its scratch is the least.

| What | How it's tested |
|-|-|
| The file is read as it was written | Examples, and generated descriptions |
| The printed text says what the plan does, and each save in it is needed | A test follows the text as an engineer would, on messages of up to 40 fields a side, and of up to 80 steps with working values, checks and waits |
| A wipe covers just the bytes that hold its secret, in the order that NOTES.md gives, each move of a secret has its `zero` line, and the rest of the plan is the same as without the marks | That test again, on the same kinds of message with about half of the request marked |
| Steps run out of turn only where that saves scratch | Against the exact model's scratch for the listed order and for each swap, on up to 65 steps or 200 fields a side |
| Scratch is handed out in the order that NOTES.md gives | Examples |
| "Scratch to reserve" is the most that any message needs | Examples |
| A plan is found when there is one, unless it gives up with exit code 4, and "can't be fitted around the pinned ones" is true | Against a planner that tries every offset and order, on up to 4 fields a side. Larger replies, of up to 64 fields, are made so that they're known to fit |
| "The least possible" is true | Against that same planner. On 20 to 64 fields, against an exact model, where at most 5 fields are free and the steps form at most 5 chains, and on rings of pinned fields whose answer is known. With up to 12 free fields or with independent steps, only that neither a hidden plan nor a long random search beats it. With working values, checks and waits, against an exact model on up to 8 steps and 3 fields a side, and on up to 66 steps whose answer is known |
| Five steps and five fields a side in a 16-byte buffer get "the least possible" | Generated messages, with up to 500 working values |
| "The least found" is no worse than putting the free fields in spare room | On up to 200 fields a side, where one stretch that no step reads holds them all. On up to 70, where the buffer is a few bytes too short to hold the reply after the request |
| It's no worse than putting results on their own inputs | On up to 70 such results, with pins, working values and other free fields, and on one message of 123,361 |
| A reply has gaps only if they save scratch | Against the same message with gaps forbidden, on up to 70 fields a side |
| An effort above the default is no worse than the default | On four messages at 101 or 200, and on a hundred with 3 and 2 standing in for those efforts |
| A long search stays under 512 MB | slow/memory.sh, which is run by hand. It's only proved that the number of dead ends that a search remembers has a limit |

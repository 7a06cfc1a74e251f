# replyplan
Some chips, such as the card reader in a payment terminal, have room for only one message. They have to build each reply in the buffer that holds its request, without overwriting anything that they still need.

replyplan works out how. You list the request's fields, the reply's fields and the steps that compute them. It chooses where the reply's fields go and in what order the steps run, and uses as little scratch space outside the buffer as it can. It checks each plan before it prints it.

## A first plan
examples/balance.txt describes one message:

    buffer 12

    message balance
      request account 8
      request nonce   4

      reply status 2 at 0
      reply amount 6
      reply mac    4

      step check:  account -> status
      step lookup: account -> amount
      step seal reads_first: nonce status amount -> mac

Build the program, and run it on that file. With no file, it reads standard input.

    stet build
    tmp/main examples/balance.txt

It prints:

    message balance
      reply: 12 bytes
        status buffer[0..2] pinned
        amount buffer[2..8]
        mac buffer[8..12]
      scratch: 8 bytes, the least possible
      work:
        save account: buffer[0..8] -> scratch[0..8]
        run  check: account scratch[0..8] -> status buffer[0..2]
        run  lookup: account scratch[0..8] -> amount buffer[2..8]
        run  seal: nonce buffer[8..12] status buffer[0..2] amount buffer[2..8] -> mac buffer[8..12]
      checked: no input is lost, and the reply matches a run with two buffers

    scratch to reserve: 8 bytes

`buffer[2..8]` means bytes 2 to 7. Your code has to do the lines of work in order:
- `save` copies a request field to scratch.
- `run` runs a step, with its inputs and results where the line says.
- `move` shifts a value down within scratch to make room. Its ranges may overlap.
- `zero` clears a secret, a gap in the reply, or the scratch.

## Describing messages
| Line | Meaning |
|-|-|
| `buffer SIZE` | The size of the chip's buffer. This comes first. |
| `message NAME` | Starts a request and its reply. A file can have several, as examples/reader.txt does. |
| `request NAME SIZE [at OFFSET] [secret]` | The request's next field. Without `at`, it follows the previous one. |
| `reply NAME SIZE [at OFFSET]` | A reply field. `at` pins it. |
| `temp NAME SIZE` | A working value, such as a session key, which isn't part of the reply. It may be larger than the buffer. |
| `max_reply SIZE` | The longest that this reply may be, which is otherwise the buffer's size. To forbid gaps, give the sum of its fields. |
| `step NAME [reads_first] [after STEP...]: INPUT... -> OUTPUT...` | A step, which reads fields and working values, and writes reply fields and working values. Either list may be empty. |

Numbers are decimal or `0x` hex, and `#` starts a comment. List a field or a working value before the steps that use it, and list the steps in an order that would work with two buffers. Exactly one step writes each reply field and each working value.

A step's results are kept off its own inputs, since it may write as it reads. Mark it `reads_first` if it's done with all of its inputs before it writes anything, as a hash is. That only lets its reply fields go over its inputs, and never its working values.

Steps run as you listed them, unless that takes more scratch with the chosen offsets. So a step is only sure to wait for the results that it reads, and for the steps that it's `after`. Those have to be listed above it, and they run first even if that costs scratch.

### Checks, working values and secrets
examples/generate_ac.txt checks a PIN, derives a key and signs with it:

    buffer 16

    message generate_ac
      request nonce     4
      request amount    4
      request pin_block 8 secret
      temp key 16
      reply cryptogram 8 at 0

      step verify: pin_block ->
      step derive after verify: nonce -> key
      step sign: key amount -> cryptogram

`tmp/main examples/generate_ac.txt` prints:

    message generate_ac
      reply: 8 bytes
        cryptogram buffer[0..8] pinned
      scratch: 20 bytes, the least possible
      work:
        run  verify: pin_block buffer[8..16] ->
        zero buffer[8..16]
        run  derive: nonce buffer[0..4] -> key scratch[0..16]
        save amount: buffer[4..8] -> scratch[16..20]
        run  sign: key scratch[0..16] amount scratch[16..20] -> cryptogram buffer[0..8]
        zero scratch[0..20]
      checked: no input is lost, and the reply matches a run with two buffers

    scratch to reserve: 20 bytes

`verify` is a check, which is a step with no outputs. Nothing waits for a check unless you say so with `after`.

`key` is a working value. It lives only in scratch, from the step that writes it to the last that reads it. If no step reads it, it's just room for its writer. A message that has any ends by zeroing its scratch.

`pin_block` is a secret, which only a request field can be. It's wiped from the buffer and from scratch straight after the last step to run that reads it, or at the start if none does. Bytes that a reply field has already gone over are left alone.

## How good a plan is
A plan's scratch is the most that saved fields and working values take together during any step. The planner wants the least of that, and then the shortest reply. A reply has gaps only if forbidding them would take more scratch, or leave no plan.

"The least possible" means that no plan needs less scratch. A message of up to five steps and five fields a side, in a 16-byte buffer, gets that at the default effort, however many working values it has. "Five fields a side" means five in the request and five in the reply.

"The least found" means that the search didn't finish, which is common with more than ten unpinned fields. The plan is just as safe. An `--effort` above the default of 100 may improve it, and never does worse than the default.

## Limits
The buffer may have up to 1,048,576 bytes, and a message's working values may add up to as many. Beyond 64 request fields, reply fields or steps, a plan is only known to be the least if it needs no scratch, or just what one step's working values take.

These are rough times at the default effort:

| Message | Time |
|-|-|
| A few fields | Under a second |
| 10 to 200 fields a side | Up to 4 seconds |
| 65,536 fields a side, so 131,072 in all | Up to 11 seconds |
| A million secrets or working values | About 2 seconds and 700 MB at most |

Some huge messages take a minute or more, such as those with tens of thousands of pins, or with 100,000 values in scratch at once. The checks add about a second for every 80 MB that the steps read. A higher effort takes longer in proportion, and may repeat the default's searches too, but the search stays under 512 MB.

## Exit codes
| Exit code | Meaning |
|-|-|
| 0 | Every message has a plan. Otherwise no plan is printed. |
| 1 | A reply can't fit. |
| 2 | The input or an option is wrong. |
| 3 | The output couldn't be written. |
| 4 | It gave up fitting fields between pins, which can happen with bytes to spare. A higher `--effort` may settle it. |
| 5 | A plan failed its checks, which is a bug in replyplan. |

## What's proved and what's tested
### Checked on every run
The search isn't proved. Instead, each plan is audited byte by byte, and isn't printed unless it passes. It's also tried against a run with two buffers on four sample requests, with a hash standing in for each step.

These things are proved of any plan that passes the audit (src/rules.stet and src/chip.stet):
- Each step runs exactly once, later than every step that it's `after`, and finds its inputs intact.
- A step's results don't go over each other or over its inputs, except as `reads_first` allows.
- The reply is exactly what a chip with two buffers would build in the same layout, for any request and whatever the steps compute.
- Pinned fields keep their offsets. The reply's fields don't overlap, its gaps are zero, and it's no longer than `max_reply`.
- Nothing is read or written outside the buffer, or past the plan's scratch size.
- A working value is never in the buffer, and if the message has any, scratch ends as all zeros.
- Once no step is left to read a secret, it's gone from the buffer and from scratch before the next `save`, `move` or `run`, and when the plan ends.
- No working value is put over a secret, so that holds for scratch even if no step fills its working values.

### What the proofs assume of your code
- It follows the plan to the end. If it stops early, as when a check fails, it has to wipe scratch and its secrets itself.
- It copies each `save` and `move` from the lowest byte up.
- Each step writes every byte of its listed results, and nothing else. A byte of a reply field that it skips may still hold part of a secret. A working value that's only room needn't be filled for a secret's wipe to work.
- A step's results depend only on its listed inputs, and it really reads first if you marked it so.

What a step copies or computes from a secret or a working value counts as a new value, and the proofs don't follow it.

### Also proved
- In every message that's accepted, the request's fields are in order, apart and inside the buffer, and `max_reply` and the working values are within their limits. `after` names only earlier steps, and each result has exactly one writer, which is listed before its readers (src/message.stet).
- Adding the wipes of secrets changes nothing in a plan but its `zero` lines, and nothing at all if there are no secrets (src/wipe.stet).
- If a refusal says that two pins overlap, that a pin goes past the reply's limit, or that the fields add up to too much, then that's true (src/packing.stet).

### Only tested
Everything else is only tested. `stet test --scripts` runs the tests, and `stet prove` checks the proofs. The model in this table is a slow planner that tries every offset and order.

| What | How it's tested |
|-|-|
| The file is read as it was written. | Examples and generated files |
| The printed text says what the plan does, and each save is needed. | By following the text, on generated messages |
| Each wipe covers just its secret, and marking a secret changes nothing else. | By following the text, with and without marks |
| Scratch is handed out and reserved as NOTES.md says. | Examples |
| Steps run out of turn only to save scratch. | Against the model |
| A reply that fits gets a plan, or exit code 4. | Against the model, and on replies made to fit |
| "The least possible" is true. | Against the model, or known plans if it's too slow |
| Five steps and five fields a side get "the least possible". | Generated messages |
| "The least found" is no worse than the layouts in NOTES.md. | Against known plans |
| A reply has no needless gaps. | Against the same message with gaps forbidden |
| An effort above the default does no worse. | By planning at both efforts |
| A long search stays under 512 MB. | slow/memory.sh, which is run by hand |

# replyplan
Plans how a chip with room for only one message can build each reply in the buffer that holds its request. You list the request's layout, the reply's fields and the steps that compute them. It chooses the reply's offsets and the order of the steps, saves a field in scratch space where it has to, and checks the plan against a run with two buffers.

    stet build
    tmp/main examples/balance.txt

That file says:

    buffer 12

    message balance
      request account 8
      request nonce   4

      reply status 2 at 0
      reply amount 6
      reply mac    4

      step check:  account -> status
      step lookup: account -> amount
      step seal reads_first: nonce status amount -> mac

and its plan is:

    message balance
      reply: 12 bytes
        status buffer[0..2] pinned
        amount buffer[2..8]
        mac buffer[8..12]
      scratch: 8 bytes, the least possible
      work:
        save account: buffer[0..8] -> scratch[0..8]
        run  check: account scratch[0..8] -> status buffer[0..2]
        run  lookup: account scratch[0..8] -> amount buffer[2..8]
        run  seal: nonce buffer[8..12] status buffer[0..2] amount buffer[2..8] -> mac buffer[8..12]
      checked: no input is lost, and the reply matches a run with two buffers

    scratch to reserve: 8 bytes

examples/reader.txt has two larger messages. With no file, it reads standard input.

## Describing messages
| Line | Meaning |
|-|-|
| `buffer SIZE` | The chip's buffer, of up to 1,048,576 bytes. This comes first. |
| `message NAME` | Starts a request and its reply. A file can have several. |
| `request NAME SIZE [at OFFSET]` | The request's next field. Without `at`, it follows the previous one. |
| `reply NAME SIZE [at OFFSET]` | A reply field. `at` pins it. |
| `max_reply SIZE` | The longest that this reply may be, which is otherwise the buffer's size. To forbid gaps, give the sum of its fields. |
| `step NAME [reads_first]: INPUT... -> OUTPUT...` | A step, which reads request or reply fields, and writes one or more reply fields. |

Numbers are decimal or `0x` hex, and `#` starts a comment. List a field before the steps that use it, and list the steps in an order that would work with two buffers. Exactly one step writes each reply field.

A step's results are kept off its own inputs, since it may write as it reads. Mark it `reads_first` if it's done with all of its inputs before it writes anything, as a hash is.

## Reading a plan
`buffer[2..8]` is bytes 2 to 7. `save` copies a field to scratch, `run` runs a step with its inputs where the line says, and `zero` clears a gap in the reply. `move` slides a saved field down within scratch to make room. Its ranges may overlap, so copy from the lowest byte up.

The planner wants the least scratch, and then the shortest reply. "The least possible" means that no offsets and order need less scratch. "The least found" means that the search didn't finish, which is common beyond ten free fields when some scratch is needed. The plan is just as safe, and a higher `--effort` than the default of 100 may improve it. Beyond 64 request or reply fields, only a plan with no scratch is known to be the least.

At the default effort, a message takes up to about a second. One with 65,536 fields takes two, and one with 300,000 that are mostly saved takes twenty.

| Exit code | Meaning |
|-|-|
| 0 | Every message has a plan. Otherwise no plan is printed. |
| 1 | A reply can't fit. |
| 2 | The input or an option is wrong. |
| 3 | The output couldn't be written. |
| 4 | It gave up fitting fields between pins. A higher `--effort` may settle it. |
| 5 | A plan failed its checks, which is a bug in replyplan. |

## What's proved, checked and tested
**Checked on every run.** The search isn't proved. Instead, each plan is audited byte by byte before it's printed. It's proved (src/rules.stet) that in a plan that passes:
- each step that it runs finds the original bytes of every request field that it reads, in the buffer or in scratch, and its results don't go over them unless it's `reads_first`
- pinned fields keep their offsets, and every field is inside the reply, which is within its limit
- no save or move writes past the reported scratch size

**Also checked on every run, by code that's only tested:** that each step runs once, after the steps whose results it reads, that reply fields stay intact and gaps are cleared, and that the reply equals the two-buffer reply for four sample requests. A hash stands in for each step, so the chip's own code has to read and write only what you listed.

**Only tested:** reading the file; that the printed text says what the plan does; that a plan is found when there is one; and that "the least possible" and "can't fit" are true. The last three are compared with a planner that tries every offset and order, on small messages.

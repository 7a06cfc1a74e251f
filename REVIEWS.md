# Reviews

## 2027-01-08, of ecdb9aa
No wrong or unsafe plan, false "least possible", false refusal or panic was found. There's one minor bug, in speed, and five gaps for the owner to decide.

### What was tried
- 29,800 random messages of up to 5 fields a side and 6 steps, with pins, working values, `after`, `reads_first` and secrets, against a new planner that tries every offset and order. The scratch, the reply's length and the refusals all agreed. So did 19,000 of up to 10 fields a side and 11 steps, with at most 2 fields free.
- Those plans, and 24,000 of up to 70 fields a side and 80 steps, were followed byte by byte from the printed text. Over 6,000 had a `move`. Each wipe covered just its secret's bytes, at the right line, and taking the marks off changed nothing else.
- The 16 given cases, rings of 63, 64 and 65 fields, and random messages of up to 50,000 fields a side.
- Keywords as names, `secret` in the wrong places, CR LF, a byte-order mark, odd numbers, empty messages, a file cut short at every byte, a file given twice, links, pipes, a full disk, and its own output as input.

### Bug (minor): fitting fields between very many pins takes far longer than README.md says
This reply has `2 * n` fields, half of them pinned, and plenty of room:

    awk -v n=32768 -v first=100 'BEGIN {
      print "buffer 1048576\nmessage m"
      for (i = 0; i < n; i++) {
        end += i == 0 ? first : i == 1 ? 160 - first : 4 + i * 7 % 11
        print "reply p" i, "1 at", end++ "\nreply f" i, i == 0 ? 60 : i < 3 ? 50 : 1 + i % 4
        print "step s" i ": -> p" i, "f" i
      }
      print "max_reply", end
    }' | tmp/main

- **Right:** README.md says that 65,536 fields take up to three seconds. With `first=60`, which only swaps the first two holes, it takes 0.13 s, or 0.4 s with `n=100000`.
- **Seen:** 5.6 s, and as long with `--effort 1`. With `n=100000` it took 58 s. It does print a plan. A card reader is unlikely to have so many pins.

### Gaps, for the owner to decide
README.md or NOTES.md names each of these, so they aren't counted as bugs.

1. **A secret outlives its wipe if a step doesn't write all of a result.** Should a wipe also clear the places that a secret was moved from?

       buffer 9
       message m
         request pin 8 at 1 secret
         temp a 4
         temp room 8
         reply ok 2 at 0
         step start: -> a
         step count after start: a -> ok
         step verify after count: pin -> room

   `pin` moves from `scratch[4..12]` to `scratch[0..8]`, and its wipe there is just `zero scratch[0..8]`. `room` is `scratch[8..16]`, and code that only needs room may well not fill it. Half of the PIN then stays until the closing `zero scratch`. Likewise, with `request pin 8 secret`, `reply text 8 at 0` and `step verify reads_first: pin -> text`, there's no `zero` line at all, so a step that writes a shorter text sends the rest of the PIN.
2. **"The least found" can be much further off than the 6 bytes that NOTES.md measured.** Should the search try putting a `reads_first` step's result on its own input? Take 40 request fields, where `inI` has `1 + I * 7 % 16` bytes, in a buffer that they fill. Each has a free `outI` of the same size, and `step sI reads_first: inI -> outI`. With the `reply` lines in order, it needs no scratch. With line J listing field `J * 11 % 40`, the same message gets 22 bytes, or 15 at `--effort 2000`. With 24 fields it gets 8, and with 100 it gets 59.
3. **A step can run before a check that's listed above it, even when that saves nothing.** Should ties keep the listed order? With `request pin 8`, `reply ok 1 at 0`, `step verify: pin -> ok` and `step pay: ->`, it runs `pay` first. Only `after` prevents that.
4. **It gives up on replies that have bytes to spare,** though NOTES.md mentions only those that fill their holes exactly. Take 12 holes of 21 bytes, each ending at a 1-byte pin, and 12 sets of free fields of 8, 6 and 6 bytes. One set fits in each hole, but it exits with 4. `--effort 1000` finds the plan. With 16 holes, `--effort 100000` found it in 13 s.
5. **What a step computes from a secret can't be wiped early.** With `step decrypt: pin -> clear_pin`, the enciphered `pin` is wiped at once, but the working value `clear_pin` stays in scratch after its last reader, until it's overwritten or the plan ends. The ticket rules out `secret` on a `temp` line.

## 2027-01-08, of bbb3023
No unsafe plan, false "least possible" or panic was found. There are two minor bugs, and one more gap for the owner. The code is the same as in the review above, so its findings are still open.

### What was tried
- 1,100 random messages of 6 to 13 reply fields, most of them free. Each was also planned mirrored, and with its sizes multiplied by up to 1,000. Neither ever beat a "least possible".
- 2,700 messages of 10 to 64 reply fields, timed. None took over 1.5 s, and about 70 gave up with exit code 4, as in gap 4 above. The plans with buffers under 1,500 bytes were followed byte by byte, with their wipes and the order of each step's operands.
- 1,000 messages of 6 to 20 reply fields, planned again with gaps forbidden if they had any, and 100 planned at two efforts.
- 6,000 messages of five steps and five fields a side. All got "the least possible", even at `--effort 1`.
- 300 files of six messages, whose plans were the same as for each message alone.
- Up to a million working values among 16 to 65 steps, and up to 170,000 passing through scratch in turn.
- NUL, escapes, Unicode spaces and UTF-16 in the file, odd options and paths, and closed standard input and output.

### Bug 1 (minor): a reply gets gaps that save no scratch
Each of these steps can put its result on its own input:

    awk -v n=20 -v stride=11 -v buffer=2048 'BEGIN {
      print "buffer", buffer "\nmessage m"
      for (i = 0; i < n; i++) print "request in" i, 1 + i * 7 % 16
      for (j = 0; j < n; j++) { i = j * stride % n; print "reply out" i, 1 + i * 7 % 16 }
      for (i = 0; i < n; i++) print "step s" i, "reads_first: in" i, "-> out" i
    }' | tmp/main

- **Right:** 166 bytes, with no gap and no scratch. NOTES.md allows gaps "when that takes less scratch", and README.md says that the planner wants the shortest reply next. It finds that plan itself if `max_reply 166` is added, or with `stride=1`.
- **Seen:** a reply of 168 bytes, and "scratch: 0 bytes, the least possible". Nothing says that the search for a shorter reply didn't finish. With `n=40` it's 355 bytes for 332, and with `n=100` it's 927 for 846. Of the 1,000 random messages, 8 had gaps that saved nothing, of 1 to 4 bytes, and the smallest had 13 reply fields.

### Bug 2 (minor): many working values among a few dozen steps can take a minute
    awk -v n=1000000 -v k=64 -v a=103 'BEGIN {
      print "buffer 1048576\nmessage m"
      for (i = 0; i < k; i++) { size[i] = 1 + i * i * a % 16000; end += size[i]; print "request in" i, size[i] }
      for (i = 0; i < k; i++) print "reply out" i, size[k - 1 - i]
      for (t = 0; t < n; t++) print "temp t" t, 1
      for (i = 0; i < k; i++) printf "\nstep s%d: in%d in%d -> out%d", i, i, (i + 1 + i * 7 % (k - 1)) % k, i
      for (t = 0; t < n; t++) printf " t%d", t
      print "\nmax_reply", end
    }' | tmp/main

- **Right:** README.md says that a million working values take about three seconds. Its exception doesn't apply, since the last step writes them all and none comes or goes. With `k=65` it takes 1 s.
- **Seen:** 66 s, and then a plan. Of 80 variants of `k` and `a`, 13 took over 10 s. With only `n=100000`, and `k=48` and `a=101`, it took 14 s. A card reader is unlikely to have so many working values.

### Gap, for the owner to decide
**A higher `--effort` can give a plan that needs more scratch.** README.md says only that it "may improve it". Should it keep the best of what a lower effort finds? Bug 1's message with `n=29`, `stride=17` and `buffer=247` gets 9 bytes by default, and 14 at `--effort 200`. Of 100 random messages of 12 to 24 fields a side, 6 got worse at `--effort 300`. One of those went from 0 bytes to 7.

// These tests run the real main on a simulated machine. They're grouped by rule.
import server/scenarios { CommandResult, run_command, write_file }
import ./handmade { in_place_lines, in_place_size, needless_gaps_lines, record_fields, records }

const reader: [u8] = embed "../examples/reader.txt"
const checked = "  checked: no input is lost, and the reply matches a run with two buffers\n\n"

fn with_tool(scene: fn()) {
  scenarios.run(main, autostart: false, files: [("reader.txt", reader.utf8_lossy())], scene)
}

fn run_lines(lines: Str) -> CommandResult {
  run_command("--effort 1", input: lines.replace(";", "\n"))
}

fn refusal(exit_code: u8, text: Str) -> CommandResult {
  CommandResult { exit_code, stderr: "replyplan: {text}\n" }
}

fn bytes(count: Int) -> Text {
  if count == 1 { "1 byte" } else { "{count} bytes" }
}

// Returns all that's printed for one message. `layout` has its fields from left to right, with `; `
// between them, and the reply ends where the last one does.
fn plan_text(name: Str, layout: Str, scratch: Int, work: Str) -> Text {
  end = layout.cut_last('.').1?.cut(']').0.to_int() else panic("no span in {layout}")
  var text = "message {name}\n  reply: {bytes(end)}\n"
  for field in layout.split_text("; ") { text.add("    {field}\n") }
  text.add("  scratch: {bytes(scratch)}, the least possible\n  work:\n")
  for line in work.lines() { text.add("    {line}\n") }
  text + checked
}

// Compares the whole output. A `;` in the input ends a line.
fn expect_plans(input: Str, plans: [Text], reserve: Int, options: Str = "") {
  stdout = "{plans.join("")}scratch to reserve: {bytes(reserve)}\n"
  with_tool(() => {
    expect run_command(options, input.replace(";", "\n")) == CommandResult { stdout }
  })
}

// Compares the whole output for a file that has one message, with these lines.
fn expect_plan(
  buffer_size: Int,
  lines: Str,
  layout: Str,
  scratch: Int,
  work: Str,
  options: Str = "",
) {
  plan = plan_text("m", layout, scratch, work)
  expect_plans("buffer {buffer_size}; message m; {lines}", [plan], reserve: scratch, options)
}

// ---- What is printed ----

test "the layout, the work and the scratch size are printed for each message" with scenarios {
  input = """
    buffer 7
    message swap
      request a 3; request b 4; reply x 4 at 3; reply y 2 at 0
      step t: b -> y; step s: a -> x
    message ping
      reply status 1; step accept: -> status
    """
  expected = """
    message swap
      reply: 7 bytes
        y buffer[0..2] pinned
        x buffer[3..7] pinned
      scratch: 3 bytes, the least possible
      work:
        save a: buffer[0..3] -> scratch[0..3]
        run  t: b buffer[3..7] -> y buffer[0..2]
        run  s: a scratch[0..3] -> x buffer[3..7]
        zero buffer[2..3]
      checked: no input is lost, and the reply matches a run with two buffers

    message ping
      reply: 1 byte
        status buffer[0..1]
      scratch: 0 bytes, the least possible
      work:
        run  accept: -> status buffer[0..1]
      checked: no input is lost, and the reply matches a run with two buffers

    scratch to reserve: 3 bytes

    """
  with_tool(() => {
    expect run_lines(input) == CommandResult { stdout: expected }
  })
}

test "the example file gets a plan" with scenarios {
  with_tool(() => {
    expect run_command("reader.txt --effort 1").stdout.contains("scratch to reserve")
  })
}

test "an unsure plan is called the least found, and the most scratch is reserved" with scenarios {
  var input = "buffer 65; message small; request a 1; reply x 1 at 0; step s: a -> x; message large"
  var names = ""
  for index in 0..65 {
    input.add("; request in{index} 1")
    names.add(" in{index}")
  }

  input.add("; reply x 3 at 0; step s:{names} -> x; message empty")
  with_tool(() => {
    expect run_lines(input).stdout.lines().filter(line => line.trim().starts_with("scratch")) == [
      "  scratch: 1 byte, the least possible",
      "  scratch: 3 bytes, the least found",
      "  scratch: 0 bytes, the least possible",
      "scratch to reserve: 3 bytes",
    ]
  })
}

test "a file may have comments, hex numbers, CR LF and an empty message" with scenarios {
  source = """
    # A reader with a 16-byte buffer.
    buffer 0x10

    message get_data  # The nonce is at the very end.
      request tag 2
      request nonce 0x4 at 0xc
      reply value 0xa at 2
      reply status 2 at 0x0
      step fetch: tag nonce -> value
      step finish: -> status

    message reset

    """
  work = """
    run  fetch: tag buffer[0..2] nonce buffer[12..16] -> value buffer[2..12]
    run  finish: -> status buffer[0..2]
    """
  layout = "status buffer[0..2] pinned; value buffer[2..12] pinned"
  stdout = plan_text("get_data", layout, scratch: 0, work)
    + "message reset\n  reply: 0 bytes\n  scratch: 0 bytes, the least possible\n  work:\n"
    + "{checked}scratch to reserve: 0 bytes\n"
  with_tool(() => {
    write_file("windows.txt", source.replace("\n", "\r\n"))
    expect run_command("windows.txt") == CommandResult { stdout }
  })
}

test "beyond 64 request fields, a plan that saves any is only the least found" with scenarios {
  var request = "", inputs = "", sources = ""
  for at in 0..65 {
    request.add("request b{at} 1; ")
    inputs.add(" b{at}")
    sources.add(" b{at} {if at < 2 { "scratch" } else { "buffer" }}[{at}..{at + 1}]")
  }

  work = """
    save b0: buffer[0..1] -> scratch[0..1]
    save b1: buffer[1..2] -> scratch[1..2]
    run  add:{sources} -> sum buffer[0..2]
    """
  input = "buffer 65; message checksum; {request}reply sum 2 at 0; step add:{inputs} -> sum"
  plan = plan_text("checksum", layout: "sum buffer[0..2] pinned", scratch: 2, work)
  expect_plans(input, [plan.replace("least possible", "least found")], reserve: 2)
}

// ---- Refusals ----

test "a reply that doesn't fit is refused with the reason, and no plan is printed" with scenarios {
  (fields, reason) = each(
    ("reply x 2 at 7; reply y 1", "`x` is pinned past the 8 bytes that the reply may take"),
    ("reply x 2 at 0; reply y 1 at 1", "`x` and `y` are pinned over each other"),
    (
      "max_reply 4; reply x 2; reply y 3",
      "its fields add up to 5 bytes, which is more than the 4 bytes that the reply may take",
    ),
    (
      "reply x 1 at 4; reply y 5",
      "its free fields can't be fitted around the pinned ones in the 8 bytes that the reply may take",
    ),
  )
  with_tool(() => {
    expect run_lines("buffer 8; message fine; message m; {fields}; step s: -> x y")
      == refusal(1, "message m: {reason}")
  })
}

test "a reply that can't fit around a pin stops an earlier message's plan too" with scenarios {
  input = """
    buffer 8
    message ping; reply status 2; step accept: -> status
    message issue; reply status 2 at 3; reply token 4; step make: -> status token
    """
  reason =
    "its free fields can't be fitted around the pinned ones in the 8 bytes that the reply may take"
  with_tool(() => {
    expect run_command("", input.replace(";", "\n")) == refusal(1, "message issue: {reason}")
  })
}

test "the planner may give up fitting fields between pins, even with bytes to spare"
    with scenarios {
  input = "buffer 264; message records; {records(12, in_place: false)}"
  reason = "gave up fitting its free fields around the pinned ones; try a higher --effort"
  with_tool(() => {
    expect run_command("", input.replace(";", "\n")) == refusal(4, "message records: {reason}")
  })
}

test "giving up isn't reported as not fitting" with scenarios {
  var input = "buffer 10101; message m; reply pin 1 at 5051; step s: -> pin"
  for index in 1..=100 {
    input.add("; reply f{index} {2 * index}; step s{index}: -> f{index}")
  }

  reason = "gave up fitting its free fields around the pinned ones; try a higher --effort"
  with_tool(() => { expect run_lines(input) == refusal(4, "message m: {reason}") })
}

test "bad input is refused" with scenarios {
  with_tool(() => {
    expect run_lines("buffer 8; message") == refusal(2, "line 2: expected `message NAME`")
    expect run_command("x") == refusal(2, "\"x\": no such file or folder")
    expect run_command("--effort 0").exit_code == 2
  })
}

test "an effort of 0 is refused by the option's name" with scenarios {
  with_tool(() => {
    result =
      run_command("--effort 0", "buffer 2\nmessage ping\nreply status 2\nstep accept: -> status")
    expect result.exit_code == 2 and result.stdout == "" and result.stderr.contains("--effort")
  })
}

test "a step can't wait for one that's listed below it" with scenarios {
  input = "buffer 8; message m; request pin 8; reply status 2; "
    + "step answer after verify: -> status; step verify: pin ->"
  with_tool(() => {
    expect run_lines(input) == refusal(2, "line 5: no step named `verify` is listed above")
  })
}

test "a working value that's never written, or one too many, is refused" with scenarios {
  unwritten = "request nonce 4; temp session_key 16; reply status 2; step answer: nonce -> status"
  too_many = "temp table 1048576; temp one_more 1; step fill: -> table one_more"
  with_tool(() => {
    expect run_lines("buffer 8; message m; {unwritten}")
      == refusal(2, "line 2: no step writes `session_key`")
    expect run_lines("buffer 8; message m; {too_many}")
      == refusal(2, "line 4: the working values add up to more than 1048576 bytes")
  })
}

test "`secret` is refused on a reply or temp line, and before `at`" with scenarios {
  start = "buffer 8; message m; request pin 4 secret"
  with_tool(() => {
    expect run_lines("{start}; reply token 4 secret; step issue: pin -> token")
      == refusal(2, "line 4: expected `reply NAME SIZE [at OFFSET]`")
    expect run_lines("{start}; temp key 4 secret; step derive: pin -> key")
      == refusal(2, "line 4: expected `temp NAME SIZE`")
    expect run_lines("{start} at 4; step verify: pin ->")
      == refusal(2, "line 3: expected `request NAME SIZE [at OFFSET] [secret]`")
  })
}

// ---- Where the reply goes ----

test "a reply gets a gap to avoid a save, unless max_reply forbids it" with scenarios {
  lines = "request nonce 4; reply mac 4; step sign: nonce -> mac"
  roomy = """
    run  sign: nonce buffer[0..4] -> mac buffer[4..8]
    zero buffer[0..4]
    """
  tight = """
    save nonce: buffer[0..4] -> scratch[0..4]
    run  sign: nonce scratch[0..4] -> mac buffer[0..4]
    """
  input = "buffer 8; message roomy; {lines}; message tight; max_reply 4; {lines}"
  plans = [
    plan_text("roomy", layout: "mac buffer[4..8]", scratch: 0, work: roomy),
    plan_text("tight", layout: "mac buffer[0..4]", scratch: 4, work: tight),
  ]
  expect_plans(input, plans, reserve: 4)
}

test "a reply gets no gaps that save no scratch" with scenarios {
  layout = "w buffer[0..4]; p buffer[4..9]; u buffer[9..16]; q buffer[16..26]; "
    + "v buffer[26..34]; s buffer[34..41]; r buffer[41..49]; t buffer[49..53]"
  work = """
    run  s7: a buffer[0..10] -> w buffer[0..4]
    run  s0: b buffer[10..20] -> p buffer[4..9]
    run  s5: e buffer[32..44] -> u buffer[9..16]
    run  s3: c buffer[20..26] -> s buffer[34..41]
    run  s1: g buffer[49..55] -> q buffer[16..26]
    run  s4: d buffer[26..32] -> t buffer[49..53]
    run  s6: f buffer[44..49] -> v buffer[26..34]
    run  s2: h buffer[55..67] -> r buffer[41..49]
    """
  expect_plan(71, needless_gaps_lines, layout, scratch: 0, work, options: "--effort 1")
}

// Expects every result on its own input, with no gap and no scratch.
fn expect_in_place(options: Str, buffer_size: Int, count: Int, stride: Int, chained: Bool = false) {
  var layout = List<Text>(), work = "", earlier = "", end = 0
  for index in 0..count {
    place = "buffer[{end}..{end + in_place_size(index)}]"
    layout.push("out{index} {place}")
    work.add("run  s{index}: in{index} {place}{earlier} -> out{index} {place}\n")
    if chained { earlier = " out{index} {place}" }
    end += in_place_size(index)
  }

  lines = in_place_lines(count, stride, chained)
  expect_plan(buffer_size, lines, layout.join("; "), scratch: 0, work, options)
}

test "results go on their own inputs, however the reply lines are ordered" with scenarios {
  set_time_limit(120s)
  expect_in_place("", buffer_size: 332, count: 40, stride: 11)
  expect_in_place("--effort 200", buffer_size: 247, count: 29, stride: 17)
}

test "results go on their own inputs even when the buffer has room to spare" with scenarios {
  expect_in_place("", buffer_size: 2048, count: 20, stride: 11)
}

test "a result goes on its own input even if its step reads an earlier result" with scenarios {
  expect_in_place("", buffer_size: 332, count: 40, stride: 11, chained: true)
}

test "results go on their own inputs where fitting them between pins gives up" with scenarios {
  var layout = List<Text>(), work = "", gaps = ""
  for record in 0..12 {
    start = 22 * record
    for at, (size, offset) in record_fields {
      (name, place) = ("{record}_{at}", "buffer[{start + offset}..{start + offset + size}]")
      layout.push("out{name} {place}")
      work.add("run  s{name}: in{name} {place} -> out{name} {place}\n")
    }

    tag = "tag{record} buffer[{start + 21}..{start + 22}]"
    layout.push("{tag} pinned")
    work.add("run  t{record}: -> {tag}\n")
    gaps.add("zero buffer[{start + 20}..{start + 21}]\n")
  }

  expect_plan(264, records(12, in_place: true), layout.join("; "), scratch: 0, work + gaps)
}

// ---- The order of the steps ----

test "steps run as they're listed when no other order takes less scratch" with scenarios {
  lines = """
    request pin 8; reply ok 1 at 0
    step verify: pin -> ok
    step pay: ->
    """
  work = """
    save pin: buffer[0..8] -> scratch[0..8]
    run  verify: pin scratch[0..8] -> ok buffer[0..1]
    run  pay: ->
    """
  expect_plan(8, lines, layout: "ok buffer[0..1] pinned", scratch: 8, work)
}

test "only the steps that save scratch by it run out of turn" with scenarios {
  lines = """
    request pin 8; request track 12; reply ok 8 at 0; reply token 4 at 8
    step verify: pin -> ok
    step pay: ->
    step issue: -> token
    step log: track ->
    """
  work = """
    save pin: buffer[0..8] -> scratch[0..8]
    run  verify: pin scratch[0..8] -> ok buffer[0..8]
    run  pay: ->
    run  log: track buffer[8..20] ->
    run  issue: -> token buffer[8..12]
    """
  layout = "ok buffer[0..8] pinned; token buffer[8..12] pinned"
  expect_plan(20, lines, layout, scratch: 8, work)
}

test "a step waits for those that it's after, even if that costs scratch" with scenarios {
  lines = """
    request pin 8; reply tries_left 1 at 0
    step count: -> tries_left
    step compare after count: pin ->
    step commit after count compare: ->
    """
  work = """
    save pin: buffer[0..8] -> scratch[0..8]
    run  count: -> tries_left buffer[0..1]
    run  compare: pin scratch[0..8] ->
    run  commit: ->
    """
  expect_plan(8, lines, layout: "tries_left buffer[0..1] pinned", scratch: 8, work)
}

// ---- Working values ----

// README.md's example, with or without the mark on `pin_block`.
fn expect_generate_ac(mark: Str, after_verify: Str) {
  lines = """
    request nonce 4; request amount 4; request pin_block 8 {mark}
    temp key 16; reply cryptogram 8 at 0
    step verify: pin_block ->
    step derive after verify: nonce -> key
    step sign: key amount -> cryptogram
    """
  work = """
    run  verify: pin_block buffer[8..16] ->
    {after_verify}run  derive: nonce buffer[0..4] -> key scratch[0..16]
    save amount: buffer[4..8] -> scratch[16..20]
    run  sign: key scratch[0..16] amount scratch[16..20] -> cryptogram buffer[0..8]
    zero scratch[0..20]
    """
  expect_plan(16, lines, layout: "cryptogram buffer[0..8] pinned", scratch: 20, work)
}

test "a derived key lives in scratch, which is wiped at the end" with scenarios {
  expect_generate_ac(mark: "", after_verify: "")
}

test "one key is finished with before another is derived" with scenarios {
  lines = """
    request nonce 4; temp mac_key 8; temp cipher_key 24; reply record 8 at 4; reply mac 4 at 0
    step derive_mac: nonce -> mac_key
    step derive_cipher: nonce -> cipher_key
    step encipher: cipher_key -> record
    step seal: mac_key record -> mac
    """
  work = """
    run  derive_cipher: nonce buffer[0..4] -> cipher_key scratch[0..24]
    run  encipher: cipher_key scratch[0..24] -> record buffer[4..12]
    run  derive_mac: nonce buffer[0..4] -> mac_key scratch[0..8]
    run  seal: mac_key scratch[0..8] record buffer[4..12] -> mac buffer[0..4]
    zero scratch[0..24]
    """
  layout = "mac buffer[0..4] pinned; record buffer[4..12] pinned"
  expect_plan(12, lines, layout, scratch: 24, work)
}

test "reads_first doesn't let one working value go over another" with scenarios {
  lines = """
    request seed 8; temp card_key 8; temp session_key 4; reply mac 4 at 2
    step first: seed -> card_key
    step second reads_first after first: card_key -> session_key
    step seal: session_key -> mac
    """
  work = """
    run  first: seed buffer[0..8] -> card_key scratch[0..8]
    run  second: card_key scratch[0..8] -> session_key scratch[8..12]
    run  seal: session_key scratch[8..12] -> mac buffer[2..6]
    zero buffer[0..2]
    zero scratch[0..12]
    """
  expect_plan(8, lines, layout: "mac buffer[2..6] pinned", scratch: 12, work)
}

test "an unread working value is room for one step, and a finished one's is reused" with scenarios {
  input = """
    buffer 12
    message digest
    request body 8; temp state 20; reply sum 4
    step hash: body -> state sum
    message unlock
    request mac 4; request body 4; temp key 16; reply answer 4
    step derive: -> key
    step verify: key mac ->
    step respond after verify: mac body -> answer
    """
  digest = """
    run  hash: body buffer[0..8] -> state scratch[0..20] sum buffer[8..12]
    zero buffer[0..8]
    zero scratch[0..20]
    """
  unlock = """
    run  derive: -> key scratch[0..16]
    run  verify: key scratch[0..16] mac buffer[0..4] ->
    save mac: buffer[0..4] -> scratch[0..4]
    run  respond: mac scratch[0..4] body buffer[4..8] -> answer buffer[0..4]
    zero scratch[0..16]
    """
  plans = [
    plan_text("digest", layout: "sum buffer[8..12]", scratch: 20, work: digest),
    plan_text("unlock", layout: "answer buffer[0..4]", scratch: 16, work: unlock),
  ]
  expect_plans(input, plans, reserve: 20)
}

// ---- Secrets ----

test "a secret is wiped as soon as it's been checked" with scenarios {
  expect_generate_ac(mark: "secret", after_verify: "zero buffer[8..16]\n")
}

test "a secret waits for its last reader to run, not the last listed" with scenarios {
  lines = """
    request account 4; request pin 4 at 8 secret; reply token 4 at 0; reply status 2 at 4
    step issue: pin -> token
    step verify: account pin -> status
    """
  work = """
    run  verify: account buffer[0..4] pin buffer[8..12] -> status buffer[4..6]
    run  issue: pin buffer[8..12] -> token buffer[0..4]
    zero buffer[8..12]
    """
  layout = "token buffer[0..4] pinned; status buffer[4..6] pinned"
  expect_plan(12, lines, layout, scratch: 0, work)
}

test "a secret that no step reads is wiped before any other work" with scenarios {
  lines = """
    request account 4; request track 8 secret; reply amount 4 at 0
    step lookup: account -> amount
    """
  work = """
    zero buffer[4..12]
    save account: buffer[0..4] -> scratch[0..4]
    run  lookup: account scratch[0..4] -> amount buffer[0..4]
    """
  expect_plan(12, lines, layout: "amount buffer[0..4] pinned", scratch: 4, work)
}

test "secrets that are due together are wiped apart, in the request's order" with scenarios {
  lines = """
    request old_pin 4 secret; request new_pin 4 secret; reply tag 1 at 0; reply status 2 at 6
    step store: new_pin old_pin ->
    step finish after store: -> tag status
    """
  work = """
    run  store: new_pin buffer[4..8] old_pin buffer[0..4] ->
    zero buffer[0..4]
    zero buffer[4..8]
    run  finish: -> tag buffer[0..1] status buffer[6..8]
    zero buffer[1..6]
    """
  layout = "tag buffer[0..1] pinned; status buffer[6..8] pinned"
  expect_plan(8, lines, layout, scratch: 0, work)
}

test "only the mark makes a secret, and only in its own message" with scenarios {
  input = """
    buffer 8
    message marked
    request secret 4 at 4 secret; reply status 2
    step secret: secret -> status
    message plain
    request secret 4 at 4; reply status 2
    step secret: secret -> status
    """
  marked = """
    run  secret: secret buffer[4..8] -> status buffer[0..2]
    zero buffer[4..8]
    """
  plain = "run  secret: secret buffer[4..8] -> status buffer[0..2]"
  plans = [
    plan_text("marked", layout: "status buffer[0..2]", scratch: 0, work: marked),
    plan_text("plain", layout: "status buffer[0..2]", scratch: 0, work: plain),
  ]
  expect_plans(input, plans, reserve: 0)
}

test "a wipe leaves alone the bytes that a reply field has gone over" with scenarios {
  input = """
    buffer 8
    message in_pieces
    request pin 8 secret; reply ok 2 at 3
    step verify reads_first: pin -> ok
    message covered
    request pin 8 secret; reply token 8 at 0
    step issue reads_first: pin -> token
    """
  in_pieces = """
    run  verify: pin buffer[0..8] -> ok buffer[3..5]
    zero buffer[0..3]
    zero buffer[5..8]
    zero buffer[0..3]
    """
  covered = "run  issue: pin buffer[0..8] -> token buffer[0..8]"
  plans = [
    plan_text("in_pieces", layout: "ok buffer[3..5] pinned", scratch: 0, work: in_pieces),
    plan_text("covered", layout: "token buffer[0..8] pinned", scratch: 0, work: covered),
  ]
  expect_plans(input, plans, reserve: 0)
}

test "what a secret's move leaves behind is zeroed at once" with scenarios {
  lines = """
    request pin 8 at 1 secret; temp tries 4; temp room 8; reply ok 2 at 0
    step start: -> tries
    step count after start: tries -> ok
    step verify after count: pin -> room
    step commit after verify: ->
    """
  work = """
    run  start: -> tries scratch[0..4]
    save pin: buffer[1..9] -> scratch[4..12]
    run  count: tries scratch[0..4] -> ok buffer[0..2]
    move pin: scratch[4..12] -> scratch[0..8]
    zero scratch[8..12]
    run  verify: pin scratch[0..8] -> room scratch[8..16]
    zero buffer[2..9]
    zero scratch[0..8]
    run  commit: ->
    zero scratch[0..16]
    """
  expect_plan(9, lines, layout: "ok buffer[0..2] pinned", scratch: 16, work)
}

test "only a secret's move is followed by a zero, even over bytes reused next" with scenarios {
  lines = """
    request pin 4 secret; request amount 4; temp tries 8; temp room 10; reply ok 8 at 0
    step start: -> tries
    step count: tries -> ok
    step verify after count: pin amount -> room
    """
  work = """
    run  start: -> tries scratch[0..8]
    save pin: buffer[0..4] -> scratch[8..12]
    save amount: buffer[4..8] -> scratch[12..16]
    run  count: tries scratch[0..8] -> ok buffer[0..8]
    move pin: scratch[8..12] -> scratch[0..4]
    zero scratch[8..12]
    move amount: scratch[12..16] -> scratch[4..8]
    run  verify: pin scratch[0..4] amount scratch[4..8] -> room scratch[8..18]
    zero scratch[0..4]
    zero scratch[0..18]
    """
  expect_plan(8, lines, layout: "ok buffer[0..8] pinned", scratch: 18, work)
}

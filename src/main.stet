// replyplan [FILE] [--effort N]
//
// Reads a description of a chip's messages, and prints a checked plan for each of them.
import cli
import io
import system
import ./audit { Flaw }
import ./message { Message }
import ./packing { Problem }
import ./parse
import ./planner { CheckedPlan, Effort }
import ./report

// Plans how a chip can build each reply in the buffer that holds its request.
data Options {
  file: cli.File?,  // the messages, which are read from standard input if it's left out
  effort: Effort = planner.default_effort,  // how long to search for a better plan
}

Options is cli.Cli { file as "FILE", effort as "--effort N" }

table Cause    | exit_code: u8 {
  does_not_fit | 1
  bad_input    | 2
  output_lost  | 3
  gave_up      | 4
  failed_check | 5
}

data Failure { cause: Cause, text: Text }

fn read_messages(file: cli.File?) -> List<Message> {
  source = io.reader_or_stdin(file?.path()).read_all() catch e {
    fail Failure { cause: :bad_input, text: "{e}" }
  }

  parse.messages(source) catch e {
    fail Failure { cause: :bad_input, text: "line {e.line}: {e.reason}" }
  }
}

fn plan_or_explain(message: Message, effort: Effort) -> CheckedPlan {
  planner.plan_message(message, effort) catch e {
    (cause, reason): (Cause, Text) = match e {
      Problem(problem) => (
        if problem is :gave_up { :gave_up } else { :does_not_fit },
        report.problem_text(message, problem),
      )
      Flaw(flaw) => (:failed_check, "a bug in replyplan made a bad plan: {flaw.description}")
    }

    fail Failure { cause, text: "message {message.name}: {reason}" }
  }
}

fn run(options: Options) {
  plans = read_messages(options.file).map(message => plan_or_explain(message, options.effort))
  io.with_stdout(print => print(report.plans(plans))) catch e {
    fail Failure { cause: :output_lost, text: "the output is incomplete: {e}" }
  }
}

fn main() -> u8 {
  options = cli.read<Options>("replyplan") catch e { return cli.report(e) }
  run(options) catch failure {
    return io.report(failure.cause.exit_code, "replyplan: {system.unquoted_line(failure.text)}")
  }

  0
}

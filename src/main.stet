// The command. Only this module reads or writes anything.
import cli
import io
import system
import ./bound
import ./layout { Definition, Layout }
import ./parser
import ./report
import ./sizes { Sizes }

// Works out the size of the longest message that a layout allows.
data Options {
  layout: cli.FileOrDash,  // the layout's file, or - for standard input
  message: Text?,          // the definition to measure, if it isn't the last one
}

Options is cli.Cli { layout as "LAYOUT", message as "-m --message NAME" }

table Exit  | code: u8 {
  fits      | 0
  too_long  | 1
  bad_input | 2
  unwritten | 3
}

data Failure { exit: Exit, message: Text }

fn main() -> u8 {
  options = cli.read<Options>("largest") catch e { return cli.report(e) }
  exit = run(options) catch failure {
    return io.report(failure.exit.code, "largest: {system.unquoted_line(failure.message)}")
  }

  exit.code
}

fn run(options: Options) -> Exit {
  sizes = Sizes.new(read_layout(options.layout))
  message = choose_message(sizes.layout, options.message)
  maximum = bound.find(sizes, message.part)
  print(report.describe_bound(message.name, maximum))
  if maximum is :at_most(_) { :fits } else { :too_long }
}

fn read_layout(file: cli.FileOrDash) -> Layout {
  bytes = io.reader_or_stdin(file.path()).read_all() catch e { fail bad_input("{e.unquoted()}") }
  text = bytes.utf8() else fail bad_input("{file.text()}: the layout isn't UTF-8")
  parser.parse(text) catch e {
    fail bad_input("{file.text()}:{e.line}:{e.column}: {e.message}")
  }
}

fn choose_message(layout: Layout, name: Str?) -> Definition {
  wanted = name else return layout.definitions.last() else panic("a layout has a definition")
  layout.definitions.first_where(each => each.name == wanted)
    else fail bad_input("the layout doesn't define {wanted}")
}

fn print(text: Str) {
  io.with_stdout(add => add(text)) catch e {
    fail Failure { exit: :unwritten, message: "the output is incomplete: {e.text()}" }
  }
}

fn bad_input(message: Str) -> Failure { Failure { exit: :bad_input, message } }

// The command. Only this module reads or writes anything.
import cli
import file_details
import io
import system
import ./alone
import ./bound { Bound }
import ./example
import ./layout { Definition, Id, Layout }
import ./limits { Buffer }
import ./listing
import ./parser
import ./report
import ./sizes { Sizes }
import ./together

// Works out the size of the longest message that a layout allows.
data Options {
  layout: cli.FileOrDash,  // the layout's file, or - for standard input
  message: Text?,          // the definition to measure, if it isn't the last one
  buffer: Buffer?,         // suggest list limits that fit this many bytes
  save: cli.File?,         // write a longest message's bytes to this file
}

Options is cli.Cli {
  layout as "LAYOUT",
  message as "-m --message NAME",
  buffer as "-b --buffer BYTES",
  save as "-s --save FILE"
}

// A message is built in memory before it's saved.
const max_saved_bytes = 1 << 30

table Exit  | code: u8 {
  fits      | 0
  too_long  | 1
  bad_input | 2
  unwritten | 3
}

data Failure { exit: Exit, message: Text }

fn Failure.report(self) -> Exit {
  Log.line("largest: {system.unquoted_line(@message)}")
  @exit
}

// A layout's text, and where it was read from.
data Source { file: cli.FileOrDash, text: Text }

fn main() -> u8 {
  options = cli.read<Options>("largest") catch e { return cli.report(e) }
  exit = run(options) catch failure { failure.report() }
  exit.code
}

fn run(options: Options) -> Exit {
  source = read_source(options.layout)
  sizes = Sizes.new(source.parse())
  message = choose_message(sizes.layout, options.message)
  maximum = bound.find(sizes, message.part)
  fits = maximum is :at_most(size) and size <= (options.buffer else size)
  var exit: Exit = if fits { :fits } else { :too_long }

  // A reader that leaves early, as `head` does, ends the program, so saving comes first, and so
  // does saying that it failed. The report is printed either way, since it may be what explains
  // that.
  if options.save is some(file) {
    save_example(file, source, sizes, message, maximum) catch failure { exit = failure.report() }
  }

  io.with_stdout(add => write_report(sizes, message, maximum, options.buffer, add)) catch e {
    fail Failure { exit: :unwritten, message: "the output is incomplete: {e.text()}" }
  }

  exit
}

fn write_report(
  sizes: Sizes,
  message: Definition,
  maximum: Bound,
  buffer: Buffer?,
  add: fn([u8]) fails io.Error,
) {
  proved require sizes.layout.rules().defines(message.part)

  // Finding limits can be slow. It comes first, so that stopping it doesn't leave half a listing.
  var advice = ""
  if buffer is some(size) {
    advice = report.describe_fit(maximum, size) + suggest_limits(sizes, message.part, size)
  }

  add(report.describe_bound(message.name, maximum))
  if maximum is :at_most(_) {
    if listing.rows(sizes, message.part) is some(rows) {
      report.write_example(message.name, rows, add)
    } else {
      add(report.no_listing)
    }
  }

  add(advice)
}

fn suggest_limits(sizes: Sizes, root: Id, buffer: Buffer) -> Text {
  proved require sizes.layout.rules().defines(root)

  layout = sizes.layout
  lists = limits.lists_in_use(layout, root)

  // The second table is found first, since that shows whether any limits would fit. If none would,
  // neither table is printed, and the searches for the first are spared.
  var second_table = ""
  if sizes.largest(root) > buffer {
    plan = together.find(layout, root, lists, buffer) else return report.no_plan
    if lists.size > 1 { second_table = report.describe_plan(layout, lists, plan) }
  }

  if lists.is_empty() { return "" }
  suggestions = alone.find(sizes, root, lists, buffer)
  report.describe_suggestions(layout, lists, suggestions) + second_table
}

fn read_source(file: cli.FileOrDash) -> Source {
  bytes = io.reader_or_stdin(file.path()).read_all() catch e { fail bad_input("{e.unquoted()}") }
  text = bytes.into_text() else fail bad_input("{file.text()}: the layout isn't UTF-8")
  Source { file, text }
}

fn Source.parse(self) -> Layout {
  parser.parse(@text) catch e {
    fail bad_input("{@file.text()}:{e.line}:{e.column}: {e.message}")
  }
}

// Whether a file is the layout. One that came through a pipe can only be known by its text.
fn Source.is_at(self, path: Path) -> Bool {
  if @file.path() is some(own) and io.is_same_file(own, path) { return true }
  stat = io.stat(path) else return false
  stat.kind is :file and stat.size == @text.size and io.read(path) == @text.bytes
}

fn choose_message(layout: Layout, name: Str?) -> Definition {
  wanted = name else return layout.definitions.last() else panic("a layout has a definition")
  if layout.named_limits.any(each => each.name == wanted) {
    fail bad_input("{wanted} is a limit, not a message")
  }

  layout.definitions.first_where(each => each.name == wanted)
    else fail bad_input("the layout doesn't define {wanted}")
}

fn save_example(file: cli.File, source: Source, sizes: Sizes, message: Definition, maximum: Bound) {
  proved require sizes.layout.rules().defines(message.part)

  :at_most(size) = maximum else fail unsaved(file, "there's no longest message to build")
  if size > max_saved_bytes {
    fail unsaved(file, "the message is over {max_saved_bytes} bytes")
  }

  {
    if source.is_at(file.path()) { fail unsaved(file, "that file is the layout") }
    if is_report_file(file) { fail unsaved(file, "the report goes to that file") }
    io.save_or_print(file.path(), add => add(example.build(sizes, message.part)))
  } catch io.Error(e) {
    fail unsaved(file, "{e.reason}")
  }
}

// Whether this names the regular file that standard output goes to, and not just the stream.
fn is_report_file(file: cli.File) -> Bool {
  stat = io.stat(file.path()) else return false
  stat.kind is :file and not is_stream(file) and io.is_same_file(file.path(), "/dev/stdout")
}

// Whether this is a name such as /dev/stdout, or a link to one. Those are written to in order.
fn is_stream(file: cli.File) -> Bool {
  if is_stream_name(file.text()) { return true }
  is_link = io.stat_no_follow(file.path())?.kind is some(:link)
  is_link and is_stream_name(file_details.link_target(file.path()))
}

fn is_stream_name(name: [u8]) -> Bool {
  name == "/dev/stdout".bytes or name.starts_with("/dev/fd/") or name.starts_with("/proc/self/fd/")
}

fn bad_input(message: Str) -> Failure { Failure { exit: :bad_input, message } }

fn unsaved(file: cli.File, reason: Str) -> Failure {
  Failure { exit: :unwritten, message: "{file.text()} wasn't saved: {reason}" }
}

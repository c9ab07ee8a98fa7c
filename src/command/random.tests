// Checks what's printed and saved for random layouts against the model.
import server/scenarios { read_file_bytes, run_command, write_file }
import ../helpers { edited }
import ../limits
import ../main { with_tool }
import ../model { Model, max_modeled_limit }
import ../parser
import ./printed { check_listing, number_in, table_below, with_name_set }

test "what's printed is the saved message, which is valid and a longest one" (
  seed: u64,
  is_wide: Bool,
) with scenarios {
  model = if is_wide { Model.wide(seed) } else { Model.random(seed) }
  with_tool(() => {
    outcome = run_command("- --save out", input: model.source())
    message = read_file_bytes("out") else panic("the example was saved")
    expect outcome.exit_code == 0 and model.accepts(message) and message.size == model.longest()
    expect number_in(outcome.stdout, 4) == message.size
    rows = table_below(outcome.stdout, "A message of that size")
    check_listing(rows, message, outcome.stdout.contains("(bytes:bits):\n"))
  })
}

type Shortfall = Int where 1 <= it <= 40

// Every list of a wide layout is in use, so the tables have a row for each, in the model's order.
test "printed limits fit once they're copied into the layout" (seed: u64, shortfall: Shortfall)
    with scenarios {
  model = Model.wide(seed)
  buffer = max((model.longest() else panic("a wide layout is bounded")) - shortfall, 0)
  with_tool(() => {
    stdout = run_command("- -b {buffer}", input: model.source()).stdout
    alone = table_below(stdout, "The highest limit")
    for index, row in alone {
      limit = number_in(row, 1) else continue
      var changed = alone.map(each => number_in(each, 0))
      changed[index] = limit
      again = run_command("- -b {buffer}", input: model.with_limits(changed).source())
      expect again.exit_code == 0 and number_in(again.stdout, 4) == number_in(row, 2)
    }

    together = table_below(stdout, "With all of these").map(row => number_in(row, 1))
    if not together.is_empty() {
      size = model.with_limits(together).longest() else panic("every list has a limit")
      expect size <= buffer and stdout.contains("together, it's at most {size} byte")
    }
  })
}

test "naming limits changes neither what's printed about a message nor what's saved" (seed: u64)
    with scenarios {
  named = Model.random(seed, may_be_endless: true).with_names(seed)

  // Blank lines stand in for the names, so that each list is on the same line.
  blank_lines = "\n".repeat(Set.of(named.names.values()).size)
  in_digits = blank_lines + Model { ..named, names: Map() }.source()
  with_tool(() => {
    outcome = run_command("- --save out", input: named.source())
    saved = read_file_bytes("out")
    write_file("out", "an earlier example")
    expect outcome.exit_code != 2 and outcome == run_command("- --save out", input: in_digits)
    expect saved is none or saved == read_file_bytes("out")
  })
}

type Leeway = Int where -20 <= it <= 40

test "a printed limit fits once its name's line is edited" (seed: u64, leeway: Leeway)
    with scenarios {
  model = Model.random(seed).with_names(seed)
  buffer = max((model.longest() else panic("the layout is bounded")) + leeway, 0)
  with_tool(() => {
    stdout = run_command("- -b {buffer}", input: model.source()).stdout
    for row in table_below(stdout, "The highest limit") {
      changed = with_name_set(model.source(), row) else continue
      again = run_command("- -b {buffer}", input: changed)
      expect again.exit_code == 0 and number_in(again.stdout, 4) == number_in(row, 2)
    }
  })
}

// Returns the bytes in the longest message of each definition, or none if it has no maximum.
fn longest_of_each(model: Model) -> List<Int?> {
  List.filled_by(model.definitions.size, index => {
    Model { ..model, definitions: copy model.definitions[..index + 1] }.longest()
  })
}

test "a row names just the types that fit now, and wouldn't with its limit" (
  seed: u64,
  pick: u8,
  has_names: Bool,
  leeway: Leeway,
) with scenarios {
  set_time_limit(120s)
  model = if has_names { Model.nested(seed).with_names(seed) } else { Model.nested(seed) }
  measured = Int(pick) % model.definitions.size
  before = longest_of_each(model)
  buffer = max(min(before.filter_map(size => size).max() else 0, 150) + leeway, 0)
  layout = parser.parse(model.source())
  lists = limits.lists_in_use(layout, layout.definitions[measured].part)
  with_tool(() => {
    stdout = run_command("- -b {buffer} -m D{measured}", input: model.source()).stdout
    for index, row in table_below(stdout, "The highest limit") {
      limit = number_in(row, 1) else continue
      if limit > max_modeled_limit { continue }
      var names = List<Text>()
      for number, size in longest_of_each(edited(model, layout, [(lists[index], limit)])) {
        if (before[number] else buffer + 1) <= buffer < (size else buffer + 1) {
          names.push("D{number}")
        }
      }

      expect row.cut_text("; too high for ").1.map(found => "{found}")
        == if names.is_empty() { none } else { names.join(", ") }
    }
  })
}

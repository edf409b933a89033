// Steps for tests to run, and a database to run them on.
import ./database { Database }
import ./script { SyntaxError }
import ./steps { Step }
import ./store { spare_steps }

pub fn step_of(line: Str) -> Step fails SyntaxError {
  some(:step(step)) = script.parse(line) else panic("{line} isn't a step")
  step
}

pub fn steps_of(text: Str) -> List<Step> fails SyntaxError {
  text.lines().map(line => step_of(line))
}

const house_script = """
  add panel main "Main house"
  add panel outside barn
  add circuit oven main 10
  add circuit kitchen main 9 "Kitchen counters"
  add outlet k2 kitchen
  add outlet k1 kitchen "Left of the sink"
  """

pub fn house_database() -> Database { Database().transact(steps_of(house_script)) }

// A commit rewrites the log once that has over twice the steps that its records and sizes need, and
// `spare_steps` more. So a transaction of this many steps does, whatever the log had before.
pub fn steps_to_rewrite(records: Size) -> Size { 2 * records + spare_steps + 1 }

// No store that a test pads has more records and sizes than this.
pub const most_padded_records = 16

// Repeats steps that add no records, often enough to make their commit rewrite the log.
pub fn padding(steps: [Step]) -> List<Step> {
  List.filled(steps_to_rewrite(most_padded_records), copy steps).flat_map(each => copy each)
}

// The same, for a line of a script.
pub fn padding_lines(line: Str) -> Text { "{line}\n".repeat(steps_to_rewrite(most_padded_records)) }

// Helpers for the record r.txt, and what the tests put in it.
import server/scenarios { CommandResult, read_file, run_command, write_file }
import ../row { Strength }

pub const opening = "sitting 2027-01-04 1 0.1 0.01\n"
pub const halves: List<Strength> = [10.0, 5.0, 2.5, 1.25, 0.625]
pub const tenths: List<Strength> = [1.0, 0.1, 0.01]

pub const twenty: List<Strength> = [
  10.0, 5.0, 2.5, 1.25, 0.625, 0.312, 0.156, 0.0781, 0.0391, 0.0195, 0.00977, 0.00488, 0.00244,
  0.00122, 0.00061, 0.000305, 0.000153, 0.0000763, 0.0000381, 0.0000191,
]

pub const steady = "++-++-++-++-++-++"

pub fn saved() -> Text { read_file("r.txt") else panic("there's no record") }

// Runs a command that has to leave the record r.txt as it was.
pub fn run_on_record(contents: Str, arguments: Str, input: Str = "") -> CommandResult {
  write_file("r.txt", contents)
  outcome = run_command(arguments, input: input)
  expect read_file("r.txt") == contents
  outcome
}

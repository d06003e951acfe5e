// What can be wrong with the input. Any of it stops the run, since a line that's skipped could
// change the price of every line after it.

// The subscriber's records, and the tariff's tables.
pub type File = records | settings | plans | addons | prefixes | bands | rates | allowances

pub data Problem { file: File, line: Int?, message: Text }

pub fn in_records(line: Int, message: Str) -> Problem { Problem { file: :records, line, message } }

pub fn in_file(file: File, message: Str) -> Problem { Problem { file, line: none, message } }

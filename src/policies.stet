// Reads a policy table: CSV with a header row, whose first column identifies the policy.
import csv
import ./numbers

// `inputs` has a value for each of the model's inputs, in the model's order.
pub data Policy { id: Text, line: Size, inputs: List<F64> }

pub data BadTable { message: Text }

// Columns that aren't among `inputs` may hold anything.
pub fn read(text: Str, inputs: [Text]) -> List<Policy> {
  read_rows(text, inputs) catch csv.ParseError(e) { fail BadTable { message: "{e}" } }
}

fn read_rows(text: Str, inputs: [Text]) -> List<Policy> {
  var reader = csv.named_reader(text, ','), columns = List<Size>(), policies = List<Policy>()
  for input in inputs { columns.push(find_column(reader.names, input)) }

  var last_row_number = reader.row_number
  while reader.next() {
    // The reader skips empty lines, but with just one column, each of them is a blank cell.
    if reader.names.size == 1 {
      skipped = reader.row_number - last_row_number - 1
      for line in reader.line - skipped..reader.line {
        policies.push(Policy { id: "", line, inputs: inputs.map(_ => F64.nan()) })
      }
    }

    last_row_number = reader.row_number
    var values = List<F64>()
    for at, column in columns {
      cell = reader.row[column].trim()
      value = read_cell(cell) catch e {
        fail BadTable { message: "line {reader.line}: {inputs[at]}: \"{cell}\" {e.complaint}" }
      }

      values.push(value)
    }

    policies.push(Policy { id: reader.row[0].trim(), line: reader.line, inputs: values })
  }

  // An all-clear for an empty table would be true, but misleading.
  if policies.is_empty() { fail BadTable { message: "the table has no policies" } }
  policies
}

fn find_column(names: [Text], input: Str) -> Size {
  if names.count(name => name.trim() == input) > 1 {
    fail BadTable { message: "two columns are named {input}" }
  }

  names.find_where(name => name.trim() == input)
    else fail BadTable { message: "there's no column for the input {input}" }
}

// A cell that's blank or already broken is let in, so that the trouble can be traced to it.
fn read_cell(cell: Str) -> F64 {
  if cell.is_empty() { return F64.nan() }
  cell.bytes.to_inf_or_nan() else numbers.read(cell)
}

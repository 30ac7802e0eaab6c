import ./helpers { report_on }

// The policies for a model whose inputs are a and b, or else the complaint.
fn listed(text: Str) -> Text {
  policies = read(text, ["a", "b"]) catch e { return e.message }
  policies.map(policy => "{policy.id}@{policy.line} {policy.inputs}").join("; ")
}

test listed {
  "id,b,note,a\nP1,2,any text,1\n"            => "P1@2 [1, 2]"
  "\u{feff}id, a, b\r\n\r\n\"P,1\", 1, 2\r\n" => "P,1@3 [1, 2]"
  "a,b\n7,8\n7,9"                             => "7@2 [7, 8]; 7@3 [7, 9]"
  "id,a,b\nP1,,-Inf\nP2,nan,1e-320"           => "P1@2 [NaN, -Infinity]; P2@3 [NaN, 1e-320]"
  "id,a\nP1,1"                                => "there's no column for the input b"
  "id,a,b, a\nP1,1,2,3"                       => "two columns are named a"
  "id,a,b\n"                                  => "the table has no policies"
  "id,a,b\nP1,1,2\nP2,1,4%"                   => "line 3: b: \"4%\" isn't a number"
  "id,a,b\nP1,1e-400,2"                       => "line 2: a: \"1e-400\" is too small for a 64-bit float"
}

test "a table that's empty or ragged is refused" {
  expect read("", ["a"]) fails BadTable { .. }
  expect read("", []) fails BadTable { .. }
  expect listed("id,a,b\nP1,1,2\nP2,1\n")
    == "a row has a different number of cells than the header, on line 3"
}

test "an empty line in a table of one column is a policy with a blank" {
  formulas = """
    input age
    r = 1 / age
    """

  rows = "age\n1\n\n2\n\n"
  expect report_on(formulas, rows) == """
    Checked 3 policies: 1 broken, 0 more with hidden trouble.

    1.  bad input in age  1 policy

    == 1. bad input in age
    On line 1 of the model, age is blank, infinite or not a number in the table.

       (line 3): r = NaN
        inputs: age = NaN
        BLAMED   age  age      NaN
        carrier  r    1 / age  1 / NaN = NaN
    """
}

table Cell    | written: Str {
  empty       | ""
  quoted      | `""`
  space       | " "
  number      | "7"
  three_lines | "\"\n\n8\""
}

// Each policy's line and input.
fn found_in(text: Str) -> List<Text> {
  read(text, ["a"]).map(policy => "{policy.line} {policy.inputs}") catch e { [e.message] }
}

test "a column has the same policies alone as beside another, but for empty lines at its end" (
  cells: List<Cell>,
) {
  (start, ending) = (each("", "\u{feff}", "\n\n"), each("\n", "\r\n"))
  alone = ["a"] + cells.map(cell => cell.written)
  seen = cells.find_last_where(cell => cell != :empty).map(last => last + 1) else 0
  beside: List<Text> = ["id,a"] + cells[..seen].map(cell => "P,{cell.written}")
  expect found_in(start + alone.join(ending)) == found_in(start + beside.join(ending))
}

import system { FakeDisk, FakeEnv, FakeLog, FakeStdout }
import ./arithmetic { Arithmetic }
import ./helpers { FaultyRoots }

fn disk_with_files() -> FakeDisk {
  var disk = FakeDisk.new()
  disk.files["root.model"] = copy "input a\nr = 1 / exp(sqrt(a))".bytes
  disk.files["typo.model"] = copy "input a\nr = 2 * b".bytes
  for (name, cell) in [("fine", "4"), ("broken", "-4"), ("hidden", "1e9"), ("odd", "49")] {
    disk.files["{name}.csv"] = concat(["id,a\nP1,{cell}"])
  }

  disk.files["endless.model"] = copy "input a\nproject t to a\nalive[t] = alive[t - 1] * 0.99".bytes
  disk.files["circle.model"] = concat([
    "input a\nproject t to a\nfund[0] = 0\nfund[t] = reserve[t - 1]\n",
    "reserve[a] = 0\nreserve[t] = fund[t + 1]",
  ])

  disk.files["cents.model"] = copy "input a\npaid = round(a, 2)".bytes
  disk.files["floor.model"] = copy "input age\nwhole = floor()".bytes
  disk.files["abs.model"] = copy "input age\nsize = abs()".bytes
  disk.files["words.csv"] = copy "id,a\nP1,four".bytes
  disk
}

with Env = FakeEnv.new(),
  Fs, Disk = disk_with_files(),
  Log = FakeLog.new(),
  Stdout, Console = FakeStdout.new()

test "the exit code says what was found" with Arithmetic = FaultyRoots {} {
  (table, code, tally) = each(
    ("fine.csv", 0, "and found no trouble"),
    ("broken.csv", 1, "1 broken, 0 more"),
    ("hidden.csv", 1, "0 broken, 1 more"),
    ("odd.csv", 3, "1 with a verdict withheld"),
  )

  Env.arguments = ["root.model", table]
  expect main() == code and Stdout.out.contains(tally) and Log.lines.is_empty()
}

test "a file that can't be used is named, and no report is printed" {
  (formulas, table, message) = each(
    ("typo.model", "fine.csv", "typo.model:2:9: b is neither an input nor a formula"),
    (
      "endless.model",
      "fine.csv",
      "endless.model:3:12: alive can't read alive[t - 1], since it has no [0] formula",
    ),
    (
      "circle.model",
      "fine.csv",
      "circle.model:6:1: reserve[0] depends on itself when the term is 4: "
        + "reserve[0] -> fund[1] -> reserve[0]",
    ),
    ("cents.model", "fine.csv", "cents.model:2:8: round takes 1 argument"),
    ("floor.model", "fine.csv", "floor.model:2:9: floor takes 1 argument"),
    ("abs.model", "fine.csv", "abs.model:2:12: expected a number, a name or ("),
    ("root.model", "words.csv", "words.csv: line 2: a: \"four\" isn't a number"),
    ("root.model", "absent.csv", "absent.csv: no such file or folder"),
  )

  Env.arguments = [formulas, table]
  expect main() == 2 and Stdout.out == ""
  expect Log.lines == ["trace-number: {message}"]
}

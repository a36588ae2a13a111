// The worksheet that the command prints. test/observer.py rechecks many more of them.
import server/scenarios { CommandResult, run_command }
import ../main { stderr_of, tied, with_command }

const examples = embed "../../examples/"

fn example_file(name: Str) -> [u8] {
  (_, bytes) = examples.first_where(file => file.0 == name) else panic("examples/ has this file")
  bytes
}

// Each has its election in examples/NAME.txt, and all that's printed in examples/NAME.out.
table Example | exit_code: u8 | complaint: Str {
  board       | 0             | ""
  quota       | 0             | ""
  reserved    | 0             | ""
  fixed       | 0             | ""
  combined    | 0             | ""
  vacant      | 1             | "filled only 2 of 3 positions"
}

test "each example's whole worksheet" with scenarios {
  example = each(Example.all)
  with_command(() => {
    expect run_command("-", input: example_file("{example.name}.txt")) == CommandResult {
      exit_code: example.exit_code,
      stdout: example_file("{example.name}.out").utf8_lossy(),
      stderr: stderr_of(example.complaint),
    }
  })
}

test "the worksheet says why a position wasn't filled" with scenarios {
  with_command(() => {
    expect run_command("-", input: tied).stdout.contains(
      "  TIE at the lowest level: Bo, Cy.\n  No declared tiebreak names them all, so the count stops here.\n"
    )

    file = "positions: 9\ncandidates: Ann, Bo\nreserved 1 for youth:\n3: Ann"
    sheet = run_command("-", input: file).stdout
    expect sheet.contains("POSITION 1, reserved for youth\n  Each of the group is listed")
    expect sheet.contains("Ballots that now carry L2: 1\n")
    expect sheet.contains("POSITION 3\n  Each candidate is listed")
  })
}

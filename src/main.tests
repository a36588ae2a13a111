// Runs the real main on a simulated machine. The tests here are of the command line. Those in
// command/ use these helpers too, and have a file for each subject.
import server/scenarios { CommandResult, run_command }

// Runs `scene` on a machine that has the command and these files.
pub fn with_command(files: [(Str, [u8])] = [], scene: fn()) {
  scenarios.run(main, autostart: false, files: files, scene)
}

pub fn stderr_of(complaint: Str) -> Text {
  if complaint.is_empty() { "" } else { "phragmen: {complaint}\n" }
}

// Counts the election with --list-only, both from a file and from standard input.
pub fn expect_list(file: Str, list: Str, exit_code: u8 = 0, complaint: Str = "") {
  expected = CommandResult { exit_code, stdout: list, stderr: stderr_of(complaint) }
  with_command(files: [("in", file.bytes)], () => {
    expect run_command("--list-only in") == expected
    expect run_command("--list-only -", input: file) == expected
  })
}

// Ann wins position 1, and then Bo and Cy are tied.
pub const tied = "positions: 2\ncandidates: Ann, Bo, Cy\n3: Ann\n2: Bo, Cy\n"

// Ann, Bo, Cy and Di are listed in that order, unless a rule says otherwise.
pub const ranked = "positions: 3\ncandidates: Ann, Bo, Cy, Di\n9: Ann\n8: Bo\n7: Cy\n1: Di\n"

test "a file with a mistake prints no list" with scenarios {
  expect_list(tied + "1: Di", "", exit_code: 2, complaint: "line 5: \"Di\" isn't a candidate")
  expect_list("", "", exit_code: 2, complaint: "there's no \"positions:\" line")
}

test "a missing file or argument is reported" with scenarios {
  with_command(() => {
    expect run_command("x")
      == CommandResult { exit_code: 2, stderr: "phragmen: \"x\": no such file or folder\n" }
    expect run_command("").exit_code == 2
  })
}

test "a file from Windows is read from another folder" with scenarios {
  file = """
    \u{feff}positions: 3
    candidates: Al, Bo, Cy, Di, Eve
    reserved 3 for north: Di, Eve
    quota 1 in top 3 for women: Di, Eve
    9: Al
    8: Bo
    7: Cy
    3: Di
    2: Eve

    """.replace("\n", "\r\n")
  with_command(files: [("spring/list.txt", file.bytes)], () => {
    expect run_command("--list-only spring/list.txt")
      == CommandResult { stdout: "1  Al\n2  Di   held for women\n3  Eve  reserved for north\n" }
  })
}

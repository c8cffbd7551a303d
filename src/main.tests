// These tests run the real main on a simulated machine.
import server/scenarios { CommandResult, check_all_or_nothing, read_file, run_command, write_file }

const settings = `{"password": "hunter2"}`
const scrubbed = `{"password": "__SECRET_1__"}`

const report = "line 1: __SECRET_1__ at $.password (identified)\n1 replacement\n"

fn with_tool(scene: fn()) {
  scenarios.run(main, autostart: false, files: [("in", settings), ("list", "password\n")], scene)
}

fn refusal(exit_code: Int, message: Str) -> CommandResult {
  CommandResult { exit_code, stderr: "scrub: {message}\n" }
}

test "reads a file or standard input, and writes a file or standard output" with scenarios {
  with_tool(() => {
    expect run_command("in -l list") == CommandResult { stdout: scrubbed, stderr: report }
    expect run_command("- -l list -o out -r report", input: settings) == CommandResult {}
    expect read_file("out") == scrubbed and read_file("report") == report
  })
}

test "invalid settings produce no output, and aren't quoted" with scenarios {
  with_tool(() => {
    write_file("in", "\{\n  \"password\": hunter2}")
    expect run_command("in -l list -o out") == refusal(1, "line 2, column 15: expected a value")
    write_file("in", [u8(0xFF), 0xFE])
    expect run_command("in -l list -o out") == refusal(1, "the settings aren't UTF-8")
    expect read_file("out") is none
  })
}

test "settings that no placeholder would make safe produce no output" with scenarios {
  with_tool(() => {
    write_file("in", `{"password": ["_", "e", "~"]}`)
    expect run_command("in -l list -o out -r report")
      == refusal(1, "every style of placeholder would spell a very short secret")
    expect read_file("out") is none and read_file("report") is none
  })
}

test "a missing file or an unusable list is refused" with scenarios {
  with_tool(() => {
    expect run_command("in").exit_code == 2
    expect run_command("x -l list") == refusal(2, `"x": no such file or folder`)
    expect run_command("in -l x") == refusal(2, `"x": no such file or folder`)
    write_file("list", "\n$")
    expect run_command("in -l list") == refusal(2, "list:2: expected a key name or a path")
    write_file("list", "")
    expect run_command("in -l list") == refusal(2, "list has no key names or paths")
  })
}

test "an input is never overwritten" with scenarios {
  with_tool(() => {
    name = each("in", "./in", "list")
    expect run_command("in -l list {each("-o", "-r")} {name}")
      == refusal(2, "{name} is an input, so it can't be an output")
    expect read_file("in") == settings and read_file("list") == "password\n"
  })
}

test "the report never overwrites the scrubbed settings" with scenarios {
  with_tool(() => {
    expect run_command("in -l list -o out -r {each("out", "./out")}")
      == refusal(2, "--out and --report are the same file")
    expect read_file("out") != report
  })
}

test "an output that can't be written is reported" with scenarios {
  with_tool(() => {
    expect run_command("in -l list {each("-o", "-r")} nowhere/out").exit_code == 3
  })
}

test "whatever fails, the output is whole or missing" with scenarios {
  with_tool(() => check_all_or_nothing("in -l list -o out"))
}

// These tests run the real main on a simulated machine.
import server/scenarios { CommandResult, check_all_or_nothing, read_file, run_command, write_file }
import ./jsonc

const settings = `{"password": "hunter2"}`
const scrubbed = `{"password": "__SECRET_1__"}`

const report = "line 1: __SECRET_1__ at $.password (identified)\n1 replacement\n"

fn with_tool(scene: fn()) {
  scenarios.run(main, autostart: false, files: [("in", settings), ("list", "password\n")], scene)
}

fn refusal(exit_code: Int, message: Str) -> CommandResult {
  CommandResult { exit_code, stderr: "scrub: {message}\n" }
}

test "reads a file or standard input, and writes a file or standard output" with scenarios {
  with_tool(() => {
    expect run_command("in -l list") == CommandResult { stdout: scrubbed, stderr: report }
    expect run_command("- -l list -o out -r report", input: settings) == CommandResult {}
    expect read_file("out") == scrubbed and read_file("report") == report
  })
}

test "invalid settings produce no output, and aren't quoted" with scenarios {
  with_tool(() => {
    write_file("in", "\{\n  \"password\": hunter2}")
    expect run_command("in -l list -o out") == refusal(1, "line 2, column 15: expected a value")
    expect run_command("- -l list", input: "\{\n  \"token\": \"tk-77\"\n  \"port\": 80\n}\n")
      == refusal(1, "line 3, column 3: expected a comma or a closing bracket")
    write_file("in", [u8(0xFF), 0xFE])
    expect run_command("in -l list -o out") == refusal(1, "the settings aren't UTF-8")
    expect read_file("out") is none
  })
}

const sample = `{"password": ["Z\u0071Z", 707], /* ZZ */ "Z": "{\"Z\": \"pg://Z:Z@Z\"}"} // Z7`

type Damage = cut_short(u8) | remove(u8) | insert(u8, u8)
type Damages = List<Damage> where 1 <= it.size <= 3

// Returns the damaged sample, with another letter for each Z and another digit for each 7.
fn damaged(damages: [Damage], letter: Str, digit: Str) -> List<u8> {
  var text = sample.bytes.replace("Z", letter).replace("7", digit)
  for damage in damages {
    match damage {
      :cut_short(at) => text.truncate(Int(at) % (text.size + 1))
      :remove(at) => if not text.is_empty() { _ = text.remove(Int(at) % text.size) }
      :insert(at, byte) => text.insert(Int(at) % (text.size + 1), byte)
    }
  }

  text
}

fn is_fixed_message(stderr: Str) -> Bool {
  message = stderr.bytes.filter(byte => not byte.is_digit()).utf8_lossy()
  message == "scrub: the settings aren't UTF-\n"
    or jsonc.Problem.all.any(problem => message == "scrub: line , column : {problem.message}\n")
}

test "an error says nothing of what the settings hold, and nothing is written" (damages: Damages)
    with scenarios {
  with_tool(() => {
    write_file("in", damaged(damages, "Z", "7"))
    first = run_command("in -l list -o out -r report")
    if first.exit_code == 0 { return }

    expect first.exit_code == 1 and first.stdout == "" and is_fixed_message(first.stderr)
    expect read_file("out") is none and read_file("report") is none
    expect run_command("- -l list", input: damaged(damages, "Q", "8")) == first
  })
}

test "settings that are given as the list aren't quoted either" (damages: Damages) with scenarios {
  with_tool(() => {
    write_file("list", damaged(damages, "Z", "7"))
    first = run_command("in -l list")
    write_file("list", damaged(damages, "Q", "8"))
    if first.exit_code != 0 { expect run_command("in -l list") == first }
  })
}

test "settings that no placeholder would make safe produce no output" with scenarios {
  with_tool(() => {
    write_file("in", `{"password": ["_", "e", "~"]}`)
    expect run_command("in -l list -o out -r report")
      == refusal(1, "every style of placeholder would spell a very short secret")
    expect read_file("out") is none and read_file("report") is none
  })
}

test "a missing file or an unusable list is refused" with scenarios {
  with_tool(() => {
    expect run_command("in").exit_code == 2
    expect run_command("x -l list") == refusal(2, `"x": no such file or folder`)
    expect run_command("in -l x") == refusal(2, `"x": no such file or folder`)
    write_file("list", "\n$")
    expect run_command("in -l list") == refusal(2, "list:2: expected a key name or a path")
    write_file("list", "")
    expect run_command("in -l list") == refusal(2, "list has no key names or paths")
    write_file("list", "# only an exception\n!ttl\n")
    expect run_command("in -l list") == refusal(2, "list has only exceptions")
    write_file("list", "token\n!\n")
    expect run_command("in -l list") == refusal(2, "list:2: expected a key name or a path")
    write_file("list", "token\n!!ttl\n")
    expect run_command("in -l list") == refusal(2, "list:2: an exception has just one `!`")
  })
}

test "an input is never overwritten" with scenarios {
  with_tool(() => {
    name = each("in", "./in", "list")
    expect run_command("in -l list {each("-o", "-r")} {name}")
      == refusal(2, "{name} is an input, so it can't be an output")
    expect read_file("in") == settings and read_file("list") == "password\n"
  })
}

test "the report never overwrites the scrubbed settings" with scenarios {
  with_tool(() => {
    expect run_command("in -l list -o out -r {each("out", "./out")}")
      == refusal(2, "--out and --report are the same file")
    expect read_file("out") != report
  })
}

test "an output that can't be written is reported" with scenarios {
  with_tool(() => {
    expect run_command("in -l list {each("-o", "-r")} nowhere/out").exit_code == 3
  })
}

test "whatever fails, the output is whole or missing" with scenarios {
  with_tool(() => check_all_or_nothing("in -l list -o out"))
}

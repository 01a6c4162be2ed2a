// These tests run the real main on a simulated machine.
import server/scenarios { CommandResult, run_command, write_file }

const footbridge = "span 1\npanel D on P\npier P on ground\nfinding P: scour\n"

fn with_tool(scene: fn()) {
  scenarios.run(main, autostart: false, files: [("list", footbridge)], scene)
}

test "reads a file or standard input" with scenarios {
  with_tool(() => {
    expect run_command("list") == CommandResult { stdout: "2 members\n" }
    expect run_command("", input: footbridge) == CommandResult { stdout: "2 members\n" }
  })
}

test "a mistake exits with 1, and a list that can't be read with 2" with scenarios {
  with_tool(() => {
    expect run_command("", input: "span 1\npanel D on P\n")
      == CommandResult { exit_code: 1, stderr: "loadpath: line 2: no member is named P\n" }
    expect run_command("", input: "")
      == CommandResult { exit_code: 1, stderr: "loadpath: no spans are listed\n" }
    write_file("latin1", concat(["span ", [0xe9]]))
    expect run_command("latin1")
      == CommandResult { exit_code: 1, stderr: "loadpath: the list isn't UTF-8 text\n" }
    expect run_command("x")
      == CommandResult { exit_code: 2, stderr: "loadpath: \"x\": no such file or folder\n" }
  })
}

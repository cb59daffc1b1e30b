// These tests run the real main on a simulated machine.
import server/scenarios { CommandResult, run_command, write_file }
import ./samples { b_moved_to, sheet_with }

fn with_tool(scene: fn()) { scenarios.run(main, autostart: false, scene) }

test "each verdict has its exit code" with scenarios {
  with_tool(() => {
    expect run_command("", input: sheet_with([])).exit_code == 0
    expect run_command("", input: sheet_with(b_moved_to("0.05"))).exit_code == 1
    expect run_command("", input: sheet_with([(5, "diameter 10 0 101")])).exit_code == 3
  })
}

test "a sheet comes from a file or from standard input" with scenarios {
  with_tool(() => {
    write_file("sheet", sheet_with([]))
    expect run_command("sheet").stdout.starts_with("PASS: 4 passed")
    expect run_command("-", input: sheet_with([])) == run_command("sheet")
  })
}

test "a sheet that can't be read gets no report" with scenarios {
  with_tool(() => {
    expect run_command("missing")
      == CommandResult { exit_code: 2, stderr: "bores: \"missing\": no such file or folder\n" }
    expect run_command("", input: sheet_with([(9, "center 10")]))
      == CommandResult { exit_code: 2, stderr: "bores: line 9: expected: center DEPTH X Y\n" }

    latin: List<u8> = [0xb0]
    write_file("latin", latin)
    expect run_command("latin")
      == CommandResult { exit_code: 2, stderr: "bores: the sheet isn't UTF-8 text\n" }
  })
}

test "a bar and a bush don't change the report" with scenarios {
  with_tool(() => {
    sheet = sheet_with(b_moved_to("0.05") + [(32, "diameter 10 0 101"), (33, "diameter 10 90 101")])
    extra = "\nbush min=102 max=102.054\nbar front=-100 back=1700 skim=0.02"
    expect run_command("", input: sheet + extra) == run_command("", input: sheet)
  })
}

// These tests run the real main on a simulated machine.
import server/scenarios { CommandResult, run_command, write_file }
import ./samples { b_moved_to, bore, job_of, sheet_with }

fn with_tool(scene: fn()) { scenarios.run(main, autostart: false, scene) }

test "each verdict has its exit code" with scenarios {
  with_tool(() => {
    expect run_command("", input: sheet_with([])).exit_code == 0
    expect run_command("", input: sheet_with(b_moved_to("0.05"))).exit_code == 1
    expect run_command("", input: sheet_with([(5, "diameter 10 0 101")])).exit_code == 3
  })
}

test "a sheet comes from a file or from standard input" with scenarios {
  with_tool(() => {
    write_file("sheet", sheet_with([]))
    expect run_command("sheet").stdout.starts_with("PASS: 4 passed")
    expect run_command("-", input: sheet_with([])) == run_command("sheet")
  })
}

test "a sheet that can't be read gets no report" with scenarios {
  with_tool(() => {
    expect run_command("missing")
      == CommandResult { exit_code: 2, stderr: "bores: \"missing\": no such file or folder\n" }
    expect run_command("", input: sheet_with([(9, "center 10")]))
      == CommandResult { exit_code: 2, stderr: "bores: line 9: expected: center DEPTH X Y\n" }

    latin: List<u8> = [0xb0]
    write_file("latin", latin)
    expect run_command("latin")
      == CommandResult { exit_code: 2, stderr: "bores: the sheet isn't UTF-8 text\n" }
  })
}

test "a bar and a bush don't change the report" with scenarios {
  with_tool(() => {
    sheet = sheet_with(b_moved_to("0.05") + [(32, "diameter 10 0 101"), (33, "diameter 10 90 101")])
    extra = "\nbush min=102 max=102.054\nbar front=-100 back=1700 skim=0.02"
    expect run_command("", input: sheet + extra) == run_command("", input: sheet)
  })
}

test "each answer to --plan has its exit code" with scenarios {
  with_tool(() => {
    write_file("sheet", job_of([bore("A", 0), bore("B", 600)]))
    expect run_command("--plan sheet") == CommandResult { stdout: "PLAN: nothing to cut\n" }

    rough = job_of([bore("A", 0), bore("B", 600, "129.5")])
    planned = run_command("--plan", input: rough)
    expect planned.exit_code == 1 and planned.stdout.starts_with("PLAN: 1 to leave, 1 to cut")

    unfinished = run_command("--plan", input: rough.trim_suffix("center 80 0 0\n"))
    expect unfinished.exit_code == 3 and unfinished.stdout.starts_with("NO PLAN: measure first")
  })
}

test "--plan refuses a sheet with no bar, even if it passes" with scenarios {
  with_tool(() => {
    stderr = "bores: the sheet has no bar line, which --plan needs\n"
    sheet = sheet_with(each(b_moved_to("0"), b_moved_to("0.05")))
    expect run_command("--plan", input: sheet) == CommandResult { exit_code: 2, stderr }
  })
}

test "--plan takes twelve holes, and refuses thirteen" with scenarios {
  with_tool(() => {
    holes = List.filled_by(13, hole => bore("H{hole}", 100 * hole))
    expect run_command("--plan", input: job_of(holes[..12])).exit_code == 0
    expect run_command("", input: job_of(holes)).exit_code == 0

    stderr = "bores: --plan takes at most 12 holes, but there are 13\n"
    expect run_command("--plan", input: job_of(holes)) == CommandResult { exit_code: 2, stderr }
  })
}

test "a sheet with a mistyped diameter never exits as if it had passed" with scenarios {
  with_tool(() => {
    sheet = job_of([bore("A", 0), bore("B", 600)]) + "diameter 10 0 13.003\n"
    answer = run_command(each("", "--plan"), input: sheet)
    expect answer.exit_code == 3
    expect answer.stdout.ends_with(
      "\n\nLeft out as mistyped\n  B: 13.003 at depth 10, 0° (line 22)\n"
    )
  })
}

test "a size that can't be read is refused, and not left out as mistyped" with scenarios {
  with_tool(() => {
    size = each("0", "-130.030", "1000000.001", "5.1193001", "130,030")
    answer = run_command(each("", "--plan"), input: job_of([bore("A", 0, size)]))
    expect answer.exit_code == 2 and answer.stdout == ""
    expect answer.stderr.starts_with("bores: line 6: the size")
  })
}

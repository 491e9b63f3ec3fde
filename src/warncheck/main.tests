// These tests run the real main on a simulated machine.
import server/scenarios { CommandResult, run_command, start_command, write_file }
import ../books { random_book }
import ../printed { expect_true_report }

fn with_tool(scene: fn()) { scenarios.run(main, autostart: false, scene) }

// A manual with one procedure, which does these steps in order.
fn manual_of(steps: Str) -> Text {
  entries = steps.words().map(step => "\{\"step\": \"{step}\"}").join(", ")
  """
    \{
      "languages": ["de"], "variants": [\{"id": "A"}], "hazards": ["cut"], "precautions": ["gloves"],
      "rules": [\{"hazard": "cut", "level": "caution", "precautions": ["gloves"]}],
      "warnings": [\{"id": "sharp", "hazard": "cut", "level": "caution", "text": \{"de": "Scharf!"}}],
      "steps": [
        \{"id": "warn", "warnings": ["sharp"]}, \{"id": "open", "exposes": ["cut"]},
        \{"id": "close", "removes": ["cut"]},
        \{"id": "don", "takes": ["gloves"]}, \{"id": "doff", "undoes": ["gloves"]}
      ],
      "procedures": [\{"id": "blade", "steps": [{entries}]}]
    }
    """
}

fn check_text(manual: Str) -> CommandResult {
  write_file("manual.json", manual)
  run_command("manual.json")
}

fn failure(headline: Str, path: [Str]) -> CommandResult {
  steps = path.map(step => "    {step}\n").join("")
  CommandResult {
    exit_code: 1,
    stdout: "FAIL blade: A\n\n  {headline}\n{steps}    variants: A\n\n",
  }
}

test "a sound procedure passes" with scenarios {
  with_tool(() => {
    expect check_text(manual_of("warn don open close doff"))
      == CommandResult { stdout: "PASS blade: A\n" }
  })
}

test "each fault is shown with its path" with scenarios {
  with_tool(() => {
    expect check_text(manual_of("warn open"))
      == failure(`missing: step 2 exposes "cut" without the precaution "gloves"`, [
        "   1. warn", "-> 2. open",
      ])
    expect check_text(manual_of("don open close warn"))
      == failure(`late: step 2 exposes "cut", and a warning only comes with step 4`, [
        "   1. don", "-> 2. open", "   3. close", "   4. warn",
      ])
    expect check_text(manual_of("don warn open close open"))
      == failure(
        `expired: step 5 exposes "cut" again, with no new warning since step 4 removed it`,
        ["   1. don", "   2. warn", "   3. open", "   4. close", "-> 5. open"],
      )
    expect check_text(manual_of("warn don doff open"))
      == failure(`undone: step 4 exposes "cut" after step 3 has undone the precaution "gloves"`, [
        "   1. warn", "   2. don", "   3. doff", "-> 4. open",
      ])
    expect check_text(manual_of("warn don open doff"))
      == failure(`undone: step 4 undoes the precaution "gloves" while "cut" is exposed`, [
        "   1. warn", "   2. don", "   3. open", "-> 4. doff",
      ])
  })
}

test "what it prints on a drawn manual is true, and so is its exit code" (seed: u64)
    with scenarios {
  with_tool(() => {
    book = random_book(seed)
    outcome = check_text(book.json())
    expect outcome.exit_code == expect_true_report(book, outcome.stdout)
    expect outcome.stderr == ""
  })
}

test "a procedure that no variant has isn't left out silently" with scenarios {
  with_tool(() => {
    manual = manual_of("open")
      .replace(`"hazards"`, `"features": ["saw"], "hazards"`)
      .replace(`"blade"`, `"blade", "only": ["saw"]`)
    expect check_text(manual) == CommandResult { stdout: "SKIP blade: no variant has it\n" }
  })
}

test "a name can't forge a line of the report" with scenarios {
  with_tool(() => {
    expect check_text(manual_of("warn").replace("blade", `x\nPASS y`))
      == CommandResult { stdout: "PASS x\u{fffd}PASS y: A\n" }
  })
}

test "a manual that can't be checked ends with 2, and passes nothing" with scenarios {
  with_tool(() => {
    expect run_command("x")
      == CommandResult { exit_code: 2, stderr: "warncheck: \"x\": no such file or folder\n" }
    expect check_text(manual_of("warn öffnen")) == CommandResult {
      exit_code: 2,
      stderr: "warncheck: procedure \"blade\", step 2: there's no step \"öffnen\"\n",
    }

    expect check_text("").exit_code == 2
  })
}

test "a wrong command line ends with 2, and passes nothing" with scenarios {
  with_tool(() => {
    write_file("manual.json", manual_of("warn"))
    outcome = run_command(each("", "manual.json manual.json", "--quiet manual.json"))
    expect outcome.exit_code == 2 and outcome.stdout == ""
  })
}

test "a report that nobody reads ends with 3" with scenarios {
  with_tool(() => {
    write_file("manual.json", manual_of("warn"))
    process = start_command("manual.json")
    process.close_output()
    expect process.wait_for_exit(1m) == 3
  })
}

test "a damaged manual is refused or checked, with no panic" (position: u16, new_byte: u8?) {
  var input = copy manual_of("warn don open close open doff").bytes
  index = Int(position) % input.size
  if new_byte is some(byte) { input[index] = byte } else { input.truncate(index) }
  manual = source.read_manual(input.utf8_lossy()) catch _ { return }
  expect not report.render(manual, coverage.check(manual)).is_empty()
}

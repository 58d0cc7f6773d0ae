// These tests run the real main on a simulated machine.
import server/scenarios { CommandResult, run_command }

const example: [u8] = embed "../examples/company.json"
const example_report: [u8] = embed "../examples/company.txt"

fn with_tool(scene: fn()) {
  scenarios.run(main, autostart: false, files: [("company.json", example.utf8_lossy())], scene)
}

// Runs the command on the example, with some of its text replaced.
fn run_edited(edits: [(Str, Str)]) -> CommandResult {
  var input = example.utf8_lossy()
  for (from, to) in edits { input = input.replace(from, to) }
  run_command("-", input: input)
}

fn refusal(message: Str) -> CommandResult {
  CommandResult { exit_code: 1, stderr: "allocate: {message}\n" }
}

const no_floor_space_for_units = (`, "Retail": 2400, "Wholesale": 4000`, "")
const no_tickets_from_units = (`, "Retail": 1600, "Wholesale": 200`, "")

test "both methods are compared by default" with scenarios {
  with_tool(() => {
    expect run_command("company.json") == CommandResult { stdout: example_report.utf8_lossy() }
  })
}

test "one method can be chosen" with scenarios {
  with_tool(() => {
    step_down = run_command("company.json --method step-down").stdout
    expect step_down.starts_with("Retail                 Step-down\n")
    expect step_down.contains("  Total               789,777.78\n")

    simultaneous = run_command("company.json --method simultaneous").stdout
    expect simultaneous.starts_with("Retail              Simultaneous\n")
    expect simultaneous.contains("  Total               779,877.55\n")
  })
}

test "the JSON holds the library's answers" with scenarios {
  given = json.decode<Company>(example)
  with_tool(() => {
    both = run_command("company.json --json").stdout
    expect json.decode<cost_allocation.Comparison>(both) == compare(given)
    expect both.contains(`"difference":{"units":[{"name":"Retail","direct_cost":0.00,"shares":[`)
    expect both.contains(`{"origin":"Computing","amount":-4866.21}],"total":-9900.23}`)

    one = run_command("company.json --json --method simultaneous").stdout
    expect json.decode<cost_allocation.Allocation>(one) == allocate(given, :simultaneous)
  })
}

test "costs that can't reach a business unit are explained" with scenarios {
  with_tool(() => {
    expect run_edited([no_floor_space_for_units, no_tickets_from_units])
      == refusal("these support departments serve only one another: 'Facilities', 'Computing'")
    expect run_edited([no_tickets_from_units]) == refusal(
      "step-down has already cleared everyone that 'Computing' serves, so list it earlier"
    )
    expect run_edited([no_tickets_from_units, (`"Facilities": 200`, "")])
      == refusal("no other department uses 'Computing', so its cost has nowhere to go")
  })
}

test "mistakes in the input are explained, and never rounded or skipped" with scenarios {
  with_tool(() => {
    expect run_edited([(`"Retail": 1600`, `"Retial": 1600`)])
      == refusal("the measure 'tickets' lists 'Retial', which isn't a department")
    expect run_edited([("600000", "1.005")])
      == refusal(`"support[0].direct_cost": must have at most 2 digits after the point`)
    expect run_edited([(`"Retail": 2400`, `"Computing": 2400`)])
      == refusal(`"measures.floor_space.Computing": appears twice`)
  })
}

test "a bad quantity is named by its measure and department, even on one line" with scenarios {
  (quantity, reason) = each(
    ("0.3333333", "must have at most 6 digits after the point"),
    ("1e13", "is out of range"),
    ("null", "is null"),
  )
  with_tool(() => {
    expect run_edited([("\n", ""), ("2400", quantity)])
      == refusal("\"measures.floor_space.Retail\": {reason}")
  })
}

test "each kind of mistake in the figures has its own message" with scenarios {
  with_tool(() => {
    expect run_command("-", input: `{"support": [], "business_units": [], "measures": {}}`)
      == refusal("there are no business units to receive the costs")
    expect run_edited([("Wholesale", " ")]) == refusal("a department's name is blank")
    expect run_edited([("Wholesale", "retail")])
      == refusal("more than one department is named 'retail'")
    expect run_edited([(`"tickets"}`, `"calls"}`)])
      == refusal("'Computing' is allocated by 'calls', which isn't one of the measures")
    expect run_edited([("2400", "-0.000001")])
      == refusal("the measure 'floor_space' is negative for 'Retail'")
    expect run_edited([("600000", "92233720368547758.07")])
      == refusal("the direct costs, ignoring signs, add up to more than 92233720368547758.07")
  })
}

test "a name can't add a line to the report" with scenarios {
  with_tool(() => {
    output = run_edited([("Retail", `Re\ntail`)]).stdout
    expect output.count("\n") == example_report.utf8_lossy().count("\n")
  })
}

test "a missing file or a wrong option exits with 2" with scenarios {
  with_tool(() => {
    expect run_command("x")
      == CommandResult { exit_code: 2, stderr: "allocate: \"x\": no such file or folder\n" }
    expect run_command("company.json --method direct").exit_code == 2
  })
}

test "damaged input is refused or allocated, without a panic" (position: u16, byte: u8) {
  var input = copy example
  input[Int(position) % example.size] = byte
  _ = report.of_comparison(compare(json.decode_strict<Company>(input))) catch _ { return }
}

// These tests run the real main on a simulated machine.
import server/scenarios { CommandResult, run_command }

const examples = embed "../examples/"

fn example(path: Str) -> Text {
  (_, contents) = examples.first_where(((file, _)) => file == path) else panic("no such example")
  contents.utf8_lossy()
}

fn with_tool(scene: fn()) {
  scenarios.run(main, autostart: false, files: [("company.json", example("company.json"))], scene)
}

// The main example, with some of its text replaced.
fn edited(edits: [(Str, Str)]) -> Text {
  var input = example("company.json")
  for (from, to) in edits { input = input.replace(from, to) }
  input
}

fn run_edited(edits: [(Str, Str)]) -> CommandResult { run_command("-", input: edited(edits)) }

fn run_schedule(method: Str, input: Str) -> CommandResult {
  run_command("--schedule --method {method} -", input: input)
}

fn run_example(input: Str, options: Str = "") -> CommandResult {
  run_command("{options} -".trim(), input: example(input))
}

// It also checks that examples/README.md gives users the same options.
fn expect_output(input: Str, options: Str, output: Str) {
  expect run_example(input, options) == CommandResult { stdout: example(output) }

  cell = if options.is_empty() { " " } else { " `{options}` " }
  expect example("README.md").contains("| {input} |{cell}| {output} |")
}

fn refusal(message: Str) -> CommandResult {
  CommandResult { exit_code: 1, stderr: "allocate: {message}\n" }
}

const no_floor_space_for_units = (`, "Retail": 2400, "Wholesale": 4000`, "")
const no_tickets_from_units = (`, "Retail": 1600, "Wholesale": 200`, "")

// The report.

test "both methods are compared by default" with scenarios {
  with_tool(() => {
    expect run_command("company.json") == CommandResult { stdout: example("company.txt") }
    expect_output("company.json", "", "company.txt")
  })
}

test "one method can be chosen" with scenarios {
  with_tool(() => {
    step_down = run_command("company.json --method step-down").stdout
    expect step_down.starts_with("Retail                 Step-down\n")
    expect step_down.contains("  Total               789,777.78\n")

    simultaneous = run_command("company.json --method simultaneous").stdout
    expect simultaneous.starts_with("Retail              Simultaneous\n")
    expect simultaneous.contains("  Total               779,877.55\n")
  })
}

test "the JSON holds the library's answers" with scenarios {
  given = json.decode<Company>(example("company.json"))
  with_tool(() => {
    both = run_command("company.json --json").stdout
    expect json.decode<cost_allocation.Comparison>(both) == compare(given)
    expect both.contains(`"difference":{"units":[{"name":"Retail","direct_cost":0.00,"shares":[`)
    expect both.contains(`{"origin":"Computing","amount":-4866.21}],"total":-9900.23}`)

    one = run_command("company.json --json --method simultaneous").stdout
    expect json.decode<cost_allocation.Allocation>(one) == allocate(given, :simultaneous)
  })
}

test "three departments that serve one another are compared in JSON" with scenarios {
  with_tool(() => {
    expect_output("three_departments.json", "--json", "three_departments.output.json")
  })
}

test "a credit's odd cent goes to the last unit, and numbers may be strings" with scenarios {
  with_tool(() => {
    expect_output("credit.json", "--method step-down", "credit.txt")
  })
}

test "a dormant department keeps its lines in each table, and in the JSON" with scenarios {
  (name, options, ending) = each(
    ("comparison", "", "txt"),
    ("several", "--method step-down --json", "output.json"),
    ("listed_first", "--method step-down", "txt"),
    ("schedule", "--schedule --method simultaneous", "txt"),
    ("charged_nothing", "--schedule --method simultaneous", "txt"),
    ("all", "--schedule --method step-down --json", "output.json"),
  )
  with_tool(() => {
    expect_output("dormant/{name}.json", options, "dormant/{name}.{ending}")
  })
}

test "a name can't add a line to the report" with scenarios {
  with_tool(() => {
    output = run_edited([("Retail", `Re\ntail`)]).stdout
    expect output.count("\n") == example("company.txt").count("\n")
  })
}

// The schedule.

test "a schedule is printed in place of the report" with scenarios {
  with_tool(() => {
    expect run_command("company.json --schedule --method simultaneous")
      == CommandResult { stdout: example("schedules/company.txt") }
    expect_output("company.json", "--schedule --method simultaneous", "schedules/company.txt")
  })
}

test "a schedule shows credits, odd cents and roundings" with scenarios {
  (name, method) =
    each(("credit", "step-down"), ("odd_cents", "simultaneous"), ("rounding", "step-down"))
  with_tool(() => {
    expect_output("schedules/{name}.json", "--schedule --method {method}", "schedules/{name}.txt")
  })
}

test "a rate below 0.01 has twelve places, in the table and in the JSON" with scenarios {
  (name, options, ending) = each(
    ("small_rate", "--schedule --method simultaneous", "txt"),
    ("mixed_rates", "--schedule --method simultaneous", "txt"),
    ("small_rate_edges", "--schedule --method step-down --json", "output.json"),
  )
  with_tool(() => {
    expect_output("schedules/{name}.json", options, "schedules/{name}.{ending}")
  })
}

test "a schedule can be printed as JSON" with scenarios {
  expected: List<Text> = [
    `{"support":[{"name":"Facilities","direct_cost":600000.00,"full_cost":600000.00,`,
    `"measure":"floor_space","quantity":8000.000000,"rate":75.000000,"charges":[`,
    `{"user":"Computing","quantity":1600.000000,"amount":120000.00},`,
    `{"user":"Retail","quantity":2400.000000,"amount":180000.00},`,
    `{"user":"Wholesale","quantity":4000.000000,"amount":300000.00}]},`,
    `{"name":"Computing","direct_cost":116000.00,"full_cost":236000.00,`,
    `"measure":"tickets","quantity":1800.000000,"rate":131.111111,"charges":[`,
    `{"user":"Retail","quantity":1600.000000,"amount":209777.78},`,
    `{"user":"Wholesale","quantity":200.000000,"amount":26222.22}]}],"units":[`,
    `{"name":"Retail","direct_cost":400000.00,"charged":389777.78,"rounding":0.00,`,
    `"total":789777.78},`,
    `{"name":"Wholesale","direct_cost":200000.00,"charged":326222.22,"rounding":0.00,`,
    `"total":526222.22}]}`,
    "\n",
  ]
  with_tool(() => {
    expect run_command("company.json --schedule --method step-down --json")
      == CommandResult { stdout: expected.join("") }
  })
}

test "a large rate has commas, and a name can't add a line to the schedule" with scenarios {
  with_tool(() => {
    output = run_schedule("step-down", edited([("600000", "6e7"), ("Retail", `Re\ntail`)])).stdout
    expect output.contains(" 8,000  7,500.000000  60,000,000.00\n")
    expect output.count("\n") == run_schedule("step-down", edited([])).stdout.count("\n")
  })
}

// Wrong options.

test "a missing file or a wrong option exits with 2" with scenarios {
  with_tool(() => {
    expect run_command("x")
      == CommandResult { exit_code: 2, stderr: "allocate: \"x\": no such file or folder\n" }
    expect run_command("company.json --method direct").exit_code == 2
  })
}

test "a schedule needs a method, whatever the file holds" with scenarios {
  with_tool(() => {
    for ran in [run_command("company.json --schedule"), run_command("--schedule -", input: "")] {
      expect ran.exit_code == 2 and ran.stdout == ""
      expect ran.stderr.contains("--schedule needs --method")
    }
  })
}

// Mistakes in the figures.

test "each kind of mistake in the figures has its own message" with scenarios {
  with_tool(() => {
    expect run_command("-", input: `{"support": [], "business_units": [], "measures": {}}`)
      == refusal("there are no business units to receive the costs")
    expect run_edited([("Wholesale", " ")]) == refusal("a department's name is blank")
    expect run_edited([("Wholesale", "retail")])
      == refusal("more than one department is named 'retail'")
    expect run_edited([(`"tickets"}`, `"calls"}`)])
      == refusal("'Computing' is allocated by 'calls', which isn't one of the measures")
    expect run_edited([("2400", "-0.000001")])
      == refusal("the measure 'floor_space' is negative for 'Retail'")
    expect run_edited([("600000", "92233720368547758.07")])
      == refusal("the direct costs, ignoring signs, add up to more than 92233720368547758.07")
  })
}

test "mistakes in the input are explained, and never rounded or skipped" with scenarios {
  with_tool(() => {
    expect run_edited([(`"Retail": 1600`, `"Retial": 1600`)])
      == refusal("the measure 'tickets' lists 'Retial', which isn't a department")
    expect run_edited([("600000", "1.005")])
      == refusal(`"support[0].direct_cost": must have at most 2 digits after the point`)
    expect run_edited([(`"Retail": 2400`, `"Computing": 2400`)])
      == refusal(`"measures.floor_space.Computing": appears twice`)
  })
}

test "a bad quantity is named by its measure and department, even on one line" with scenarios {
  (quantity, reason) = each(
    ("0.3333333", "must have at most 6 digits after the point"),
    ("1e13", "is out of range"),
    ("null", "is null"),
  )
  with_tool(() => {
    expect run_edited([("\n", ""), ("2400", quantity)])
      == refusal("\"measures.floor_space.Retail\": {reason}")
  })
}

test "a dormant department's measure has to exist" with scenarios {
  with_tool(() => {
    expect run_example("refused/no_measure.json")
      == refusal("'Training' is allocated by 'courses', which isn't one of the measures")
  })
}

test "a mistake is reported before a department that nobody uses" with scenarios {
  with_tool(() => {
    expect run_example("refused/alike_names.json")
      == refusal("more than one department is named 'north'")
  })
}

test "damaged input is refused or allocated, without a panic" (position: u16, byte: u8) {
  var input = copy example("company.json").bytes
  input[Int(position) % input.size] = byte
  _ = report.of_comparison(compare(json.decode_strict<Company>(input))) catch _ { return }
}

// Costs that can't reach a business unit.

test "costs that can't reach a business unit are explained" with scenarios {
  with_tool(() => {
    expect run_edited([no_floor_space_for_units, no_tickets_from_units])
      == refusal("these support departments serve only one another: 'Facilities', 'Computing'")
    expect run_edited([no_tickets_from_units]) == refusal(
      "step-down has already cleared everyone that 'Computing' serves, so list it earlier"
    )
    expect run_edited([no_tickets_from_units, (`"Facilities": 200`, "")])
      == refusal("no other department uses 'Computing', so its cost has nowhere to go")
  })
}

test "a department with a credit or a cleared user isn't dormant, and stops the run"
    with scenarios {
  with_tool(() => {
    expect run_example("refused/unused_credit.json", "--method simultaneous")
      == refusal("no other department uses 'Canteen', so its cost has nowhere to go")
    expect run_example("refused/cleared_user.json", "--method step-down") == refusal(
      "step-down has already cleared everyone that 'Training' serves, so list it earlier"
    )
  })
}

test "a closed group is named, without those that are dormant or serve one" with scenarios {
  with_tool(() => {
    expect run_example("refused/closed_group.json", "--method simultaneous") == refusal(
      "these support departments serve only one another: 'Security', 'Facilities', 'Computing'"
    )
  })
}

test "departments with no way to a unit are named, and not told to move" with scenarios {
  options = each("", "--method simultaneous", "--schedule --method step-down")
  (name, departments) =
    each(("no_way", "'Facilities', 'Computing'"), ("no_way_or_cost", "'Canteen'"))
  with_tool(() => {
    expect run_example("refused/{name}.json", options)
      == refusal("these support departments have no way to a business unit: {departments}")
  })
}

test "a dormant department that keeps its floor space stops the run" with scenarios {
  command = each("-", "--schedule --method step-down -", "--schedule --method simultaneous -")
  input = example("dormant/comparison.json")
    .replace(`"Computing": 1600`, `"Training": 500, "Computing": 1600`)
  with_tool(() => {
    expect run_command(command, input: input) == refusal(
      "'Training' is dormant, but 'Facilities' would charge it, so set its quantity in 'floor_space' to zero"
    )
  })
}

test "the refusal of a dormant department says which quantity to change" with scenarios {
  with_tool(() => {
    expect run_example("refused/dormant_charged.json") == refusal(
      "'Training' is dormant, but 'Facilities' would charge it, so set its quantity in 'floor_space' to zero"
    )

    // Canteen has no cost to pass on, and Computing comes too late to charge it.
    expect run_example("refused/dormant_charged_in_turn.json", "--schedule --method step-down")
      == refusal(
        "'Training' is dormant, but 'Security' would charge it, so set its quantity in 'badges' to zero"
      )
  })
}

test "a comparison gives step-down's error first" with scenarios {
  input = "refused/cleared_user_and_dormant.json"
  with_tool(() => {
    expect run_example(input, "--method simultaneous").stderr.contains("'Training' is dormant")
    expect run_example(input) == refusal(
      "step-down has already cleared everyone that 'Computing' serves, so list it earlier"
    )
  })
}

// A schedule's refusals.

test "a schedule is refused as the report is" with scenarios {
  method = each("step-down", "simultaneous")
  input = each(
    edited([("Wholesale", "retail")]),
    edited([("600000", "1.005")]),
    edited([no_floor_space_for_units, no_tickets_from_units]),
    // This one's quantities are also too large for a schedule.
    edited([
      no_tickets_from_units,
      (`"Facilities": 200`, ""),
      ("2400", "9e12"),
      ("4000}", "9e12}"),
    ]),
  )
  with_tool(() => {
    refused = run_command("--method {method} -", input: input)
    expect refused.exit_code == 1 and run_schedule(method, input) == refused
  })
}

test "a schedule by step-down never charges a cleared department" with scenarios {
  with_tool(() => {
    expect run_schedule("step-down", edited([no_tickets_from_units])) == refusal(
      "step-down has already cleared everyone that 'Computing' serves, so list it earlier"
    )
  })
}

test "a figure that's too large for a schedule is named by its department" with scenarios {
  with_tool(() => {
    expect run_example("refused/too_large.json", "--schedule --method simultaneous")
      == refusal("'Facilities' has an amount beyond the limit of 92233720368547758.07")
    expect run_example("refused/rate_too_large.json", "--schedule --method step-down")
      == refusal("'Audit' has a rate beyond the limit of 9223372036854.775807")
    expect run_schedule("step-down", edited([("116000", "9e16")]))
      == refusal("'Computing' has a rate beyond the limit of 9223372036854.775807")
    expect run_schedule("step-down", edited([("2400", "9e12"), ("4000}", "9e12}")]))
      == refusal("'Facilities' has a total quantity beyond the limit of 9223372036854.775807")
  })
}

# Examples

Each row names a company and the options to run it with. For instance, the second row is this command, run from the project's top after `stet build`:

    tmp/main examples/company.json --schedule --method simultaneous

## Companies that get an answer

| Input | Options | Output | What it shows |
|-|-|-|-|
| company.json | | company.txt | Two departments that serve each other, by both methods |
| company.json | `--schedule --method simultaneous` | schedules/company.txt | The same company's schedule |
| three_departments.json | `--json` | three_departments.output.json | A comparison in JSON |
| credit.json | `--method step-down` | credit.txt | A credit's odd cent, and numbers written as strings |
| schedules/credit.json | `--schedule --method step-down` | schedules/credit.txt | A negative direct cost |
| schedules/odd_cents.json | `--schedule --method simultaneous` | schedules/odd_cents.txt | Charges that are rounded so that the books balance |
| schedules/rounding.json | `--schedule --method step-down` | schedules/rounding.txt | Two units that need a Rounding line |
| schedules/small_rate.json | `--schedule --method simultaneous` | schedules/small_rate.txt | A rate with twelve places |
| schedules/mixed_rates.json | `--schedule --method simultaneous` | schedules/mixed_rates.txt | Rates with six places and with twelve |
| schedules/small_rate_edges.json | `--schedule --method step-down --json` | schedules/small_rate_edges.output.json | Rates of 0.01, just below it, and zero |
| dormant/comparison.json | | dormant/comparison.txt | A dormant department in the report |
| dormant/several.json | `--method step-down --json` | dormant/several.output.json | Two that are dormant, though their measures aren't empty |
| dormant/listed_first.json | `--method step-down` | dormant/listed_first.txt | One that keeps its floor space, but is cleared before it's charged |
| dormant/schedule.json | `--schedule --method simultaneous` | dormant/schedule.txt | A dormant department in a schedule |
| dormant/charged_nothing.json | `--schedule --method simultaneous` | dormant/charged_nothing.txt | One that uses a department with no cost to pass on |
| dormant/all.json | `--schedule --method step-down --json` | dormant/all.output.json | A company whose only support department is dormant |

## Companies that are refused

These are wrong on purpose. Each prints an error, and exits with 1.

| Input | Options | Why it's refused |
|-|-|-|
| refused/alike_names.json | | Two names differ only in case |
| refused/no_measure.json | | A dormant department's measure doesn't exist |
| refused/unused_credit.json | `--method simultaneous` | Nobody uses a department that has a credit of one cent |
| refused/closed_group.json | `--method simultaneous` | Three departments serve only one another |
| refused/no_way.json | | Two departments serve only each other and a dormant one |
| refused/no_way_or_cost.json | | A department that costs nothing serves only a dormant one |
| refused/dormant_charged.json | | A dormant department has kept its floor space |
| refused/dormant_charged_in_turn.json | `--schedule --method step-down` | A cost reaches a dormant department through another |
| refused/cleared_user.json | `--method step-down` | A department's only user is listed before it |
| refused/cleared_user_and_dormant.json | | The same, in a comparison that the other method refuses too |
| refused/too_large.json | `--schedule --method simultaneous` | A full cost is too large to hold |
| refused/rate_too_large.json | `--schedule --method step-down` | A rate is too large to hold |

// Lays out a review's findings, or a closing, as a table for the garage.
import unicode
import ./fleet { Finding, Statement }

const headings: List<Text> = [
  "car", "outcome", "agreed km", "projected", "pooled", "services", "tires", "catch-up", "monthly",
  "months left",
]

pub fn as_table(findings: [Finding]) -> Text {
  var rows: List<List<Text>> = [headings]
  for finding in findings { rows.push(row(finding)) }
  var alignments: List<unicode.Align> = [:left, :left]
  alignments.grow_to(headings.size, :right)

  catch_ups = findings.filter_map(finding => finding.repricing?.rewrite.catch_up)
  summary = "Rewritten: {catch_ups.size} of {findings.size}. Total catch-up: {catch_ups.sum()}"
  "{unicode.format_table(rows, alignments)}\n{summary}\n"
}

fn row(finding: Finding) -> List<Text> {
  agreed = "{finding.agreed_km}"
  if finding.closed_on is not none { return [finding.car, "closed", agreed] }
  if finding.held {
    projected_km = finding.projected_km else return [finding.car, "held", agreed]
    return [finding.car, "held", agreed, "{projected_km}"]
  }

  projected_km = finding.projected_km else return [finding.car, "too early", agreed]
  repricing = finding.repricing else return [finding.car, "in band", agreed, "{projected_km}"]
  [
    finding.car,
    "rewritten",
    agreed,
    "{projected_km}",
    with_sign(repricing.rewrite.pooled_km),
    with_sign(repricing.adjustment.extra_services),
    with_sign(repricing.adjustment.extra_tire_changes),
    "{repricing.rewrite.catch_up}",
    "{repricing.rewrite.monthly_charge}",
    "{repricing.rewrite.months_left}",
  ]
}

pub fn as_bill(statement: Statement) -> Text {
  closing = statement.closing
  figures = closing.figures
  bill: List<List<Text>> = [
    ["car", "ended", "months used", "driven km", "final price", "billed", "final bill"],
    [
      statement.car,
      "{closing.ended_early else statement.term.end()}",
      "{figures.months_used}",
      "{figures.driven_km}",
      "{figures.final_price}",
      "{figures.billed}",
      "{figures.final_bill}",
    ],
  ]

  bill_table = unicode.format_table(bill, [:left, :left, :right, :right, :right, :right, :right])
  if closing.rebates.is_empty() { return "{bill_table}\nNo rebate.\n" }

  var rows: List<List<Text>> = [["matched with", "km", "rebate"]]
  for rebate in closing.rebates { rows.push([rebate.car, "{rebate.km}", "{rebate.amount}"]) }
  "{bill_table}\n{unicode.format_table(rows, [:left, :right, :right])}"
}

fn with_sign(number: Int) -> Text {
  if number > 0 { "+{number}" } else { "{number}" }
}

// Lays out a review's findings as a table for the garage.
import unicode
import ./fleet { Finding }

const headings: List<Text> = [
  "car", "outcome", "agreed km", "projected", "pooled", "services", "tires", "catch-up", "monthly",
  "months left",
]

pub fn as_table(findings: [Finding]) -> Text {
  var rows: List<List<Text>> = [headings]
  for finding in findings { rows.push(row(finding)) }
  var alignments: List<unicode.Align> = [:left, :left]
  alignments.grow_to(headings.size, :right)

  catch_ups = findings.filter_map(finding => finding.repricing?.rewrite.catch_up)
  summary = "Rewritten: {catch_ups.size} of {findings.size}. Total catch-up: {catch_ups.sum()}"
  "{unicode.format_table(rows, alignments)}\n{summary}\n"
}

fn row(finding: Finding) -> List<Text> {
  agreed = "{finding.agreed_km}"
  if finding.closed_on is not none { return [finding.car, "closed", agreed] }
  projected_km = finding.projected_km else return [finding.car, "too early", agreed]
  repricing = finding.repricing else return [finding.car, "in band", agreed, "{projected_km}"]
  [
    finding.car,
    "rewritten",
    agreed,
    "{projected_km}",
    with_sign(repricing.rewrite.pooled_km),
    with_sign(repricing.adjustment.extra_services),
    with_sign(repricing.adjustment.extra_tire_changes),
    "{repricing.rewrite.catch_up}",
    "{repricing.rewrite.monthly_charge}",
    "{repricing.rewrite.months_left}",
  ]
}

fn with_sign(number: Int) -> Text {
  if number > 0 { "+{number}" } else { "{number}" }
}

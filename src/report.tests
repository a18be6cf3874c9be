import ./contract { Repricing }
import ./units { Money }

test "each figure is in its own column, and the total has every catch-up" (unnamed: List<Finding>) {
  findings = unnamed.map(finding => Finding {
    ..finding,
    car: "TX",
    projected_km: 7,
    repricing: if finding.closed_on is none and not finding.held {
      finding.repricing
    } else {
      none
    },
  })

  text = as_table(findings)
  lines = text.lines()
  var rewritten = 0, total: Money = 0
  for at, finding in findings {
    cells = lines[at + 1].words().list()
    repricing = finding.repricing else {
      expect cells.join(" ")
        == if finding.closed_on is none {
          "TX {if finding.held { "held" } else { "in band" }} {finding.agreed_km} 7"
        } else {
          "TX closed {finding.agreed_km}"
        }

      continue
    }

    Repricing { rewrite, adjustment, .. } = repricing
    expect cells[..4].join(" ") == "TX rewritten {finding.agreed_km} 7"
    expect cells[4..7].map(cell => cell.to_int())
      == [rewrite.pooled_km, adjustment.extra_services, adjustment.extra_tire_changes]
    expect cells[7..].join(" ")
      == "{rewrite.catch_up} {rewrite.monthly_charge} {rewrite.months_left}"
    rewritten += 1
    total += rewrite.catch_up
  }

  expect lines[findings.size + 1..].join("|")
    == "|Rewritten: {rewritten} of {findings.size}. Total catch-up: {total}"
}

test "a car's name can't add a line to the table" {
  text = as_table([Finding { car: "a\nb", agreed_km: 5, projected_km: none, repricing: none }])
  expect text.lines().size == 4
}

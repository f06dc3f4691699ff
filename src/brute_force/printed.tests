// Checks a report's text against the report.
import ../screening { Report }

// The claims stop at the Report, but a volunteer acts on what's printed.
pub fn check_printed(report: Report, lines: [Str]) {
  expect lines[0] == "1: {"{report.verdict}".cut('(').0.upper_ascii()}"
  about_item = lines.filter(line => not line.starts_with("  Next: "))
  expect about_item.filter_map(line => if line.contains(" notice ") { "{line}" } else { none })
    == report.findings.map(finding => {
      notice = "{finding.maker} notice {finding.id}"
      match finding.standing {
        :applies => "  Recalled by {notice}: {finding.hazard}"
        :may_apply => "  May be recalled by {notice}: {finding.hazard}"
        :resolved(kit) => "  Kit {kit} resolves {notice}"
      }
    })

  expect (lines.get(1) is some(second) and second.starts_with("  Model: "))
    == (report.models is not none)
  expect lines.any(line => line.starts_with("  Over the ")) == (report.age is :over(_))
  expect lines.any(line => line.starts_with("  May be over ")) == (report.age is :may_be_over(_))
  expect lines.any(line => line.starts_with("  Next: ")) == (report.verdict is :held(_))

  expect lines[lines.size - 1].starts_with("  Next: check the serial number, ")
    == (report.verdict is :held(:serial_form(_)))
  expect lines[lines.size - 1].starts_with("  Next: check the model number, which is all ")
    == (report.verdict is :held(:model_slip(_)))

  if report.verdict is :held(:worn(spot)) and "{spot.label}" != "*" {
    caret = lines[lines.size - 1].find('^') else panic("nothing is pointed at")
    expect lines[lines.size - 2][caret..] == "{spot.label}"[spot.column..]
  }
}

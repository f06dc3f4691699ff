// Puts a report into words for a volunteer.
import printf
import ./code
import ./item { Item }
import ./lots { Overlap }
import ./next_look { Look, Marking }
import ./period { Period }
import ./screening { Finding, PossibleModels, Report }
import ./serials { Span }

// A worn date code can leave hundreds of periods, which nobody would read.
const most_periods_listed = 4
const most_models_listed = 4

pub fn describe(item: Item, report: Report) -> Text {
  claim never panics

  var lines: List<Text> = ["{item.id}: {headline(report)}"]
  if report.models is some(models) { lines.push("  Model: {list_models(models)}") }
  if not report.made.is_empty() { lines.push("  Made: {list_periods(report.made)}") }
  match report.age {
    :within_limit => {}
    :may_be_over(limit) => lines.push("  May be over the {limit}-year limit")
    :over(limit) => lines.push("  Over the {limit}-year limit")
  }

  for finding in report.findings { lines.append(finding_lines(finding)) }
  if report.verdict is :held(look) { lines.append(look_lines(item, look)) }

  // A line break in an id or a hazard could otherwise pass for another verdict.
  lines.map(line => printf.replace_control_chars(line) + "\n").join("")
}

fn headline(report: Report) -> Str {
  match report.verdict {
    :accepted => "ACCEPTED"
    :refused => "REFUSED"
    :held(_) => "HELD"
  }
}

fn list_models(models: PossibleModels) -> Text {
  var choices = models.listed.map(model => "{model}")
  if choices.size > most_models_listed { choices = ["one of {choices.size} listed models"] }
  if models.has_unlisted { choices.push("one that isn't listed") }
  choices.join(" or ")
}

fn list_periods(periods: [Period]) -> Text {
  if periods.size <= most_periods_listed { return periods.map(period => "{period}").join(" or ") }
  "one of {periods.size} periods from {periods[0].first} to {periods[periods.size - 1].last}"
}

fn finding_lines(finding: Finding) -> List<Text> {
  title = "{finding.maker} notice {finding.id}"
  lead = match finding.standing {
    :resolved(kit) => return ["  Kit {kit} resolves {title}"]
    :applies => "Recalled by"
    :may_apply => "May be recalled by"
  }

  var lines: List<Text> = ["  {lead} {title}: {finding.hazard}"]
  for overlap in finding.overlaps { lines.push("    Matches {describe_overlap(overlap)}") }
  if not finding.kits.is_empty() {
    lines.push("    Kit {finding.kits.map(kit => "{kit}").join(" or ")} would resolve it")
  }

  lines
}

fn describe_overlap(overlap: Overlap) -> Text {
  var parts = List<Text>()
  if not overlap.models.is_empty() {
    parts.push("model {overlap.models.map(model => "{model}").join(" or ")}")
  }

  if not overlap.serials.is_empty() {
    parts.push("serial {overlap.serials.map(span => describe_span(span)).join(" or ")}")
  }

  if not overlap.made.is_empty() { parts.push("made {list_periods(overlap.made)}") }

  if parts.is_empty() { "any model, serial and date" } else { parts.join(", ") }
}

fn describe_span(span: Span) -> Text {
  lowest = code.spell(span.lowest)
  if span.lowest == span.highest { lowest } else { "{lowest} to {code.spell(span.highest)}" }
}

table marking_name(marking: Marking) -> Str {
  :model     => "model number"
  :serial    => "serial number"
  :date_code => "date code"
  :kit       => "repair kit's number"
}

fn look_lines(item: Item, look: Look) -> List<Text> {
  match look {
    :worn(spot) => {
      name = marking_name(spot.marking)
      if spot.label.marks == [:gap] { return ["  Next: find the {name}"] }
      lead = "  Next: read this part of the {name}: "
      ["{lead}{spot.label}", " ".repeat(lead.size + spot.column) + "^"]
    }
    :serial_form(expected) => [
      "  Next: check the serial number, which isn't in the form of {expected.range.from} to "
        + "{expected.range.to} in {expected.maker} notice {expected.notice}",
    ]
    :model_slip(missed) => [
      "  Next: check the model number, which is all that rules out {missed.maker} notice "
        + "{missed.notice}, or add it to {missed.maker}'s models in the book",
    ]
    :maker_name => if item.maker is some(name) {
      ["  Next: check the maker's name, or add {name} to the book"]
    } else {
      ["  Next: find the maker's name"]
    }
    :conflicting_dates => [
      "  Next: check the date code and any other date, which fit no day of this maker's",
    ]
    :unlisted_model(maker) => [
      "  Next: check the model number, or add it to {maker}'s models in the book",
    ]
    :conflicting_model(maker) => [
      "  Next: check the model number, kind and dates, which fit none of {maker}'s models",
    ]
    :full_date => ["  Next: find the full date when it was made, as on a molded date wheel"]
  }
}

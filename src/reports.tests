// Compares whole reports on drawn cases with the slow model in brute_force/. verdicts.tests has
// another slow model, for verdicts alone, in a denser world.
import ./book { Book, BookError }
import ./brute_force/labels { Place, choices, is_worn }
import ./brute_force/possible { fits_no_pattern }
import ./brute_force/report { checked_report, is_held_by_period, report_on }
import ./cases { Case, is_named }
import ./screening { Report }

test "a report is the model's" (seed: u64) {
  set_time_limit(120s)
  _ = checked_report(cases.draw(seed))
}

test "a report is the model's where makers list their models" (seed: u64) {
  set_time_limit(120s)
  _ = checked_report(cases.draw_with_lists(seed))
}

test "a report is the model's where lots name families" (seed: u64, has_lists: Bool) {
  set_time_limit(120s)
  _ = checked_report(draw_with_families(seed, has_lists))
}

fn draw_with_families(seed: u64, has_lists: Bool) -> Case {
  if has_lists {
    cases.draw_with_lists(seed, has_families: true)
  } else {
    cases.draw(seed, has_families: true)
  }
}

test "a model that's read in full gets the same verdict under its family as by name" {
  set_time_limit(120s)
  has_lists = each(false, true)
  var refused = 0
  for seed in 0..1000 {
    case = draw_with_families(u64(seed), has_lists)
    if case.item.model.any(piece => piece.size > 1 or is_worn(piece)) { continue }

    number = case.item.model.join("")
    var named = copy case
    for edit maker in named.makers {
      for edit notice in maker.notices {
        for edit lot in notice.lots {
          lot.models = lot.models.map(name => if is_named(number, name) { number } else { name })
        }
      }
    }

    // A list may forbid a lot to name a model that's in its family.
    if named == case or not named.makers.all(maker => maker.is_valid()) { continue }

    verdict = report_on(case).verdict
    expect verdict == report_on(named).verdict
    if verdict is :refused { refused += 1 }
  }

  expect refused >= 10
}

test "a list is an error just when it breaks a rule" (seed: u64) {
  case = cases.draw_with_any_list(seed, has_families: each(false, true))
  if case.makers[0].is_valid() {
    expect Book.from_json(case.book_json()).makers.size == 2
  } else {
    expect Book.from_json(case.book_json()) fails BookError(_)
  }
}

test "a date code that fits no pattern never clears an item that would be held without one" {
  set_time_limit(120s)
  has_lists = each(false, true)
  var accepted = 0
  for seed in 0..500 {
    var case = if has_lists { cases.draw_with_lists(u64(seed)) } else { cases.draw(u64(seed)) }
    case.item.date_code.push("Q")
    maker = case.makers.first_where(listed => listed.name == case.item.maker) else continue
    if not fits_no_pattern(case, maker) or report_on(case).verdict is not :accepted { continue }

    accepted += 1
    case.item.date_code = ["*"]
    expect report_on(case).verdict is :accepted
  }

  expect accepted >= 10
}

// Names the ways in which a case came out.
fn outcomes(report: Report) -> List<Text> {
  verdict = match report.verdict {
    :held(:worn(spot)) => "{spot.marking}"
    :held(look) => "{look}"
    else => "{report.verdict}"
  }

  report.findings.map(finding => "{finding.standing}") + [verdict, "{report.age}"]
}

test "the model agrees on cases that come out in every way" {
  set_time_limit(120s)
  var counts = Map<Text, Int>()
  for seed in 0..1000 {
    for outcome in outcomes(checked_report(cases.draw(u64(seed)))) {
      counts.increment(outcome.cut('(').0)
    }
  }

  expect counts.filter((_, count) => count >= 10).keys().sorted().join(" ")
    == "accepted applies conflicting_dates date_code full_date kit maker_name may_apply "
      + "may_be_over model model_slip over refused resolved serial serial_form within_limit"
}

test "the model agrees on cases with lists that come out in every way" {
  set_time_limit(120s)
  var counts = Map<Text, Int>()
  for seed in 0..1000 {
    report = checked_report(cases.draw_with_lists(u64(seed)))
    if report.models is none
        and report.verdict is not :held(:conflicting_model(_) | :unlisted_model(_)) {
      continue
    }

    for outcome in outcomes(report) { counts.increment(outcome.cut('(').0) }
  }

  expect counts.filter((_, count) => count >= 5).keys().sorted().join(" ")
    == "accepted applies conflicting_model date_code full_date kit may_apply may_be_over model "
      + "model_slip over refused resolved serial serial_form unlisted_model within_limit"
}

test "the model agrees on cases in which a period could hide a recall" {
  set_time_limit(120s)
  has_families = each(false, true)
  var held = 0
  for seed in 0..1000 {
    case = cases.draw_with_short_periods(u64(seed), has_families)
    _ = checked_report(case)
    if is_held_by_period(case, case.makers[0]) { held += 1 }
  }

  expect held >= 10
}

// Whether the item is surely in a lot that it only may have been in, or is surely too old. Without
// its dates or its models, a report is no longer about the same doubts.
fn is_surer(before: Report, after: Report) -> Bool {
  if after.made.is_empty() or (before.models is none) != (after.models is none) { return false }

  (before.age is :may_be_over(_) and after.age is :over(_)) or sure_lots(after) > sure_lots(before)
}

fn sure_lots(report: Report) -> Int {
  report.findings.count(finding => finding.standing is :applies)
}

// This asks the program itself what each reading would do, and uses none of the model's rules.
test "nobody is sent past a character that could show an item to be recalled or too old" {
  set_time_limit(120s)
  has_lists = each(false, true)
  var tried = 0
  for seed in 0..6000 {
    var case = draw_with_families(u64(seed), has_lists)
    case.item.kits.truncate(1)
    for edit maker in case.makers {
      for edit notice in maker.notices { notice.lots.truncate(1) }
    }

    report = report_on(case)
    :held(:worn(spot)) = report.verdict else continue
    place = Place { marking: spot.marking }
    label = place.label_in(case)
    for at, piece in label {
      if piece == "*" or not is_worn(piece) { continue }
      if place.columns_in(case)[at] >= spot.column { break }

      tried += 1
      for letter in choices(piece) {
        var read = copy label
        read[at] = letter
        expect not is_surer(report, report_on(place.relabel(case, read)))
      }
    }
  }

  expect tried >= 20
}

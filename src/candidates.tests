import ./book { Book }
import ./helpers { code_of, crib, day_of, json_with_lists, reading_of }

fn describe(models: [Candidate]) -> Text {
  models.map(model => if model is :listed(listed) { "{listed.name}" } else { "other" }).join(" ")
}

fn possible_for(label: Str, made: [Str], is_complete: Bool = true) -> Text {
  lists = Book.from_json(json_with_lists(complete: if is_complete { ["Nidovia"] } else { [] }))
  days = made.map(text => day_of(text))
  describe(possible(crib("\"model\": \"{label}\""), lists.makers[0], days))
}

test "a listed model has to fit the label, the kind and some day" {
  expect possible_for("*", ["2021-12-31"]) == "CR-100 CR-110 CR-200"
  expect possible_for("*", ["2014-12-31", "2022-01-01"]) == "CR-50 CR-110 CR-200"
  expect possible_for(each("cr100", "CR?100", "?R-10?"), ["2021-01-01"]) == "CR-100"
  expect possible_for(each("CR-1OO", "CR-50", "ST-10"), ["2021-01-01"]) == ""
}

test "a partial list leaves any number that it doesn't have, on any day" {
  expect possible_for("CR-1?0", ["2022-01-01"], is_complete: false) == "CR-110 other"
  expect possible_for("CR-1OO", ["2005-01-01"], is_complete: false) == "other"
  expect possible_for("CR-1[01]0", ["2022-01-01"], is_complete: false) == "CR-110"
  expect possible_for(each("CR-50", "ST-10"), ["2021-01-01"], is_complete: false) == ""
  expect possible_for("*", [], is_complete: false) == ""
}

test "a ? may hide a dash in an unlisted number, though every other reading is listed" {
  names = List.filled_by(36, at => code_of("A{at.to_radix(36, 1)}1"))
  expect Candidate.unlisted(names).stand_ins(reading_of("A?1"), []) == [code_of("A1").symbols]
  expect not Candidate.unlisted(names + [code_of("A-1")]).fits(reading_of("A?1"))
  expect Candidate.unlisted(names + [code_of("A-1")]).fits(reading_of("A*1"))
}

// Whole reports on items under notices that name families of models.
import json
import time { Date }
import ./book { Book, BookError }
import ./helpers { crib, example_json, json_with_lists }
import ./screening
import ./wording

const no_list = example_json.utf8_lossy()
const complete_list = json_with_lists()
const partial_list = json_with_lists(complete: [])

fn with_21_104(models: Str, text: Str = no_list) -> Book {
  Book.from_json(text.replace(`["CR-100", "CR-110"]`, "[{models}]"))
}

fn with_23_017(models: Str, text: Str) -> Book {
  Book.from_json(text.replace(`["CR-110"]`, "[{models}]"))
}

fn report(
  entered: Book,
  model: Str,
  serial: Str = "004612",
  date_code: Str = "2110",
  kit: Str = "",
) -> Text {
  kits = if kit.is_empty() { "" } else { "\"{kit}\"" }
  donated = crib(
    "\"maker\": \"Nidovia\", \"model\": \"{model}\", \"serial\": \"{serial}\", "
      + "\"date_code\": \"{date_code}\", \"kits\": [{kits}]"
  )
  wording.describe(donated, screening.screen(entered, donated, Date {
    year: 2027,
    month: 1,
    day: 8,
  }))
}

const made = "  Made: 2021-03-08 to 2021-03-14\n"
const accepted = "1: ACCEPTED\n{made}"

// A model that's outside the lot is still questioned, since the usual serial is inside it.
const check_for_slip = "  Next: check the model number, which is all that rules out Nidovia notice "
  + "21-104, or add it to Nidovia's models in the book\n"

const outside = "1: HELD\n{made}{check_for_slip}"

fn refused(matches: Str, model_line: Str = "") -> Text {
  "1: REFUSED\n{model_line}{made}  Recalled by Nidovia notice 21-104: the slats can come loose\n"
    + "    Matches model {matches}, serial 004612\n    Kit K-12 would resolve it\n"
}

test "a family has every number that begins with it" {
  entered = with_21_104(`"CR-1*"`)
  for model in ["CR-100-WH", "cr1", "CR-1000"] { expect report(entered, model) == refused("CR-1*") }
  for model in ["CR-200", "XCR-100", "CR"] { expect report(entered, model) == outside }
}

test "a lot's other limits apply to a family" {
  entered = with_21_104(`"CR-1*"`)
  expect report(entered, "CR-100-WH", serial: "005000") == accepted
  expect report(entered, "CR-100-WH", kit: "K-12")
    == "{accepted}  Kit K-12 resolves Nidovia notice 21-104\n"
  expect report(entered, "CR-100-WH", serial: "4612")
    == "1: HELD\n{made}  Next: check the serial number, "
      + "which isn't in the form of 004500 to 004999 in Nidovia notice 21-104\n"

  later = report(entered, "CR-110", date_code: "2220", kit: "K-12")
  expect later.starts_with("1: REFUSED\n") and later.contains("  Recalled by Nidovia notice 23-017")
}

test "a lot may mix families and single models" {
  entered = with_21_104(`"CR-200", "CR-100-*", "CR-100"`)
  expect report(entered, "CR-1000") == refused("CR-100-*")
  expect report(entered, "CR-100") == refused("CR-100-* or CR-100")
  expect report(entered, "CR-200") == refused("CR-200")
  expect report(entered, each("CR-200-WH", "CR-110")) == outside
}

test "case, dashes, dots and outer spaces don't count in a family" {
  name = each("cr100*", "CR-100-*", "C.R.100.*", " CR-100* ")
  expect report(with_21_104("\"{name}\""), "CR-100-WH") == refused(name)
}

test "a family has listed and unlisted models" {
  complete = with_21_104(`"CR-1*"`, complete_list)
  expect report(complete, "CR-100") == refused("CR-1*", "  Model: CR-100\n")
  expect report(complete, "CR-100-WH") == refused("CR-1*")
  expect report(with_21_104(`"CR-1*"`, partial_list), "CR-100-WH")
    == refused("CR-1*", "  Model: one that isn't listed\n")
}

test "a family may have listed models that can't be in its lot" {
  entered = with_23_017(`"CR-*"`, complete_list)
  later = report(entered, "CR-200", serial: "005000", date_code: "2220")
  expect later.starts_with("1: REFUSED\n")
  expect later.contains("    Matches model CR-*, made 2022-05-16 to 2022-05-22\n")
  expect report(entered, "CR-100", serial: "005000") == "1: ACCEPTED\n  Model: CR-100\n{made}"
  expect with_23_017(`"CR-5*", "CR-110"`, complete_list).makers.size == 2
}

test "a listed period may rule out just the recalled ones of an item's days" {
  expect report(with_23_017(`"CR-*"`, complete_list), "CR-100", "005000", "2[12]20")
    == "1: ACCEPTED\n  Model: CR-100\n  Made: 2021-05-17 to 2021-05-23\n"
}

test "a family is a beginning and one star" {
  name = each(
    "*",
    "*100",
    "CR*0",
    "CR-1**",
    "CR-?*",
    "CR-[12]*",
    "CR 1*",
    "CR/1*",
    "CR-1 *",
    "CR-1/*",
    "CR-1*-",
    "CR-1* *",
    "-*",
    " * ",
    "CR--*",
    "CR-1..*",
    "É*",
  )
  expect with_21_104("\"{name}\"") fails json.Error { .. }
}

test "a maker's list can't have a family" {
  text = each(complete_list, partial_list)
    .replace(`{"name": "ST-10"`, `{"name": "CR-3*"}, {"name": "ST-10"`)
  expect Book.from_json(text) fails json.Error { .. }
}

test "a family needs a listed model only if the list is complete" {
  expect with_21_104(`"CR-100", "CR-3*"`, complete_list) fails BookError.unlisted_family(
    "21-104",
    "CR-3*",
    _,
  )
  expect with_23_017(`"CR-5*"`, complete_list) fails BookError.lot_without_models("23-017", _)
  expect with_21_104(`"CR-100", "CR-3*"`, partial_list).makers.size == 2
  expect with_23_017(`"CR-5*"`, partial_list).makers.size == 2
}

fn verdict(entered: Book, model: Str) -> Text {
  text = report(entered, model)
  if text.ends_with(check_for_slip) { "OUTSIDE" } else { text.lines()[0]["1: ".size..] }
}

test "a worn model is refused if all of its readings are in families, and held if some are" {
  entered = with_21_104(`"CR-1*", "CR-2*", "CR-300"`)
  for model in ["CR-1?0", "CR-1*", "CR-1*-WH", "CR-[12]*", "CR-[123]00"] {
    expect verdict(entered, model) == "REFUSED"
  }

  for model in ["CR-?00", "CR?100", "CR*", "*100", "*", "CR-[123]00*", "CR-[13]?0"] {
    expect verdict(entered, model) == "HELD"
  }

  expect verdict(entered, each("CR-4*", "CR-[45]??", "?-100", "S*")) == "OUTSIDE"
}

test "families cover a character together, but not a piece that may be missing" {
  entered = with_21_104(List.filled_by(36, at => "\"A{at.to_radix(36, 1)}*\"").join(", "))
  expect verdict(entered, each("A?", "A?1", "A[0-Z]*", "A*1")) == "REFUSED"
  expect verdict(entered, each("A*", "A?*")) == "HELD"
}

test "a family doesn't match an unlisted model by a number that's listed" {
  entered = with_21_104(`"ST-1*"`, partial_list)
  expect report(entered, "ST-[12]0")
    == "1: HELD\n  Model: one that isn't listed\n{made}{check_for_slip}"
  expect verdict(entered, each("ST-[12][01]", "ST-[12]0*", "ST-[12]?0")) == "HELD"
}

test "a volunteer isn't sent to a part of the model that no family depends on" {
  entered = with_21_104(`"A1*", "B2*"`)
  for (model, column) in [("[AB][12]*", 4), ("?1*", 0), ("A?-*", 1), ("A*9?", 1)] {
    expect report(entered, model).ends_with("{model}\n{" ".repeat(44 + column)}^\n")
  }
}

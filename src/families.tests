// Whole reports on items under notices that name families of models.
import json
import ./book { Book, BookError }
import ./helpers { Entry, caret_lines, edited, example_json, json_with_lists, slip_line }

const no_list = example_json.utf8_lossy()
const complete_list = json_with_lists()
const partial_list = json_with_lists(complete: [])

fn with_21_104(models: Str, text: Str = no_list) -> Book {
  Book.from_json(edited(text, `["CR-100", "CR-110"]`, "[{models}]"))
}

fn with_23_017(models: Str, text: Str) -> Book {
  Book.from_json(edited(text, `["CR-110"]`, "[{models}]"))
}

const made = "  Made: 2021-03-08 to 2021-03-14\n"
const accepted = "a: ACCEPTED\n{made}"

// A model that's outside the lot is still questioned, since the usual serial is inside it.
const held_for_slip = "a: HELD\n{made}{slip_line("21-104")}"

fn refused(matches: Str, model_line: Str = "") -> Text {
  "a: REFUSED\n{model_line}{made}  Recalled by Nidovia notice 21-104: the slats can come loose\n"
    + "    Matches model {matches}, serial 004612\n    Kit K-12 would resolve it\n"
}

test "a family has every number that begins with it" {
  entered = with_21_104(`"CR-1*"`)
  for model in ["CR-100-WH", "cr1", "CR-1000"] {
    expect Entry { model }.printed(entered) == refused("CR-1*")
  }

  for model in ["CR-200", "XCR-100", "CR"] {
    expect Entry { model }.printed(entered) == held_for_slip
  }
}

test "a lot's other limits apply to a family" {
  entered = with_21_104(`"CR-1*"`)
  expect Entry { model: "CR-100-WH", serial: "005000" }.printed(entered) == accepted
  expect Entry { model: "CR-100-WH", kits: ["K-12"] }.printed(entered)
    == "{accepted}  Kit K-12 resolves Nidovia notice 21-104\n"
  expect Entry { model: "CR-100-WH", serial: "4612" }.printed(entered)
    == "a: HELD\n{made}  Next: check the serial number, "
      + "which isn't in the form of 004500 to 004999 in Nidovia notice 21-104\n"

  later = Entry { model: "CR-110", date_code: "2220", kits: ["K-12"] }.printed(entered)
  expect later.starts_with("a: REFUSED\n") and later.contains("  Recalled by Nidovia notice 23-017")
}

test "a lot may mix families and single models" {
  entered = with_21_104(`"CR-200", "CR-100-*", "CR-100"`)
  expect Entry { model: "CR-1000" }.printed(entered) == refused("CR-100-*")
  expect Entry {}.printed(entered) == refused("CR-100-* or CR-100")
  expect Entry { model: "CR-200" }.printed(entered) == refused("CR-200")
  expect Entry { model: each("CR-200-WH", "CR-110") }.printed(entered) == held_for_slip
}

test "case, dashes, dots and outer spaces don't count in a family" {
  name = each("cr100*", "CR-100-*", "C.R.100.*", " CR-100* ")
  expect Entry { model: "CR-100-WH" }.printed(with_21_104("\"{name}\"")) == refused(name)
}

test "a family has listed and unlisted models" {
  complete = with_21_104(`"CR-1*"`, complete_list)
  expect Entry {}.printed(complete) == refused("CR-1*", "  Model: CR-100\n")
  expect Entry { model: "CR-100-WH" }.printed(complete) == refused("CR-1*")
  expect Entry { model: "CR-100-WH" }.printed(with_21_104(`"CR-1*"`, partial_list))
    == refused("CR-1*", "  Model: one that isn't listed\n")
}

test "a family may have listed models that can't be in its lot" {
  entered = with_23_017(`"CR-*"`, complete_list)
  later = Entry { model: "CR-200", serial: "005000", date_code: "2220" }.printed(entered)
  expect later.starts_with("a: REFUSED\n")
  expect later.contains("    Matches model CR-*, made 2022-05-16 to 2022-05-22\n")
  expect Entry { serial: "005000" }.printed(entered) == "a: ACCEPTED\n  Model: CR-100\n{made}"
  expect with_23_017(`"CR-5*", "CR-110"`, complete_list).makers.size == 2
}

test "a listed period may rule out just the recalled ones of an item's days" {
  entered = with_23_017(`"CR-*"`, complete_list)
  expect Entry { serial: "005000", date_code: "2[12]20" }.printed(entered)
    == "a: ACCEPTED\n  Model: CR-100\n  Made: 2021-05-17 to 2021-05-23\n"
}

test "a family is a beginning and one star" {
  name = each(
    "*",
    "*100",
    "CR*0",
    "CR-1**",
    "CR-?*",
    "CR-[12]*",
    "CR 1*",
    "CR/1*",
    "CR-1 *",
    "CR-1/*",
    "CR-1*-",
    "CR-1* *",
    "-*",
    " * ",
    "CR--*",
    "CR-1..*",
    "É*",
  )
  expect with_21_104("\"{name}\"") fails json.Error { .. }
}

test "a maker's list can't have a family" {
  text = edited(
    each(complete_list, partial_list),
    `{"name": "ST-10"`,
    `{"name": "CR-3*"}, {"name": "ST-10"`,
  )
  expect Book.from_json(text) fails json.Error { .. }
}

test "a family needs a listed model only if the list is complete" {
  expect with_21_104(`"CR-100", "CR-3*"`, complete_list) fails BookError.unlisted_family(
    "21-104",
    "CR-3*",
    _,
  )
  expect with_23_017(`"CR-5*"`, complete_list) fails BookError.lot_without_models("23-017", _)
  expect with_21_104(`"CR-100", "CR-3*"`, partial_list).makers.size == 2
  expect with_23_017(`"CR-5*"`, partial_list).makers.size == 2
}

test "a worn model is refused if all of its readings are in families, and held if some are" {
  entered = with_21_104(`"CR-1*", "CR-2*", "CR-300"`)
  for model in ["CR-1?0", "CR-1*", "CR-1*-WH", "CR-[12]*", "CR-[123]00"] {
    expect Entry { model }.report(entered).verdict is :refused
  }

  for model in ["CR-?00", "CR?100", "CR*", "*100", "*", "CR-[123]00*", "CR-[13]?0"] {
    expect Entry { model }.report(entered).verdict is :held(:worn(_))
  }

  expect Entry { model: each("CR-4*", "CR-[45]??", "?-100", "S*") }.printed(entered)
    == held_for_slip
}

test "families cover a character together, but not a piece that may be missing" {
  entered = with_21_104(List.filled_by(36, at => "\"A{at.to_radix(36, 1)}*\"").join(", "))
  expect Entry { model: each("A?", "A?1", "A[0-Z]*", "A*1") }.report(entered).verdict is :refused
  expect Entry { model: each("A*", "A?*") }.report(entered).verdict is :held(:worn(_))
}

test "a family doesn't match an unlisted model by a number that's listed" {
  entered = with_21_104(`"ST-1*"`, partial_list)
  expect Entry { model: "ST-[12]0" }.printed(entered)
    == "a: HELD\n  Model: one that isn't listed\n{made}{slip_line("21-104")}"
  expect Entry { model: each("ST-[12][01]", "ST-[12]0*", "ST-[12]?0") }.report(entered).verdict
    is :held(:worn(_))
}

test "a volunteer isn't sent to a part of the model that no family depends on" {
  entered = with_21_104(`"A1*", "B2*"`)
  for label in ["[AB]>[12]*", ">?1*", "A>?-*", "A>*9?"] {
    expect Entry { model: label.replace(">", "") }.printed(entered)
      .ends_with(caret_lines("model number", label))
  }
}

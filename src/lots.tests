import json
import ./candidates { any_model }
import ./helpers { code_of, crib, day_of, lot_model_of, period_of }

fn lot_of(text: Str) -> Lot { json.decode_strict<Lot>(text) }

const narrow_lot = """
  \{
    "kind": "crib", "models": ["CR-100", "CR-110", "CR-200"], "made": "2021",
    "serials": [\{"from": "0100", "to": "0199"}, \{"from": "0700", "to": "0749"}]
  }
  """

fn may_be_in_narrow_lot(fields: Str, made: Str = "2021-06-01") -> Bool {
  lot_of(narrow_lot).may_have(crib(fields), any_model, [day_of(made)])
}

test "an item has to meet every condition of a lot" {
  expect may_be_in_narrow_lot(`"model": "CR100", "serial": "0749"`)
  expect not may_be_in_narrow_lot(each(`"model": "CR101"`, `"serial": "0750"`))
  expect not may_be_in_narrow_lot(`"model": "CR100"`, made: "2022-01-01")
  expect not lot_of(`{"kind": "stroller"}`).may_have(crib(""), any_model, [day_of("2021-06-01")])
}

test "a marking that's left out could be anything" { expect may_be_in_narrow_lot("") }

test "an overlap lists what remains possible" {
  days = ["2020-12-31", "2021-01-01", "2021-01-02"].map(text => day_of(text))
  found =
    lot_of(narrow_lot).overlap(crib(`"model": "CR1?0", "serial": "0?6[0-9]"`), any_model, days)
  expect found == Overlap {
    models: [lot_model_of("CR-100"), lot_model_of("CR-110")],
    serials: [Span { lowest: code_of("0160").symbols, highest: code_of("0169").symbols }],
    made: [period_of("2021-01-01 to 2021-01-02")],
  }
}

test "a model is in a lot only on its own days" {
  days = ["2020-12-31", "2021-01-01", "2021-01-02"].map(text => day_of(text))
  models = [("CR-100", "until 2020"), ("CR-110", "from 2021-01-02"), ("CR-300", "2021")].map(
    ((name, made)) => Candidate.listed(ListedModel { name: code_of(name), made: period_of(made) })
  )
  found = lot_of(narrow_lot).overlap(crib(""), models, days)
  expect found.models == [lot_model_of("CR-110")] and found.made == [period_of("2021-01-02")]
  expect lot_of(narrow_lot).may_have(crib(""), models, days)
  expect not lot_of(narrow_lot).may_have(crib(""), models, days[..2])
}

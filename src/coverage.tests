import json
import ./book { ListedModel }
import ./helpers { code_of, crib, day_of, period_of }

fn covers(lots: Str, fields: Str, models: [Candidate] = candidates.any_model) -> Bool {
  days = [day_of("2020-12-31"), day_of("2021-01-01")]
  is_covered(crib(fields), models, days, json.decode_strict<List<Lot>>("[{lots}]"))
}

fn serial_lot(from: Str, to: Str) -> Text {
  `{"serials": [{"from": "` + from + `", "to": "` + to + `"}]}`
}

test "a worn serial is covered if all that it could be is in the range" {
  lot = serial_lot("0100", "0299")
  expect covers(lot, each(`"serial": "01??"`, `"serial": "0[12][0-9]9"`))
  expect not covers(lot, each(`"serial": "0?00"`, `"serial": "02??"`, `"serial": "0150*"`, ""))
}

test "two ranges cover a serial together, unless one serial falls between them" {
  label = `"serial": "01[0-9][0-9]"`
  expect covers("{serial_lot("0100", "0149")}, {serial_lot("0150", "0199")}", label)
  expect not covers("{serial_lot("0100", "0149")}, {serial_lot("0151", "0199")}", label)
}

test "models and dates are covered together too" {
  lots = """
    \{"models": ["A1"]},
    \{"models": ["A2", "A3"], "made": "2020"},
    \{"models": ["A2"], "made": "2021"}
    """
  expect covers(lots, `"model": "A[12]"`)
  expect not covers(lots, `"model": "A[123]"`)
}

test "a lot without conditions covers an item without labels" {
  expect covers("\{}", "") and not covers("", "")
}

test "a listed model has to be covered only on its own days" {
  lots = `{"models": ["A1"], "made": "2020"}, {"models": ["A2"]}`
  early = Candidate.listed(ListedModel { name: code_of("A1"), made: period_of("until 2020") })
  others = Candidate.unlisted([code_of("A1")])
  expect covers(lots, `"model": "A[12]"`, [early, others])
  expect not covers(lots, `"model": "A[123]"`, [early, others])
  expect not covers(lots, `"model": "A[12]"`)
}

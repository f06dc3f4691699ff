// These tests run the real main on a simulated machine.
import server/scenarios { CommandResult, run_command }
import ./helpers {
  Entry, caret_lines, edited, example_json, json_with_lists, nidovia_models, slip_line, today,
}

const items_json: [u8] = embed "../example/items.json"
const expected_report: [u8] = embed "../example/report.txt"

fn with_tool(scene: fn()) { with_book(example_json, scene) }

fn with_book(book: [u8], scene: fn()) {
  scenarios.run(main, autostart: false, files: [("book", book), ("items", items_json)], scene)
}

// Changes the book for the rest of the scene.
fn edit_book(before: Str, after: Str) {
  text = scenarios.read_file("book") else panic("there's no book")
  scenarios.write_file("book", edited(text, before, after))
}

fn run_on_example() -> CommandResult { run_command("book items --today 2027-01-08") }

fn run_on(items: Str) -> CommandResult { run_command("book - --today 2027-01-08", input: items) }

fn run_on_one(entry: Entry) -> CommandResult { run_on("[{entry.json()}]") }

fn next_line(fields: Str) -> Text {
  lines = run_on(`[{"id": "a", "kind": "crib", ` + fields + "}]").stdout.lines()
  lines.first_where(line => line.starts_with("  Next: ")) else panic("it isn't held")
}

fn bad_input(message: Str) -> CommandResult {
  CommandResult { exit_code: 2, stderr: "gear-check: {message}\n" }
}

const lot_of_23_017 = `{"models": ["CR-110"], "made": "2022-03 to 2022-08"}`

const accepted_crib = CommandResult { stdout: "a: ACCEPTED\n  Made: 2021-03-08 to 2021-03-14\n" }

// ---- The command and its exit codes ----

test "the example" with scenarios {
  with_tool(() => {
    expect run_on_example() == CommandResult { exit_code: 1, stdout: expected_report.utf8_lossy() }
  })
}

test "it exits with 0 when everything is accepted" with scenarios {
  with_tool(() => {
    expect run_on(`[{"id": "a", "kind": "carrier", "maker": "Wrenwalk", "serial": "W0421"}]`)
      == CommandResult { stdout: "a: ACCEPTED\n  Made: 2008-01-01 to 2027-01-08\n" }
    expect run_on("[]") == CommandResult {}
  })
}

test "it exits with 1 if any one item is held or refused" with scenarios {
  with_tool(() => {
    fine = `{"id": "a", "kind": "carrier", "maker": "Wrenwalk", "serial": "W0421"}`
    other = fine.replace(`"a"`, `"b"`).replace("W0421", each("W042?", "W0420"))
    expect run_on(each("[{other}, {fine}]", "[{fine}, {other}]")).exit_code == 1
  })
}

test "today has to be a real day" with scenarios {
  with_tool(() => {
    result = run_command("book items --today 2027-02-30")
    expect result.exit_code == 2 and result.stdout == "" and result.stderr.contains("--today")
  })
}

// ---- Mistakes in the items ----

test "bad input is explained, and nothing is screened" with scenarios {
  with_tool(() => {
    expect run_command("x items") == bad_input(`in the book: "x": no such file or folder`)
    expect run_on(`[{"id": "a", "kind": "crib"}, {"id": "b", "kind": "cot"}]`)
      == bad_input("item b: the kind cot isn't in the book")
    expect run_on(`[{"id": "a", "kind": "crib", "serial": "00..12"}]`) == bad_input(
      `in the items: "[0].serial": must be letters and digits, with ?, * or [38] for what can't be read`
    )
  })
}

test "a serial written as a number is refused, since its zeros are gone" with scenarios {
  with_tool(() => {
    result = run_on(`[{"id": "a", "kind": "crib", "serial": 4612}]`)
    expect result.exit_code == 2 and result.stderr.contains("[0].serial")
  })
}

test "an item's field can't be misspelled or given twice" with scenarios {
  with_tool(() => {
    for field in ["serials", "serial"] {
      result = run_on(`[{"id": "a", "kind": "crib", "serial": "004612", "` + field + `": "1"}]`)
      expect result.exit_code == 2 and result.stdout == "" and result.stderr.contains(field)
    }
  })
}

test "damaged input is screened or refused" (is_book: Bool, position: u16, byte: u8) {
  var book_bytes = copy example_json, item_bytes = copy items_json
  edit damaged = if is_book { book_bytes } else { item_bytes }
  damaged[Int(position) % damaged.size] = byte

  entered = Book.from_json(book_bytes) catch _ { return }
  items = json.decode_strict<List<Item>>(item_bytes) catch _ { return }
  for item in items {
    report = screening.screen(entered, item, today) catch _ { continue }

    expect wording.describe(item, report).ends_with("\n")
  }
}

// Screens carriers with these ids. The first is recalled, and the others aren't.
fn run_on_ids(ids: [Str]) -> CommandResult {
  items = List.filled_by(ids.size, at => {
    "\{\"id\": \"{ids[at]}\", \"kind\": \"carrier\", \"maker\": \"Wrenwalk\", \"serial\": \"W042{at}\"}"
  })

  run_on("[{items.join(", ")}]")
}

test "two items can't have the same id" with scenarios {
  with_tool(() => {
    expect run_on_ids(["oak crib", "oak crib"])
      == bad_input("in the items: the id oak crib is listed twice")

    both = run_on_ids(["oak crib", "oak crib 2"]).stdout
    expect both.contains("oak crib: REFUSED\n") and both.contains("oak crib 2: ACCEPTED\n")
  })
}

test "each id gets just one verdict, or else nothing is screened" with scenarios {
  with_tool(() => {
    names = ["a", "A", "a b"]
    ids = [names[each(0..3)], names[each(0..3)], names[each(0..3)]]
    result = run_on_ids(ids)
    if ids[0] != ids[1] and ids[0] != ids[2] and ids[1] != ids[2] {
      expect ids.all(id => result.stdout.lines().count(line => line.starts_with("{id}: ")) == 1)
    } else {
      expect ids.any(id => {
        ids.count(other => other == id) > 1
          and result == bad_input("in the items: the id {id} is listed twice")
      })
    }
  })
}

// ---- Names of makers and kinds ----

// Renames the maker that has the notices, and the one that hasn't.
fn name_makers(first: Str, second: Str) {
  edit_book(`"Nidovia"`, "\"{first}\"")
  edit_book(`"Wrenwalk"`, "\"{second}\"")
}

test "a name that's listed twice in just the same way is given once" with scenarios {
  with_tool(() => {
    name_makers("Nidovia", "Nidovia")
    expect run_on("[]") == bad_input("in the book: the maker Nidovia is listed twice")
  })
}

test "a maker can't be listed again with other spacing" with scenarios {
  with_tool(() => {
    expect run_on(
      `[{"id": "a", "kind": "carrier", "maker": "Wren Walk", "serial": "W0200"}]`
    ).stdout.ends_with("  Next: check the maker's name, or add Wren Walk to the book\n")

    end = "\n  ]\n}"
    name = each("Wren Walk", "wren-walk")
    edit_book(end, ", \{\"name\": \"{name}\", \"since\": 2008}{end}")
    expect run_on_example()
      == bad_input("in the book: the maker Wrenwalk is listed again as {name}")
  })
}

test "a maker can't be listed again with other case, accents or marks" with scenarios {
  with_tool(() => {
    (first, second) = each(
      ("Baby's Dream", "Baby’s Dream"),
      ("Baby's Dream", "Babys Dream"),
      ("Nidovia", "NIDOVIA"),
      ("Nidovia", "Nidovia®"),
      ("Nidovia", "Nido\u{200B}via"),
      ("Nidovia", "Nido\u{AD}via"),
      ("Bébé", "Bebe"),
      ("Be\u{301}be\u{301}", "Bebe"),
      ("Bébé", "Be\u{301}be\u{301}"),
    )
    name_makers(first, second)
    expect run_on("[]") == bad_input("in the book: the maker {first} is listed again as {second}")
  })
}

test "a kind can't be listed again with another spelling" with scenarios {
  with_tool(() => {
    second = each("car-seat", "Car Seat")
    edit_book(`"kinds": [`, "\"kinds\": [\{\"name\": \"car seat\"}, \{\"name\": \"{second}\"}, ")
    expect run_on("[]") == bad_input("in the book: the kind car seat is listed again as {second}")
  })
}

test "makers with different letters or digits can both be listed" with scenarios {
  with_tool(() => {
    (first, second) = each(("Nidovia", "Nidovia 2"), ("好孩子", "小龙哈彼"))
    name_makers(first, second)
    expect run_on("[]") == CommandResult {}
  })
}

test "an item's maker and kind still have to be spelled as in the book" with scenarios {
  with_tool(() => {
    name_makers("Baby's Dream", "Wrenwalk")
    expect next_line(`"maker": "Baby’s Dream"`)
      == "  Next: check the maker's name, or add Baby’s Dream to the book"
    expect run_on(`[{"id": "a", "kind": "cr-ib"}]`)
      == bad_input("item a: the kind cr-ib isn't in the book")
  })
}

// ---- Mistakes in the book's models and lots ----

test "two models can't share an entry, though a label may have a slash or a space" with scenarios {
  with_tool(() => {
    for model in ["CR 100", "cr/100"] {
      expect run_on_one(Entry { model }).stdout.starts_with("a: REFUSED\n")
    }

    edit_book(`"CR-100"`, each(`"CR-100/CR-110"`, `"CR-100 or CR-110"`, `"CR 100"`))
    expect run_on_example() == bad_input(
      `in the book: "makers[0].notices[0].lots[0].models[0]": can't have a slash or a space: `
        + "list each model by itself, and write a dash for a real slash or space"
    )
  })
}

test "a misplaced star is explained, and nothing is screened" with scenarios {
  with_tool(() => {
    edit_book(`"CR-100"`, `"CR*0"`)
    expect run_on_example() == bad_input(
      `in the book: "makers[0].notices[0].lots[0].models[0]": must be written in full, in the `
        + "letters A to Z and digits, with no stray punctuation, or end in one * for a family"
    )
  })
}

test "a mistake in a list of models is named, and nothing is screened" with scenarios {
  with_book(json_with_lists(), () => {
    (before, after, message) = each(
      (
        `"from 2020"}` + "\n]",
        `"from 2020"}, {"name": "cr100"}]`,
        "Nidovia's model cr100 is listed twice",
      ),
      (
        `"ST-10", "kind": "stroller"`,
        `"ST-10", "kind": "swing"`,
        "model ST-10 is of the kind swing, which isn't listed",
      ),
      ("2005 to 2014", "2001 to 2014", "model CR-50 has a date before Nidovia's first year"),
    )
    edit_book(before, after)
    expect run_on_example() == bad_input("in the book: {message}")
  })
}

test "a list can't be empty, or complete but missing" with scenarios {
  with_book(json_with_lists(), () => {
    (before, after) = each(
      ("{nidovia_models}", `"models": []`),
      (`"models_complete": true, ` + nidovia_models, `"models": []`),
      ("{nidovia_models},", ""),
    )
    edit_book(before, after)
    expect run_on_example() == bad_input(
      "in the book: Nidovia lists no models: list some, or leave out models and models_complete"
    )
  })
}

test "a lot can't name a model that could never be in it" with scenarios {
  with_book(json_with_lists(complete: if each(true, false) { ["Nidovia"] } else { [] }), () => {
    if each(true, false) {
      edit_book("from 2021", "from 2023")
    } else {
      edit_book(`"CR-110", "kind": "crib"`, `"CR-110", "kind": "stroller"`)
      edit_book(lot_of_23_017, `{"kind": "crib", ` + lot_of_23_017[1..])
    }

    expect run_on_example() == bad_input(
      "in the book: notice 23-017 names the model CR-110, "
        + "whose kind or period keeps it out of that lot"
    )
  })
}

test "a lot has to fit a listed model only if the list is complete" with scenarios {
  with_book(json_with_lists(), () => {
    (before, after, message) = each(
      (
        `["CR-100", "CR-110"]`,
        `["CR-1XX"]`,
        "notice 21-104 names the model CR-1XX, which isn't in Nidovia's complete list",
      ),
      (
        lot_of_23_017,
        `{"kind": "carrier"}`,
        "notice 23-017 has a lot that no model in Nidovia's complete list could be in",
      ),
    )
    edit_book(before, after)
    expect run_on_example() == bad_input("in the book: {message}")

    edit_book(`"models_complete": true, `, "")
    expect run_on_example().exit_code == 1
  })
}

test "a family with no model in a complete list is named, and nothing is screened" with scenarios {
  with_book(json_with_lists(), () => {
    edit_book(`["CR-100", "CR-110"]`, `["CR-100", "CR-3*"]`)
    expect run_on_example() == bad_input(
      "in the book: notice 21-104 names the family CR-3*, "
        + "which has no model in Nidovia's complete list"
    )
  })
}

// ---- Dates ----

test "a lot can't begin after today" with scenarios {
  with_tool(() => {
    edit_book("2022-03 to 2022-08", each("2209 to 2235", "2032-03 to 2032-08", "from 2027-01-09"))
    error = bad_input("in the book: notice 23-017 has a lot whose period begins after today")
    expect run_on_one(Entry { model: "CR-110", serial: "005000", date_code: "2220" }) == error
    expect run_on("[]") == error
  })
}

test "a lot may end after today" with scenarios {
  with_tool(() => {
    (made, verdict) = each(
      ("from 2027-01-08", "ACCEPTED"),
      ("2027", "ACCEPTED"),
      ("until 2235", "REFUSED"),
      ("2022-03 to 2032-08", "REFUSED"),
    )
    edit_book("2022-03 to 2022-08", made)
    expect run_on_one(Entry { model: "CR-110", serial: "005000", date_code: "2220" }).stdout
      .starts_with("a: {verdict}\n")
  })
}

test "a pattern or a listed model may begin after today" with scenarios {
  with_tool(() => {
    edit_book(
      `{"pattern": "<YY><WW>"}]`,
      `{"pattern": "<YY><WW>"}, {"pattern": "<YYYY><WW>", "used": "from 2028"}], `
        + `"models": [{"name": "CR-300", "made": "from 2028"}]`,
    )
    expect run_on_one(Entry { serial: "005000" }).stdout
      == "a: ACCEPTED\n  Model: one that isn't listed\n  Made: 2021-03-08 to 2021-03-14\n"
    expect run_on_one(Entry { model: "CR-300", serial: "005000" }).stdout
      == "a: HELD\n  Made: 2021-03-08 to 2021-03-14\n"
        + "  Next: check the model number, kind and dates, which fit none of Nidovia's models\n"
  })
}

test "the year beside a month and a week is the calendar year" with scenarios {
  with_tool(() => {
    edit_book("2022-03 to 2022-08", "2025-12")
    expect run_on_one(Entry { model: "CR-110", serial: "005000", date_code: "2501" }).stdout
      == "a: ACCEPTED\n  Made: 2024-12-30 to 2025-01-05\n"

    edit_book("<YY><WW>", "<YY><MM><WW>")
    expect run_on_one(Entry { model: "CR-110", serial: "005000", date_code: "251201" }).stdout
      .starts_with("a: REFUSED\n  Made: 2025-12-29 to 2025-12-31\n")
    expect run_on_one(Entry { model: "CR-110", serial: "005000", date_code: "241201" }).stdout
      == "a: ACCEPTED\n  Made: 2024-12-30 to 2024-12-31\n"
    expect run_on_one(Entry { model: "CR-110", serial: "005000", date_code: "210153" }).stdout
      == "a: ACCEPTED\n  Made: 2021-01-01 to 2021-01-03\n"
  })
}

// ---- Repair kits ----

test "any one of a notice's kits resolves it" with scenarios {
  with_tool(() => {
    edit_book(`["K-12"]`, `["K-12", "K-13"]`)
    without_kit = run_on_one(Entry {}).stdout
    expect without_kit.starts_with("a: REFUSED\n")
    expect without_kit.ends_with("\n    Kit K-12 or K-13 would resolve it\n")
    expect run_on_one(Entry { kits: ["K-13"] }).stdout
      == "{accepted_crib.stdout}  Kit K-13 resolves Nidovia notice 21-104\n"
  })
}

test "a notice that needs two kits is entered once for each" with scenarios {
  with_tool(() => {
    notice = `"id": "21-104", "hazard": "the slats can come loose", "lots": [`
      + `{"models": ["CR-100", "CR-110"], "serials": [{"from": "004500", "to": "004999"}]}]`
    edit_book(`"kits": ["K-12"]`, `"kits": ["K-12"]}, {` + notice + `, "kits": ["K-13"]`)
    expect run_on_one(Entry { kits: ["K-12", "K-13"] }).exit_code == 0
    expect run_on_one(Entry { kits: ["K-12"] }).stdout == """
      a: REFUSED
        Made: 2021-03-08 to 2021-03-14
        Kit K-12 resolves Nidovia notice 21-104
        Recalled by Nidovia notice 21-104: the slats can come loose
          Matches model CR-100, serial 004612
          Kit K-13 would resolve it

      """
  })
}

// ---- Mistyped serials ----

const questioned_crib = CommandResult {
  exit_code: 1,
  stdout: "a: HELD\n  Made: 2021-03-08 to 2021-03-14\n  Next: check the serial number, "
    + "which isn't in the form of 004500 to 004999 in Nidovia notice 21-104\n",
}

test "a mistyped serial is questioned as a whole" with scenarios {
  with_tool(() => {
    for serial in ["4612", "461?", "OO4612", "S/N 004612", "N/A", "unknown", "0050A2"] {
      expect run_on_one(Entry { serial }) == questioned_crib
    }

    for serial in ["005000", "005?00"] { expect run_on_one(Entry { serial }) == accepted_crib }
    for serial in ["004612", "0046A2"] {
      expect run_on_one(Entry { serial }).stdout.starts_with("a: REFUSED\n")
    }
  })
}

test "a mistyped serial matters only if nothing else settles the item" with scenarios {
  with_tool(() => {
    expect run_on_one(Entry { serial: "4612", kits: ["K-12"] }) == accepted_crib
    expect run_on_one(Entry { model: "CR-200", serial: "4612" }) == accepted_crib
    expect run_on_one(Entry { serial: "4612", kits: ["K-1?"] }) == questioned_crib
    expect run_on_one(Entry { model: "CR-?00", serial: "4612" }) == questioned_crib
    expect run_on_one(Entry { serial: "4612", date_code: "1210" }).stdout
      == "a: REFUSED\n  Made: 2012-03-05 to 2012-03-11\n  Over the 10-year limit\n"
  })
}

test "a mistyped serial matters only for the kind that's recalled" with scenarios {
  with_tool(() => {
    carrier = `[{"id": "a", "kind": "carrier", "maker": "Wrenwalk", "serial": "X0200"}]`
    expect run_on(carrier).exit_code == 0
    for serial in ["00200", "W200"] {
      expect run_on(carrier.replace("X0200", serial)).stdout
        == "a: HELD\n  Made: 2008-01-01 to 2027-01-08\n  Next: check the serial number, "
          + "which isn't in the form of W0150 to W0420 in Wrenwalk notice 24-230\n"
    }

    expect run_on(
      `[{"id": "a", "kind": "stroller", "maker": "Wrenwalk", "serial": "W200", "made": "2024"}]`
    ) == CommandResult { stdout: "a: ACCEPTED\n  Made: 2024\n" }
  })
}

// ---- Mistyped models ----

const slipped_crib = CommandResult {
  exit_code: 1,
  stdout: "a: HELD\n  Made: 2021-03-08 to 2021-03-14\n{slip_line("21-104")}",
}

test "a model that's all that rules out a recalled serial is questioned" with scenarios {
  with_tool(() => {
    for model in ["CR-1OO", "unknown", "?", "CR-100?", "CR-100/CR-110", "CR-100-WH", "CR-200"] {
      expect run_on_one(Entry { model }) == slipped_crib
    }

    expect run_on_one(Entry { model: "CR-1OO", serial: "00461?" }) == slipped_crib
    expect run_on_one(Entry { model: "CR-1OO", kits: ["K-1?"] }) == slipped_crib
  })
}

test "a mistyped model matters only if the serial is surely recalled" with scenarios {
  with_tool(() => {
    for serial in ["005000", "004?12", "004?612", "*"] {
      expect run_on_one(Entry { model: "CR-1OO", serial }) == accepted_crib
    }

    expect run_on_one(Entry { model: "CR-1OO", kits: ["K-12"] }) == accepted_crib
    expect run_on_one(Entry { model: "CR-1OO", date_code: "1510" }).stdout
      == "a: REFUSED\n  Made: 2015-03-02 to 2015-03-08\n  Over the 10-year limit\n"
    expect run_on_one(Entry { model: "CR-11O", serial: "005000", date_code: "2220" }).exit_code == 0
  })
}

test "a model of nothing but ?s is questioned for the first lot that it rules out" with scenarios {
  with_tool(() => {
    model = each("???", "?-? ?")
    late = "a: HELD\n  Made: 2022-05-16 to 2022-05-22\n"
    expect run_on_one(Entry { model, serial: "005000", date_code: "2220" }).stdout
      == late + slip_line("23-017")
    expect run_on_one(Entry { model, serial: "*", date_code: "2220" }).stdout
      == late + slip_line("21-104")
    expect run_on_one(Entry { model, serial: "*", date_code: "2220", kits: ["K-12"] }).stdout
      == late + slip_line("23-017")
    expect run_on_one(Entry { model, serial: "*" }) == slipped_crib
    expect run_on_one(Entry { model, serial: "005000" }) == accepted_crib
    expect run_on_one(Entry { model: each("[0-Z]??", "??0"), serial: "*" }) == accepted_crib
  })
}

test "a serial's form is questioned before the model" with scenarios {
  with_tool(() => {
    edit_book(lot_of_23_017, `{"serials": [{"from": "A1", "to": "A9"}]}`)
    expect run_on_one(Entry { model: "CR-1OO" }).stdout
      .ends_with("form of A1 to A9 in Nidovia notice 23-017\n")
  })
}

// ---- The report's words ----

test "an id can't forge a verdict on a line of its own" with scenarios {
  with_tool(() => {
    printed = run_on(`[{"id": "a: ACCEPTED\nb", "kind": "crib"}]`).stdout
    expect printed.starts_with("a: ACCEPTED\u{FFFD}b: HELD\n")
  })
}

test "four possible periods are listed, and five are summed up" with scenarios {
  with_tool(() => {
    expect run_on_one(Entry { serial: "005000", date_code: "2[1-4]10" }).stdout
      == "a: ACCEPTED\n  Made: 2021-03-08 to 2021-03-14 or 2022-03-07 to 2022-03-13 "
        + "or 2023-03-06 to 2023-03-12 or 2024-03-04 to 2024-03-10\n"
    expect run_on_one(Entry { serial: "005000", date_code: "2[1-5]10" }).stdout
      == "a: ACCEPTED\n  Made: one of 5 periods from 2021-03-08 to 2025-03-09\n"
  })
}

test "many possible dates are summed up" with scenarios {
  with_tool(() => {
    expect run_on(`[{"id": "a", "kind": "crib", "maker": "Wrenwalk", "date_code": "?C?"}]`).stdout
      .contains("  Made: one of 19 periods from 2008-03-01 to 2026-03-31\n")
  })
}

test "a lot with no conditions matches anything" with scenarios {
  with_tool(() => {
    edit_book(lot_of_23_017, "\{}")
    expect run_on_one(Entry { model: "", serial: "005000" }).stdout == """
      a: REFUSED
        Made: 2021-03-08 to 2021-03-14
        Recalled by Nidovia notice 23-017: the mattress support can drop
          Matches any model, serial and date
          Kit K-31 would resolve it

      """
  })
}

test "a worn serial is shown in each range that it could be in" with scenarios {
  with_tool(() => {
    edit_book(`"004999"}`, `"004999"}, {"from": "007000", "to": "007099"}`)
    expect run_on_one(Entry { serial: "00[47][05]12" }).stdout == """
      a: HELD
        Made: 2021-03-08 to 2021-03-14
        May be recalled by Nidovia notice 21-104: the slats can come loose
          Matches model CR-100, serial 004512 or 007012
          Kit K-12 would resolve it
        Next: read this part of the serial number: 00[47][05]12
                                                         ^

      """
  })
}

// ---- What to look for next ----

test "each thing to look for has its words" with scenarios {
  with_tool(() => {
    expect next_line(`"maker": "Nidova"`)
      == "  Next: check the maker's name, or add Nidova to the book"
    expect next_line(`"maker": "Nidovia"`) == "  Next: find the model number"
    expect next_line(`"maker": "Nidovia", "model": "CR-200"`) == "  Next: find the date code"
    expect next_line(`"maker": "Nidovia", "date_code": "2199"`)
      == "  Next: check the date code and any other date, which fit no day of this maker's"
  })
}

test "a kit's number or a serial that's gone has to be found" with scenarios {
  with_tool(() => {
    worn_kit = run_on_one(Entry { kits: ["*"] }).stdout
    expect worn_kit.starts_with("a: HELD\n")
    expect worn_kit.ends_with("\n  Next: find the repair kit's number\n")

    no_serial = run_on_one(Entry { serial: "" }).stdout
    expect no_serial.starts_with("a: HELD\n")
    expect no_serial.contains("\n    Matches model CR-100, serial 004500 to 004999\n")
    expect no_serial.ends_with("\n  Next: find the serial number\n")
  })
}

test "a receipt isn't offered as the day when an item was made" with scenarios {
  with_tool(() => {
    crib = `"maker": "Nidovia", "model": "CR-110", "serial": "000001"`
    expect next_line(crib + `, "date_code": "2209"`)
      == "  Next: find the full date when it was made, as on a molded date wheel"

    // It was sold after the recalled months, but may have been made in them.
    expect next_line(crib + `, "made": "until 2022-10-02"`) == "  Next: find the date code"
  })
}

test "the caret is under the first character that could get an item refused" with scenarios {
  with_tool(() => {
    expect run_on_one(Entry { serial: "004[69]??" }).stdout
      .ends_with(caret_lines("serial number", "004>[69]??"))
    expect run_on_one(Entry { kits: ["K-?2*"] }).stdout
      .ends_with(caret_lines("repair kit's number", "K->?2*"))
  })
}

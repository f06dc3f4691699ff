import ./helpers { Entry, code_of, crib, day_of, example_book, name_of, period_of, today }

fn report_on(fields: Str) -> Report { screen(example_book(), crib(fields), today) }

fn standings(report: Report) -> List<Standing> { report.findings.map(finding => finding.standing) }

test "both ends of a recalled range are refused, and their neighbors are accepted" {
  expect Entry { serial: each("004500", "004999") }.report().verdict is :refused
  expect Entry { serial: each("004499", "005000") }.report().verdict is :accepted
}

test "a serial without its zeros is outside the range, but isn't accepted" {
  report = Entry { serial: "4500" }.report()
  expect report.verdict is :held(:serial_form(_)) and report.findings.is_empty()
}

test "a serial is questioned for the first lot that has no range of its form, by its first range" {
  several = Book.from_json(
    `{"kinds": [{"name": "crib"}], "makers": [{"name": "M", "since": 2015, "notices": [`
      + `{"id": "N1", "hazard": "", "lots": [`
      + `{"serials": [{"from": "A-10", "to": "A-19"}, {"from": "100", "to": "199"}]}, `
      + `{"serials": [{"from": "B10", "to": "B19"}]}]}, `
      + `{"id": "N2", "hazard": "", "lots": [{"serials": [{"from": "C10", "to": "C19"}]}]}]}]}`
  )
  for (serial, named) in [("50", "N1 A-10"), ("500", "N1 B10")] {
    report = screen(several, crib("\"maker\": \"M\", \"serial\": \"{serial}\""), today)
    expect report.verdict is :held(:serial_form(form))
      and "{form.notice} {form.range.from}" == named
  }

  expect screen(several, crib(`"maker": "M", "serial": "D50"`), today).verdict is :accepted
}

test "an item is held while its worn characters could put it in a recall" {
  report =
    Entry { model: each("CR-100", "CR?100", "*0"), serial: each("004?00", "*500", "*") }.report()
  expect report.verdict is :held(_) and standings(report) == [:may_apply]
}

test "wear that can't matter settles nothing either way" {
  expect Entry { model: "CR-1?0", serial: "007???", date_code: "21??" }.report().verdict
    is :accepted
  expect Entry { model: "*", serial: "007*", date_code: "21*" }.report().verdict is :accepted
  expect Entry { model: "CR-1[01]0", serial: "0046??", date_code: "*" }.report().verdict is :refused
}

test "a kit clears only the notice that names it" {
  one_kit = Entry { model: "CR-110", serial: "004600", date_code: "2220", kits: ["K-12"] }.report()
  expect one_kit.verdict is :refused
  expect standings(one_kit) == [:resolved(code_of("K-12")), :applies]
  expect Entry {
    model: "CR-110",
    serial: "004600",
    date_code: "2220",
    kits: ["K-31", "k12"],
  }.report().verdict is :accepted

  expect Entry { serial: "004600", date_code: "2220", kits: ["K-31"] }.report().verdict is :refused
}

test "a worn kit label holds an item only if it could be the right kit" {
  expect Entry { serial: "004600", kits: [each("K-1?", "*")] }.report().verdict is :held(_)
  expect Entry { serial: "004600", kits: ["K-3?"] }.report().verdict is :refused
}

test "an item is refused if it's too old, and held if it may be" {
  old_one = Entry { model: "CR-200", serial: "*", date_code: "1[0-5]??" }.report()
  expect old_one.verdict is :refused and old_one.age == :over(10)
  unsure = Entry { model: "CR-200", serial: "*", date_code: each("1?10", "1701", "*") }.report()
  expect unsure.verdict is :held(_) and unsure.age == :may_be_over(10)
  expect Entry { model: "CR-200", serial: "*", date_code: "1702" }.report().verdict is :accepted
}

test "an item is refused if it's either too old or recalled" {
  report = Entry { model: "CR-110", serial: "000001", date_code: "[12]220" }.report()
  expect report.verdict is :refused and standings(report) == [:may_apply]
  expect report.made
    == [period_of("2012-05-14 to 2012-05-20"), period_of("2022-05-16 to 2022-05-22")]
}

test "a date from elsewhere tells two decades apart" {
  fields = `"maker": "Wrenwalk", "date_code": "XC1"`
  expect report_on(fields).verdict is :held(_)
  expect report_on(fields + `, "made": "from 2020"`).verdict is :accepted
  expect report_on(fields + `, "made": "until 2019"`).verdict is :refused
}

test "dates that fit no day hold an item, unless it's recalled on every day" {
  report = Entry { model: "CR-200", serial: "*", date_code: each("2160", "2710", "211") }.report()
  expect report.verdict == :held(:conflicting_dates) and report.made.is_empty()
  expect report_on(`"maker": "Nidovia", "model": "X", "made": "2030"`).verdict is :held(_)
  expect Entry { serial: "004600", date_code: "2160" }.report().verdict is :refused
}

test "a very long label is screened in good time" {
  expect Entry {
    model: "Z?".repeat(5000),
    serial: "9*".repeat(5000),
    date_code: "1210",
  }.report().verdict is :refused
}

test "an item from before its maker began is held" {
  expect screen(example_book(), crib(`"maker": "Nidovia"`), day_of("2004-01-01")).verdict
    is :held(_)
}

test "an item is held until its maker is known, and shows the recalls that it could be under" {
  maker = each("", `"maker": "Nidova", `)
  report = report_on(maker + `"model": "CR100", "serial": "004600", "made": "2021"`)
  expect report.verdict is :held(_) and standings(report) == [:may_apply]
  expect report_on(maker + `"model": "X", "made": "2021"`).verdict == :held(:maker_name)
  expect report_on(maker + `"made": "2015"`).verdict is :refused
}

test "a kind that the group hasn't listed can't be screened" {
  item = Item { id: "1", kind: name_of("cot") }
  expect screen(example_book(), item, today) fails UnlistedKind { .. }
}

// Shows the marking that's asked for, with a > before the character to look at.
fn next_of(report: Report) -> Text {
  :held(look) = report.verdict else panic("it isn't held")
  :worn(spot) = look else return "{look}"
  label = "{spot.label}"
  "{spot.marking.name} {label[..spot.column]}>{label[spot.column..]}"
}

test "the next look is at a marking that matters" {
  expect next_of(Entry { model: "CR-?00", serial: "004600", date_code: "21??" }.report())
    == "model CR->?00"
  expect next_of(Entry { serial: "*", date_code: "21??" }.report()) == "serial >*"
  expect next_of(Entry { model: "CR-1[01]0", serial: "004?00", date_code: "21??" }.report())
    == "serial 004>?00"
  expect next_of(Entry { model: "CR-200", serial: "00????", date_code: "?110" }.report())
    == "date_code >?110"
  expect next_of(Entry { serial: "0046??", kits: ["X?", "K-?2"] }.report()) == "kit K->?2"
}

test "the next look is at a character that matters" {
  expect next_of(Entry { serial: "004[67][0-9]0*" }.report()) == "serial 004[67][0-9]0>*"
  expect next_of(report_on(`"maker": "Wrenwalk", "date_code": "???", "made": "from 2010"`))
    == "date_code ??>?"
}

test "the next look isn't at a plant's letter, even if no one character would settle anything" {
  expect next_of(report_on(`"maker": "Wrenwalk", "date_code": "???"`)) == "date_code ??>?"
  expect next_of(report_on(`"maker": "Wrenwalk", "date_code": "*?7"`)) == "date_code *>?7"
  expect next_of(report_on(`"maker": "Wrenwalk", "date_code": "*A*"`)) == "date_code *A>*"

  two_plants = Book.from_json(
    `{"kinds": [{"name": "crib"}], "makers": [{"name": "M", "since": 2015, "notices": [{"id": "N", `
      + `"hazard": "", "lots": [{"serials": [{"from": "A05", "to": "A15"}, `
      + `{"from": "B05", "to": "B15"}]}]}]}]}`
  )
  expect next_of(screen(two_plants, crib(`"maker": "M", "serial": "[AB][01][0-9]"`), today))
    == "serial [AB][01]>[0-9]"
}

test "the marking that could rule out the most comes first" {
  expect next_of(Entry { model: "CR-1?0", serial: "004?00", date_code: "22??" }.report())
    == "model CR-1>?0"
  expect next_of(Entry { model: "CR-110", serial: "004?00", date_code: "*" }.report())
    == "date_code >*"
}

test "a date code isn't asked for when it has no more to tell" {
  expect next_of(Entry { model: "CR-200", serial: "*", date_code: "1701" }.report()) == "full_date"
  expect next_of(report_on(`"maker": "Wrenwalk", "date_code": "??1"`)) == "full_date"

  bare = Book.from_json(
    `{"kinds": [{"name": "crib", "max_age_years": 5}], "makers": [{"name": "M", "since": 2000}]}`
  )
  expect screen(bare, crib(`"maker": "M"`), today).verdict == :held(:full_date)
}

test "a date code isn't asked for because of a pattern that was no longer used" {
  changed = Book.from_json(
    `{"kinds": [{"name": "crib"}], "makers": [{"name": "M", "since": 2015, "date_codes": [`
      + `{"pattern": "<YY><MM>", "used": "until 2019"}, {"pattern": "<YY>", "used": "from 2020"}], `
      + `"notices": [{"id": "N", "hazard": "", "lots": [{"made": "2018-03 to 2021-03"}]}]}]}`
  )
  expect next_of(screen(changed, crib(`"maker": "M", "date_code": "18*"`), today))
    == "date_code 18>*"
  expect next_of(screen(changed, crib(`"maker": "M", "date_code": "21*"`), today)) == "full_date"
}

test "a date code isn't asked for if every reading of it leaves the years that have no pattern" {
  partly_known = Book.from_json(
    `{"kinds": [{"name": "crib"}], "makers": [{"name": "M", "since": 2015, "date_codes": [`
      + `{"pattern": "<YY><MM>", "used": "from 2020"}], `
      + `"notices": [{"id": "N", "hazard": "", "lots": [{"made": "2021"}]}]}]}`
  )
  expect next_of(screen(partly_known, crib(`"maker": "M", "date_code": "210[38]"`), today))
    == "full_date"

  // Anything in the missing piece would make the code fit no pattern, and so rule out nothing.
  expect next_of(screen(partly_known, crib(`"maker": "M", "date_code": "2103*"`), today))
    == "full_date"

  // 2203 would fit the pattern, and leave just the years that have none.
  sold_in_2021 = crib(`"maker": "M", "date_code": "*03", "made": "2019 to 2021"`)
  expect next_of(screen(partly_known, sold_in_2021, today)) == "date_code >*03"
}

test "a date code is asked for if only some codes could be from either of two patterns" {
  overlapping = Book.from_json(
    `{"kinds": [{"name": "crib"}], "makers": [{"name": "M", "since": 2012, "date_codes": [`
      + `{"pattern": "<MM><YY>", "used": "until 2012-06"}, `
      + `{"pattern": "??<YY>", "used": "from 2012-07"}], `
      + `"notices": [{"id": "N", "hazard": "", "lots": [{"made": "from 2012-07"}]}]}]}`
  )
  expect next_of(screen(overlapping, crib(`"maker": "M"`), today)) == "date_code >*"
  expect next_of(screen(overlapping, crib(`"maker": "M", "date_code": "0[1-6]12"`), today))
    == "full_date"
}

// The book doesn't say what Nidovia has printed since 2019.
fn report_with_old_pattern(fields: Str) -> Report {
  until_2019 = Book.from_json(
    `{"kinds": [{"name": "crib", "max_age_years": 10}], "makers": [{"name": "Nidovia", `
      + `"since": 2005, "date_codes": [{"pattern": "<YY><WW>", "used": "until 2019"}], `
      + `"notices": [{"id": "18-001", "hazard": "", "lots": [{"made": "2018"}]}]}]}`
  )
  labels = `"maker": "Nidovia", "model": "CR-100", "serial": "004612", `
  screen(until_2019, crib(labels + fields), today)
}

test "a date code that fits no pattern rules out no day, and has no more to tell" {
  // The pattern would give 2510 only in 1925 or 2025, when this maker wasn't using it.
  misread = each("1860", "186?", "186*", "2510", "unknown")
  report = report_with_old_pattern("\"date_code\": \"{misread}\"")
  expect report.verdict == :held(:full_date) and report.made == [period_of("2005 to 2027-01-08")]
  expect report.age == :may_be_over(10) and standings(report) == [:may_apply]
}

test "a date code that fits no pattern leaves the item to its other date" {
  expect report_with_old_pattern(`"date_code": "1860", "made": "2021-03"`).verdict is :accepted
  expect report_with_old_pattern(`"date_code": "1860", "made": "2018-03"`).verdict
    == :held(:conflicting_dates)
}

test "a date code that fits a pattern still rules out that pattern's other days" {
  report = report_with_old_pattern(`"date_code": "1910"`)
  expect report.verdict is :accepted
  expect report.made == [period_of("2019-03-04 to 2019-03-10"), period_of("2020 to 2027-01-08")]
  expect report_with_old_pattern(`"date_code": "191?"`).verdict is :accepted
  expect report_with_old_pattern(`"date_code": "1710", "made": "from 2018"`).verdict is :accepted
}

test "a worn date code fits a pattern if any reading of it does" {
  expect report_with_old_pattern(`"date_code": "19[16]0"`).verdict is :accepted
  expect report_with_old_pattern(`"date_code": "1960"`).verdict is :held(_)
}

test "a date code that fits no pattern can't get an item refused for its age" {
  from_2010 = Book.from_json(
    `{"kinds": [{"name": "crib", "max_age_years": 10}], "makers": [{"name": "M", "since": 2005, `
      + `"date_codes": [{"pattern": "<YY><WW>", "used": "from 2010"}]}]}`
  )
  expect screen(from_2010, crib(`"maker": "M", "date_code": "2160"`), today).verdict
    == :held(:full_date)
}

test "the next look is at a character that could confirm a recall" {
  expect next_of(Entry { serial: "004[69]??" }.report()) == "serial 004>[69]??"
  expect next_of(Entry { kits: ["K-?2*"] }.report()) == "kit K->?2*"

  three_of_four = Book.from_json(
    `{"kinds": [{"name": "crib"}], "makers": [{"name": "M", "since": 2015, "notices": [{"id": "N", `
      + `"hazard": "", "lots": [{"models": ["A1", "A2", "B1"]}]}]}]}`
  )
  expect next_of(screen(three_of_four, crib(`"maker": "M", "model": "[AB][12]"`), today))
    == "model >[AB][12]"
}

test "the next look is at a character that could confirm a doubt by the models' periods" {
  (limit, lot) = each((`, "max_age_years": 10`, "2010"), ("", "2011"))
  dated = Book.from_json(
    `{"kinds": [{"name": "crib"`
      + limit
      + `}], "makers": [{"name": "M", "since": 2010, `
      + `"models_complete": true, "models": [{"name": "A1", "made": "2011"}, `
      + `{"name": "A2", "made": "2011"}, {"name": "B1", "made": "from 2010"}, `
      + `{"name": "B2", "made": "from 2020"}], `
      + `"notices": [{"id": "N", "hazard": "", "lots": [{"made": "`
      + lot
      + `"}]}]}]}`
  )
  expect screen(dated, crib(`"maker": "M", "model": "A[12]"`), today).verdict is :refused
  expect next_of(screen(dated, crib(`"maker": "M", "model": "[AB][12]"`), today))
    == "model >[AB][12]"
}

test "the next look skips a character that only repeats what's already sure" {
  two_lots = Book.from_json(
    `{"kinds": [{"name": "crib"}], "makers": [{"name": "M", "since": 2015, "notices": [{"id": "N", `
      + `"hazard": "", "lots": [{"serials": [{"from": "00", "to": "99"}], "made": "2020"}, `
      + `{"serials": [{"from": "11", "to": "11"}, {"from": "21", "to": "21"}]}]}]}]}`
  )
  expect next_of(screen(two_lots, crib(`"maker": "M", "serial": "[12][12]"`), today))
    == "serial [12]>[12]"
}

// Only the recalled A was still made in the 2020s. Two other lots make the date matter most.
test "the next look is at a character of a date code that could leave only recalled models" {
  dated = Book.from_json(
    `{"kinds": [{"name": "crib"}], "makers": [{"name": "M", "since": 2010, `
      + `"date_codes": [{"pattern": "<YY>"}], "models_complete": true, `
      + `"models": [{"name": "A"}, {"name": "B", "made": "until 2019"}], "notices": [`
      + `{"id": "N1", "hazard": "", "lots": [{"models": ["A"]}]}, `
      + `{"id": "N2", "hazard": "", "lots": [{"made": "2012 to 2021"}, `
      + `{"made": "2012 to 2021"}]}]}]}`
  )
  expect screen(dated, crib(`"maker": "M", "date_code": "2[123]"`), today).verdict is :refused
  expect next_of(screen(dated, crib(`"maker": "M", "date_code": "[12][123]"`), today))
    == "date_code >[12][123]"
}

// Short ways to write the values that tests need.
import json
import time { Date }
import ./book { Book, Name }
import ./code { Code }
import ./item { Item }
import ./period { Period }
import ./reading { Reading }

pub fn code_of(text: Str) -> Code { Code.read(text) else panic("not a code: {text}") }

pub fn reading_of(text: Str) -> Reading { Reading.read(text) else panic("not a reading: {text}") }

pub fn day_of(text: Str) -> Date { Date.parse(text) else panic("not a date: {text}") }

pub fn period_of(text: Str) -> Period { Period.read(text) else panic("not a period: {text}") }

pub fn name_of(text: Str) -> Name { Name.read(text) else panic("not a name: {text}") }

// Makes a crib with these JSON fields.
pub fn crib(fields: Str) -> Item {
  comma = if fields.is_empty() { "" } else { ", " }
  json.decode_strict<Item>(`{"id": "1", "kind": "crib"` + comma + fields + "}")
}

const example_json: [u8] = embed "../example/book.json"

pub fn example_book() -> Book { Book.from_json(example_json) }

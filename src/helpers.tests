// Short ways to write the values that tests need.
import ./code { Code }
import ./reading { Reading }

pub fn code_of(text: Str) -> Code { Code.read(text) else panic("not a code: {text}") }

pub fn reading_of(text: Str) -> Reading { Reading.read(text) else panic("not a reading: {text}") }

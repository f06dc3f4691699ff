// gear-check BOOK ITEMS [--today DATE]
//
// Exits with 0 if every item is accepted, 1 if any is held or refused, 2 if the input can't be
// used, and 3 if output was lost.
import cli
import io
import json
import system
import time { Date }
import zone
import ./book { Book }
import ./item { Item, repeated_id }
import ./promises
import ./screening
import ./wording

// Screens donated baby gear against recall notices and age limits.
data Options {
  book: cli.File,         // a JSON file of age limits, makers and notices
  items: cli.FileOrDash,  // a JSON list of items, or - for standard input
  today: Date?,           // work out ages as of this day
}

Options is cli.Cli { book as "BOOK", items as "ITEMS", today as "--today DATE" }

data BadInput { message: Text }

data Outcome { text: Text, is_all_accepted: Bool }

fn local_today() -> Date {
  here = zone.local(system.time_zone()) catch e { fail BadInput { message: "{e}" } }
  here.to_local(Clock.now()).date
}

// Nothing is printed unless every item can be screened, so that none is overlooked.
fn run(options: Options) -> Outcome {
  claim before screening.screen(entered, _, day) { promises.has_no_future_lot(entered, day) }

  book = Book.from_json(io.read(options.book.path())) catch e {
    fail BadInput { message: "in the book: {e}" }
  }

  items = json.decode_strict<List<Item>>(
    io.reader_or_stdin(options.items.path()).read_all()
  ) catch e {
    fail BadInput { message: "in the items: {e}" }
  }

  if repeated_id(items) is some(id) {
    fail BadInput { message: "in the items: the id {id} is listed twice" }
  }

  today = options.today else local_today()
  book.check_dates(today) catch e { fail BadInput { message: "in the book: {e}" } }

  var sections = List<Text>(), is_all_accepted = true
  for item in items {
    report = screening.screen(book, item, today) catch e {
      fail BadInput { message: "item {item.id}: the kind {e.kind} isn't in the book" }
    }

    if report.verdict is not :accepted { is_all_accepted = false }
    sections.push(wording.describe(item, report))
  }

  Outcome { text: sections.join("\n"), is_all_accepted }
}

fn main() -> u8 {
  options = cli.read<Options>("gear-check") catch e { return cli.report(e) }
  outcome = run(options) catch e {
    return io.report(2, "gear-check: {system.unquoted_line(e.message)}")
  }

  io.write_stdout(outcome.text) catch e { return io.report(3, "gear-check: output was lost: {e}") }

  if outcome.is_all_accepted { 0 } else { 1 }
}

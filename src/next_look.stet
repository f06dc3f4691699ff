// What a volunteer should look for on a held item. `choose` picks the marking that could rule out
// the most doubts. Within that marking, it's the first character that could settle a doubt, by
// ruling it out or by confirming it as far as that marking goes.
import time { Date }
import ./book { Maker, Name }
import ./doubts { Doubts }
import ./item { Item }
import ./next_look/date_column
import ./next_look/kit_column
import ./next_look/model_column
import ./next_look/scores
import ./next_look/serial_column
import ./promises
import ./reading { Reading }
import ./serials { SerialRange }

// A tie goes to the earliest.
pub type Marking = model | serial | date_code | kit

// `column` is the position, in the label as it was written, of the part to look at first.
pub data Spot { marking: Marking, label: Reading, column: Size }

// A recalled range that an item's serial doesn't look like, with the id of its notice.
pub data ExpectedForm { maker: Name, notice: Text, range: SerialRange }

// A notice that only an item's model rules out.
pub data MissedNotice { maker: Name, notice: Text }

pub type Look =
  | worn(Spot)
  | serial_form(ExpectedForm)  // The serial may be mistyped, and nothing else is in doubt.
  | model_slip(MissedNotice)   // The model may be mistyped, and nothing else is in doubt.
  | maker_name                 // It's missing, or isn't in the book.
  | conflicting_dates          // The date code and any other date fit no day.
  | unlisted_model(Name)       // The label could be none of this maker's listed models.
  | conflicting_model(Name)    // Each listed model that it could be is of another kind or period.
  | full_date                  // The date code has no more to tell.

pub fn choose(maker: Maker, item: Item, doubts: Doubts, today: Date) -> Look {
  proved require doubts.are_about(item), doubts.are_unsettled(item)
  claim result is :worn(_) | :full_date and promises.points_at_wear(result, item)
  claim never panics

  match scores.best_lead(item, doubts) {
    :model(number) => look_at(:model, item.model, model_column.find(item.model, number, doubts))
    :serial(serial) =>
      look_at(:serial, item.serial, serial_column.find(item.serial, serial, doubts))
    :date_code(dated) => {
      column = date_column.find(maker, item, doubts, dated, today) else return :full_date
      :worn(Spot { marking: :date_code, label: item.date_code, column })
    }
    :kit(label) => look_at(:kit, label, kit_column.find(label, doubts))
  }
}

// Without a `best` column, any worn part will do.
fn look_at(marking: Marking, label: Reading, best: Size?) -> Look {
  proved require label.whole() is none
  claim never panics

  column = best else label.worn_column() else panic("a marking that's in doubt is worn")
  :worn(Spot { marking, label, column })
}

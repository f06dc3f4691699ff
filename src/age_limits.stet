// The kinds of equipment that the group takes, and how old it lets each be.
import time { Date }
import ./book { Name }
import ./promises

pub type Years = Int where it >= 0

pub data Kind { name: Name, max_age_years: Years? }

// An item is within its limit up to and including its anniversary.
pub fn Kind.is_too_old(self, made: Date, today: Date) -> Bool {
  claim result == promises.is_past_limit(made, self, today)

  limit = @max_age_years else return false
  years = today.year - made.year
  years > limit or (years == limit and (today.month, today.day) > (made.month, made.day))
}

// Each day has a deal of its own, whose number is its date, as in 20270108.
import locale
import time { Date }
import ./deck { DealNumber }

// Random deals are numbered up to this, so none is mistaken for a day's.
pub const last_random_deal = 999_999

pub fn deal_of(day: Date) -> DealNumber { day.year * 10_000 + day.month * 100 + day.day }

fn day_of(number: DealNumber) -> Date? {
  if number <= last_random_deal { return none }
  Date.of(number / 10_000, number / 100 % 100, number % 100)
}

pub fn deal_name(number: DealNumber) -> Text {
  if day_of(number) is some(day) { "Daily, {locale.date(day)}" } else { "Deal no. {number}" }
}

expect day_of(20270108)?.day == 8 and day_of(20270230) is none and day_of(270108) is none

// How amounts and dates are written.
import locale
import time { Date }
import ../../share/terms { Money }
import ../../src/port_settings { Currency }

pub fn currency_code(currency: Currency) -> Text { currency.name.upper_ascii() }

// A screen awaits the port's settings, and passes the currency down. A var wouldn't do, since the
// server draws a screen before any task can set one.
pub fn money(amount: Money, currency: Currency) -> Text {
  locale.money(amount, currency_code(currency))
}

// This leaves out the cents if there are none.
pub fn short_money(amount: Money, currency: Currency) -> Text {
  if amount.units % 100 != 0 { return money(amount, currency) }
  locale.money(amount, currency_code(currency), decimals: 0)
}

pub fn day_count(count: Int) -> Text { count.with_noun("day", "days") }

pub fn container_count(count: Int) -> Text { count.with_noun("container", "containers") }

// As in "Mon, Mar 1".
pub fn short_date(date: Date) -> Text {
  "{locale.date(date, :short_weekday)}, {locale.date(date, :month_and_day)}"
}

// Names a day in the middle of a sentence.
pub fn on_day(date: Date, today: Date) -> Text {
  match time.days_between(today, date) {
    0 => "today"
    1 => "tomorrow"
    else => "on {short_date(date)}"
  }
}

pub fn invoice_kind(total: Money) -> Text {
  if total < 0 { "Credit note" } else { "Invoice" }
}

pub fn invoice_name(number: Int, total: Money) -> Text { "{invoice_kind(total)} {number}" }

// The one port that this server is for.
import json { Json }
import time { Date }
import tzdata

// Amounts are kept to two decimal places, so only such currencies are offered.
pub type Currency =
  | usd
  | eur
  | gbp
  | aed
  | aud
  | brl
  | cad
  | cny
  | inr
  | kes
  | mxn
  | ngn
  | nzd
  | sgd
  | zar

pub type PortName = Text where it.char_count() <= 60, "Keep the name to 60 characters."

// With no `zone`, the port goes by UTC.
pub data PortSettings { name: PortName = "", zone: Text? = none, currency: Currency = :usd }

pub PortSettings is Json

// Free days run out by the port's calendar, wherever the server or the reader is.
pub fn PortSettings.date_at(self, moment: Moment) -> Date {
  zone_name = @zone else return time.date(moment)
  zone = tzdata.load(zone_name) else panic("a zone is checked before it's saved")
  zone.to_local(moment).date
}

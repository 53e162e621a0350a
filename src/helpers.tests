// Helpers that several modules' tests share.
import time { Date }
import ./events { Event }

pub fn date(text: Str) -> Date { Date.parse(text) else panic("a test's date is valid") }

pub fn earthquake(text: Str) -> Event { Event { date: date(text), kind: :earthquake } }

pub fn antenna(text: Str) -> Event { Event { date: date(text), kind: :antenna } }

import time { Date }

pub fn day(text: Str) -> Date { Date.parse(text) else panic("a test's date is wrong") }

pub fn today() -> Date { day("2027-01-08") }

// Helpers that the tests of several modules share.
import time { Date }

pub fn date(text: Str) -> Date { Date.read(text) else panic("a test has a bad date") }

pub fn card_text(rows: [Str]) -> Text { "date,entry,quantity,expiry,order\n{rows.join("\n")}\n" }

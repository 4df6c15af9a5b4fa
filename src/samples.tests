// Helpers that the tests of several modules share.
import time { Date }
import ./card
import ./history { History }

pub fn date(text: Str) -> Date { Date.read(text) else panic("a test has a bad date") }

pub fn card_text(rows: [Str]) -> Text { "date,entry,quantity,expiry,order\n{rows.join("\n")}\n" }

pub fn history_on(today: Str, rows: [Str]) -> History {
  history.replay(card.parse(card_text(rows)), date(today))
}

// What the program remembers between runs, in saved/ledger.json.
import io
import json { Json }
import time { Date }
import ./depot { Account }
import ./failure
import ./orders { Line }

// An order that's waiting for a connection. It's never sent as it is, since it will be out of date.
pub data Unsent is Json { date: Date, items: Map<Text, Line> }

pub data Ledger {
  account: Account? = none,  // as the depot last gave it
  unsent: List<Unsent> = [],
}

pub Ledger is Json { is_saved = true }

// Commands that change the ledger hold this from before they load it until they end.
pub fn lock() -> io.Lock {
  {
    io.make_folders("saved")
    io.lock("saved/")
  } catch e {
    fail failure.of(:bad_file, "{e.unquoted()}")
  }
}

pub fn load() -> Ledger {
  saved = io.read("saved/ledger.json") catch e {
    if e.reason is :missing { return Ledger {} }
    fail failure.of(:bad_file, "{e.unquoted()}")
  }

  json.decode_saved<Ledger>(saved) catch e {
    fail failure.of(:bad_file, "saved/ledger.json is damaged: {e}")
  }
}

pub fn save(ledger: Ledger) {
  io.save("saved/ledger.json", json.encode(ledger)) catch e {
    fail failure.of(:bad_file, "{e.unquoted()}")
  }
}

// These tests run the real main on a simulated machine. Each begins on 2027-03-01.
import server/scenarios { CommandResult, remove_file, run_command, write_file }
import ./samples { card_text }

with scenarios

// Gloves are used at 300 a month. The gauze ran out in January, apart from a lot that has expired.
const glove_rows: [Str] = [
  "2026-12-01,counted,1300,2029-01,",
  "2026-12-15,issued,300,,",
  "2027-01-15,issued,300,,",
  "2027-02-15,issued,300,,",
]

const gauze_rows: [Str] = [
  "2026-12-01,counted,60,never,",
  "2026-12-01,counted,25,2026-11,",
  "2027-01-14,issued,60,,",
]

fn in_clinic(story: fn()) {
  gloves = card_text(glove_rows)
  gauze = card_text(gauze_rows)
  files: [(Str, [u8])] = [
    ("items.csv", "item,pack_size\ngloves,100\ngauze,50\n"),
    ("cards/gloves.csv", gloves),
    ("cards/gauze.csv", gauze),
  ]
  scenarios.run(main, autostart: false, files: files, story)
}

fn expect_failure(command: Str, exit_code: Int, message: Str) {
  run = run_command(command)
  expect run.stderr == "requisition: {message}\n" and run.exit_code == exit_code
}

// ## Status

test "status puts what runs out first at the top" {
  in_clinic(() => {
    stdout = """
      Item    Available  Expired  Monthly use  Lasts
      gauze           0       25           40  OUT
      gloves        400        0          300  40 days

      """
    expect run_command("status") == CommandResult { stdout }
  })
}

test "a mistake on a card is reported with its file and line" {
  in_clinic(() => {
    write_file("cards/gauze.csv", card_text(["2027-01-02,issued,5,,"]))
    expect_failure(
      "status",
      1,
      "cards/gauze.csv: line 2: 5 can't be taken on 2027-01-02, when the card has 0 to take",
    )

    write_file("cards/gauze.csv", card_text(["2027-01-02,issued,five,,"]))
    expect_failure("status", 1, "cards/gauze.csv: quantity: must be a whole number, on line 2")
  })
}

test "the list of items and the cards have to agree" {
  in_clinic(() => {
    remove_file("cards/gauze.csv")
    expect_failure("status", 1, "cards/gauze.csv: no such file or folder")

    write_file("items.csv", "item,pack_size\ngauze,50\n")
    expect_failure("status", 1, "cards/gloves.csv is for an item that isn't in items.csv")

    write_file("items.csv", "item,pack_size\ngloves,100\ngloves,50\n")
    expect_failure("status", 1, "items.csv lists gloves twice")

    write_file("items.csv", "item,pack_size\n")
    expect_failure("status", 1, "items.csv lists no items")

    write_file("items.csv", "item,pack_size\n../gloves,100\n")
    expect_failure("status", 1, "items.csv: item: can only have a to z, digits, - and _, on line 2")

    write_file("items.csv", "item,pack_size\ngloves,0\n")
    expect_failure("status", 1, "items.csv: pack_size: must be 1 to 1000000, on line 2")
  })
}

import ./aliases { Aliases }
import ./reviews { review }
import ./samples { steady }

// Each row has a date, a latitude, a longitude and a field number. A weak correction is marked ?.
fn advice_on(rows: [Str], position: Size) -> Text {
  lines = rows.map(row => "id,X,{row}\n").join("")
  specimens =
    catalog.read("id,collector,date,latitude,longitude,field_number\n{lines}", Aliases.empty())
  suspects = review(steady(100), [], specimens.records, specimens.collectors[0]).findings
    .flat_map(finding => copy finding.suspects())
  suspect =
    suspects.first_where(suspect => suspect.entry.record == position) else return "not a suspect"
  suspect.corrections
    .map(
      correction => "{correction.candidate.text()}{if correction.is_borne_out() { "" } else { "?" }}"
    )
    .join(" | ")
}

test "a lost minus sign" {
  expect advice_on(["1923-05-20,-20,30,1", "1923-05-21,20.1,30,2", "1923-05-22,-20,30,3"], 1)
    == "-20.1, 30"
}

test "a swapped day and month" {
  rows = ["1923-05-02,1,0,1", "1923-03-05,1,0,2", "1923-05-04,1,0,3", "1923-05-01,1,0,0"]
  expect advice_on(rows, 1) == "1923-05-03"
}

test "a correction that fits only one side isn't suggested" {
  expect advice_on(["1923-05-20,-20,30,1", "1923-05-21,20,30,2", "1923-05-25,-20,34,3"], 1)
    == "-20, 30"
  expect advice_on(["1923-05-20,-20,30,1", "1923-05-21,20,30,2", "1923-05-24,-20,34,3"], 1) == ""
  expect advice_on(["1923-05-20,-20,34,1", "1923-05-23,20,30,2", "1923-05-24,-20,30,3"], 1) == ""
}

test "a correction has to fit the field numbers as well as the journey" {
  expect advice_on(["1923-05-20,-20,30,4", "1923-05-21,20,30,2", "1923-05-22,-20,30,6"], 1) == ""
}

test "two records in doubt each get their own corrections" {
  rows = ["1923-05-20,-20,30,", "1923-05-20,20,30,"]
  expect advice_on(rows, 0).starts_with("20, 30")
  expect advice_on(rows, 1).starts_with("-20, 30")
}

test "specimens that share a slip don't stand in the way of its correction" {
  rows = ["1923-05-20,-20,30,1", "1923-05-21,20,30,2", "1923-05-21,20,30,3"]
  expect advice_on(rows, each(1, 2)).starts_with("-20, 30")
}

test "a correction can't take the last days of another record's partial date" {
  // The last record is 1,107 km from the others, so it's from at least 11 days away from each.
  rows: List<Str> = ["1923-04-25,-5,0,0", "1923-05-02,-5,0,1", "1923-05-03,5,0,2"]
  expect advice_on(rows + ["1923-04-20/1923-05-14,-5,10,"], 2).starts_with("-5, 0")
  expect advice_on(rows + ["1923-04-20/1923-05-13,-5,10,"], 2) == "1923-06-03? | 1923-05-30?"
}

test "nor those of a partial date that's in doubt because of the record that it corrects" {
  // At longitude 5, the first record would leave the second just the days from May 8 on.
  rows: List<Str> = ["1923-05-03,0,50,", "1923-05-01/1923-05-10,0.1,0,2"]
  expect advice_on(rows + ["1923-05-08,,,3"], 0).contains("0, 5")
  expect not advice_on(rows + ["1923-05-07,,,3"], 0).contains("0, 5")

  // Here the second record is impossible whatever becomes of the first.
  expect advice_on(rows + ["1923-04-30,,,3", "1923-05-03,0,5,"], 0).contains("0, 5")
}

test "a date that fits only because nothing is near it is marked, or else left out" {
  rows = ["1923-02-20,0.1,0,", "1923-02-21,0,10,", "1923-02-22,0.1,0,", "1924-06-01,0.1,0,"]
  expect advice_on(rows, 1) == "0, 1 | 1924-02-21? | 1923-11-21? | 1923-01-21? | 1923-03-21?"
}

test "a number that fits only because it's past all the others is marked" {
  rows = ["1923-05-20,,,108", "1923-05-21,,,109", "1923-05-22,,,101"]
  expect advice_on(rows, 2) == "1923-04-22 | 110 | 701?"
}

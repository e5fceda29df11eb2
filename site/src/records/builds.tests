import ./rows { read_builds }

const two_machines: List<Text> = [
  "K1,2021-03-15,Oats,Auger,Acme,7B",
  "K1,2021-03-15,Oats,Belt,Bolt,7B",
  "K5,2021-01-02,Rye,Belt,Bolt,7B",
  "K5,2021-01-02,Rye,Auger,Bolt,A1",
]

fn gathered(rows: [Text]) -> Builds {
  gather(read_builds("serial,built,crop,part,supplier,lot\n{rows.join("\n")}"))
}

fn reasons(rows: [Text]) -> List<Text> {
  gathered(rows).problems.map(it => "{it.line}: {it.reason}")
}

fn with_last_row(row: Text) -> List<Text> { reasons(two_machines[..3] + [row]) }

test "things are kept in the order first named, and two parts may share a lot's code" {
  builds = gathered(two_machines)
  expect builds.problems == [] and builds.machines.keys() == ["K1", "K5"]
  expect builds.parts.keys() == ["Auger", "Belt"] and builds.crops.keys() == ["Oats", "Rye"]
}

test "a row that contradicts an earlier one is reported, with that one's line" {
  expect with_last_row("K5,2021-01-03,Rye,Auger,Bolt,A1")
    == ["5: K5 has two build dates: 2021-01-03 here, and 2021-01-02 on line 4."]
  expect with_last_row("K5,2021-01-02,Oats,Auger,Bolt,A1")
    == ["5: K5 has two crops: “Oats” here, and “Rye” on line 4."]
  expect with_last_row("K5,2021-01-02,Rye,Auger,Bolt,7B")
    == ["5: Lot “7B” of “Auger” has two suppliers: “Bolt” here, and “Acme” on line 2."]
}

test "every machine has every part once" {
  expect reasons(two_machines[..3]) == ["4: K5 is missing the part “Auger”."]
  expect reasons(two_machines + [two_machines[0]])
    == ["6: K1 repeats the part “Auger” from line 2."]
}

test "an empty value is one problem, and causes no others" {
  var cells = two_machines[3].split(',').list().map(cell => "{cell}")
  cells[each(1..6)] = ""
  expect with_last_row(cells.join(",")).size == 1
}

fn with_serials(serials: [Text]) -> List<Text> {
  reasons(serials.map(serial => "{serial},2021-03-15,Oats,Auger,Acme,7B"))
}

test "serials share their letters, and no two have one number" {
  expect with_serials(["K02", "K3", "K002"]) == ["4: K002 has the same number as K02 on line 2."]
  expect with_serials([each("k1", "KK1", "1"), "K2", "K3"]).map(it => it.cut_text("” ").1 else it)
    == ["doesn’t begin with the same letters as the other serials."]
  expect with_serials(["7", "08"]) == []
}

test "there has to be a machine" { expect reasons([]) == ["1: There’s no machine."] }

test "5,000 machines, 12 parts and 8 crops are allowed, and no more" {
  machines = List.filled_by(5001, i => "K{i},2021-03-15,Oats,Auger,Acme,7B")
  expect reasons(machines[..5000]) == []
  expect reasons(machines) == ["5002: There are 5,001 machines, and the limit is 5,000 machines."]

  parts = List.filled_by(13, i => "K1,2021-03-15,Oats,Part {i},Acme,7B")
  expect reasons(parts[..12]) == []
  expect reasons(parts) == ["14: There are 13 parts, and the limit is 12 parts."]

  crops = List.filled_by(9, i => "K{i},2021-03-15,Crop {i},Auger,Acme,7B")
  expect reasons(crops[..8]) == []
  expect reasons(crops) == ["10: There are 9 crops, and the limit is 8 crops."]
}

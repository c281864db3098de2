const leith = Store {
  number: 7,
  name: "Leith",
  facts: [Fact { detail: "Region", value: "Scotland" }, Fact { detail: "Phone", value: " \u{a0}" }],
}

expect leith.value(" region ") == "Scotland"
expect leith.value("Store name") == "Leith" and leith.value("store number") == "7"
expect leith.value("Phone") is none and leith.value("Car park") is none

expect tidy("  two \t spaces\n") == "two spaces"
expect Name.of(each(" ", "\u{a0}", "\{Leith}")) is none

expect reuse_warning([2, 40, 1012]).starts_with("Numbers 2, 40 and 1012 belonged to removed stores")

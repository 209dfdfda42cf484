import ./catalog { Component }
import ./report
import ./sheet { Line }

test "a share is in percent or in moles" {
  expect parse(each("co2 2.5%", "add co2 2.5 %", "\tco2  2.50 mol% ", "ADD co2 2.5 percent"))
    == :add("co2", Share { amount: 2.5, unit: :percent })
  expect parse(each("carbon di 3mol", "carbon di 3 Moles", "carbon di 0.3e1 mol"))
    == :add("carbon di", Share { amount: 3, unit: :moles })
}

test "a typed number keeps every digit" (whole: u32, billionths: u32, unit: Unit) {
  fraction = Int(billionths) % 1_000_000_000
  typed = "{whole}.{fraction.zero_pad(9)}".without_trailing_zeros()
  share = Share { amount: Amount.units(Int(whole) * 1_000_000_000 + fraction), unit }
  expect parse("n2 {typed}{each("", " ")}{if unit == :moles { "mol" } else { "%" }}")
    == :add("n2", share)
}

test "the largest amount is read, and a billionth more is refused" {
  largest = Share { amount: Amount.units(Int.max_value()), unit: :moles }
  expect parse("n2 9223372036.854775807 mol") == :add("n2", largest)
  expect parse("n2 9223372036.854775808 mol") fails :bad_amount(_)
}

test "an edit may name a component" {
  share = Share { amount: 5, unit: :percent }
  expect parse("edit 2 5 %") == :change(2, none, share)
  expect parse("edit 2 n2 5%") == :change(2, "n2", share)
}

test "a mix takes a percentage, spelled in any of the usual ways" {
  expect parse(each("mix h2 20%", "MIX h2 20 mol%", "mix  h2 20 mol %", "mix h2 2e1 Percent"))
    == :mix(:component("h2"), :share(20))
  expect parse("mix carbon di 0%") == :mix(:component("carbon di"), :share(0))
  expect parse("mix h2 100%") == :mix(:component("h2"), :share(100))
  expect parse(
    "mix h2 {each("20 mol", "0 moles", "100.000000001%", "100.0000000001%", "99999999999%")}"
  ) fails :bad_mix_share
}

test "a mix may aim at any of the three figures" {
  (word, figure): (Str, Figure) =
    each(("wobbe", :wobbe), ("Heating", :heating), ("DENSITY", :density))
  expect parse("mix carbon di {each("to", "TO")} {word} {each("51.4", "5.14e1")}")
    == :mix(:component("carbon di"), :target(Target { figure, value: 51.4 }))
}

test "a miswritten target gets the usage" {
  ending = each(
    "",
    "wobbe",
    "44",
    "44%",
    "octane 44",
    "wobbe 44%",
    "wobbe 44 mol",
    "wobbe -1",
    "wobbe 4 4",
  )
  expect parse("mix h2 to {ending}") fails :usage(:mix)
  expect parse("mix {each("to", "h2", "h2 at", "sheet to")} wobbe 44") fails :usage(:mix)
}

test "a sheet to mix in may have any name that can be saved" {
  name = each("Rich", "well 7", "7", "sheet", "5%", "a to wobbe", "a to wobbe 51")
  expect parse("mix {each("sheet", "SHEET")} {name} 30 %") == :mix(:sheet(name), :share(30))
  expect parse("mix sheet {name} to heating 40")
    == :mix(:sheet(name), :target(Target { figure: :heating, value: 40 }))
  expect parse("mix sheet ../a 30%") fails :bad_sheet_name
  expect parse(each("mix sheet", "mix sheet 30%", "mix sheet well 7")) fails :usage(:mix)
}

test "other forms of mix are refused" {
  expect parse(each("mix", "mix h2", "mix 20%", "mix h2 20", "mix 20% h2")) fails :usage(:mix)
  expect parse("mix h2 {each("-1", "0.0000000001", "nan")}%") fails :bad_amount(_)
  expect parse("mix co 2 5%") fails :two_numbers(_)
}

test "the other commands" {
  expect parse(" ") == :blank
  expect parse("remove 3") == :remove(3)
  expect parse(each("tolerance 0.5", "tolerance 0.5 %")) == :tolerance(0.5)
  expect parse("catalog but") == :catalog("but")
  expect parse("Finish") == :finish
}

test "an amount is never rounded or guessed at" {
  amount = each("-1", "1,5", "0.0000000001", "1e10", "nan", "5k")
  expect parse("add argon {amount}mol") fails SyntaxError.bad_amount(amount)
}

test "a share's plus is refused just where its minus would be" {
  start = each("", "add ", "c6 ", "co 2 ", "edit 1 ", "edit x ", "mix ", "mix sheet a/b ")
  rest = each("1", "200", "1e10", "x", "+1", "") + each("%", " mol", "")
  _ = parse("{start}-{rest}") catch mistake {
    expected: SyntaxError = if mistake is :bad_amount(_) { :leading_plus } else { mistake }
    expect parse("{start}+{rest}") fails SyntaxError(found) and found == expected
    return
  }

  panic("a negative share was accepted")
}

test "a name may have spaces and digits, but doesn't end with a number" {
  share = Share { amount: 5, unit: :percent }
  name = each("n c4", "c2 h6", "h 2 s", "co-2", "methane -")
  expect parse("{name} 5%") == :add(name, share)
  expect parse(
    "{each("co", "add co", "edit 1 co", "edit 1")} 2 500 mol"
  ) fails SyntaxError.two_numbers("2 500")
}

test "mistakes" {
  expect parse("methane 90") fails :no_unit
  expect parse(each("finsh", "carbon dioxide", "90%", "90 %")) fails :not_understood
  expect parse(each("edit", "edit 1", "edit one 5%")) fails :usage(:change)
  expect parse("add 5%") fails :usage(:add)
  expect parse("remove 1 2") fails :usage(:remove)
  expect parse("show all") fails :usage(:show)
  expect parse(each("tolerance -1", "tolerance 100", "tolerance 1 mol")) fails :bad_tolerance
  expect parse("{each("save", "save!", "open")} {each("a/b", `a\b`)}") fails :bad_sheet_name
}

test "a line that's printed can be typed back" (component: Component, share: Share) {
  printed = report.line_text(1, Line { component, share })
  expect parse(printed.trim_prefix("line 1: ")) == :add(component.title, share)
}

test "no text makes the parser panic" (verb: Verb, text: Text) {
  _ = parse("{each(verb.word, "")} {text}{each("", "%", "mol")}") catch _ { return }
}

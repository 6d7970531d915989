import ./helpers { b2_top, plot_of }

fn typed(line: Str) -> Command { parse(line, Orchard(1)) }

fn labels(names: Str) -> Text {
  parse_limbs(names.words().list(), Orchard(1)).map(place => place.label()).join(" ")
}

expect typed("  Graft B2.3 COX ") == :order(:graft([b2_top], :cox))
expect typed("thin b2.3") == :order(:thin([b2_top], none))
expect typed("thin b2.3, b2.3 to 0") == :order(:thin([b2_top], 0))
expect typed("next") == :next(none) and typed("n October") == :next(:october)

test "limbs are named by tree, row, column, level or variety" {
  expect labels("c4.2 b2") == "C4.2 B2.1 B2.2 B2.3"
  expect labels("1.3") == "A1.3 B1.3 C1.3 D1.3 E1.3"
  expect labels("e.1") == "E1.1 E2.1 E3.1 E4.1"
  expect ["all", "2", "b", ".3", "miller"].map(word => labels(word).words().count())
    == [60, 15, 12, 20, 12]
}

test "a line that's partly wrong is refused whole" {
  line = each(
    ",",
    "prune b2",
    "quit now",
    "next may",
    "graft cox",
    "graft b2 pear",
    "pick",
    "pick cox",
    "pick b2 f1",
    "pick b5",
    "pick b2.",
    "pick b2.4",
    "pick b23",
    "pick é",
    "thin to 5",
    "thin b2 to",
    "thin b2 to -1",
    "thin b2 to 601",
    "thin b2 to 99999999999999999999",
    "thin b2 to 5 b3",
    "candles",
    "candles b2 f1",
    "hedge",
    "hedge 0",
    "hedge 1 5",
    "hedge 1.3",
    "hedge b",
    "hire 0",
    "hire 4",
    "hire -1",
    "hire two",
    "hire 1 1",
    "hire 99999999999999999999",
  )
  expect typed(line) fails Misread { .. }
}

test "any line is either read or refused with a reason" (line: Text) {
  _ = typed(line) catch misread { expect not misread.message.is_empty() }
}

expect typed("pollen") == :show(:pollen(none)) and typed("pollen Cox") == :show(:pollen(:cox))
expect typed("look") == :show(:map) and typed("look b2.3") == :show(:look([b2_top]))
expect typed("book") == :book(:summary) and typed("book 3") == :book(:year(3))
expect typed("book b2.3 3") == :book(:limbs([b2_top], 3))
expect typed("hire") == :order(:hire(1)) and typed("Hire 3") == :order(:hire(3))
expect typed("candles c4.2 b2 c4.1") == :order(:candles([plot_of("C4"), plot_of("B2")]))
expect typed("hedge 3, 3 ALL") == :order(:hedge([2, 0, 1, 3]))

// Numbers, lists, paragraphs and tables, laid out for a terminal that's 80 columns wide.
import unicode
import unicode/wrapping

const line_width = 79

pub fn pounds(pence: Int) -> Text {
  sign = if pence < 0 { "-" } else { "" }
  "{sign}£{(pence.abs() / 100).with_commas()}.{(pence.abs() % 100).zero_pad(2)}"
}

pub fn kilos(grams: Int) -> Text { "{(grams / 1000).with_commas()}.{grams % 1000 / 100} kg" }

pub fn counted(count: Int, noun: Str) -> Text {
  "{count.with_commas()} {noun}{if count == 1 { "" } else { "s" }}"
}

pub fn saved(shelter: Str, count: Int, noun: Str) -> Text {
  "The {shelter} saved {if count == 0 { "nothing" } else { counted(count, noun) }}."
}

pub fn listed(items: [Text]) -> Text {
  if items.size < 2 { return items.join("") }
  "{items[..items.size - 1].join(", ")} and {items[items.size - 1]}"
}

pub fn paragraph(text: Str, indent: Size = 0) -> Text {
  lines = wrapping.at_spaces(text, F64(line_width - indent), word => F64(word.char_count()))
  lines.map(line => " ".repeat(indent) + line).join("\n")
}

// `alignment` has an l or an r for each column.
pub fn columns(rows: [List<Text>], alignment: Str = "") -> Text {
  sides =
    alignment.bytes.map(side => if side == 'r' { unicode.Align.right } else { unicode.Align.left })
  unicode.format_table(rows, sides).trim_end()
}

expect pounds(123_405) == "£1,234.05" and pounds(-7) == "-£0.07"
expect kilos(1_299_999) == "1,299.9 kg" and kilos(250) == "0.2 kg"
expect counted(1, "limb") == "1 limb" and counted(1200, "apple") == "1,200 apples"
expect listed(["a"]) == "a" and listed(["a", "b", "c"]) == "a, b and c"
expect paragraph("apple ".repeat(14), indent: 2).lines().map(line => line.size) == [79, 7]

test "a plain number is read to the cent" {
  expect parse("12", :point) == 12.00
  expect parse("12.5", :point) == 12.50
  expect parse(" .05 ", :point) == 0.05
  expect parse("0012.5000", :point) == 12.50
  expect parse("1,23,456.78", :point) == 123_456.78
}

test "a decimal comma is read, however the thousands are separated" {
  text = each("1234,50", "1.234,50", "1 234,5", "1\u{a0}234,50 €", "+1'234,50")
  expect parse(text, :comma) == 1234.50
}

test "a minus, parentheses or DR make a figure negative" {
  text = each("-5", "(5.00)", "( $5.00 )", "$(5.00)", "-$5", "$-5", "5.00-", "−5", "5.00 DR")
  expect parse(text, :point) == -5.00
}

test "a credit is positive" { expect parse("5.00CR", :point) == 5.00 }

test "the other decimal mark is refused" {
  expect parse(each("12,50", "1.234,50", "1.000", "0,500", "1234,500"), :point) is none
  expect parse(each("12.50", "1,234.50", "1,000"), :comma) is none
}

test "what isn't a whole number of cents is refused" {
  text = each("", "-", ".", "5.", "(5", "(-5)", "--5", "-5-", "1e3", "1_000", "1,2,345", "1.0051")
  expect parse(text, :point) is none
}

test "a figure may have up to 16 digits before the decimal mark" {
  expect parse("-9999999999999999.99", :point) == -9_999_999_999_999_999.99
  expect parse(each("10000000000000000", "99999999999999999999999"), :point) is none
}

test "any figure is read back, however it's written" (figure: Figure) {
  expect parse("{figure}", :point) == figure

  grouped = Money(figure).abs().text().with_commas()
  american = if figure < 0 { "({grouped})" } else { grouped }
  expect parse(american, :point) == figure
  expect parse(american.replace(",", " ").replace(".", ","), :comma) == figure
}

test "the claim's reading of an amount is the usual one" {
  claim says("( $1,234.5 )", :point, -1234.50) and says("1’234,05 €", :comma, 1234.05)
  claim says("−.07", :point, -0.07) and says("5 DR", :point, -5.00) and says("5CR", :point, 5.00)
  claim not says("-5", :point, 5.00) and not says("5.001", :point, 5.00)
}

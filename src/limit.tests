test "a limit is read back from its line" (gauge: u16, minutes: Minutes, tenths: Tenths) {
  name = each("", "Wadi Dayqah", "وادي ضيقة", "# 7's")
  expected = Limit { gauge, name, minutes, tenths }
  amount = "{tenths / 10}.{tenths % 10}"
  expect parse("{gauge},{name},{minutes},{amount}") == expected
  expect parse(" {gauge} ,  {name} ,\t{minutes} , {amount} ") == expected
}

test "each number can be at either end of its range" {
  expect parse("0,,1,0.1") == Limit { gauge: 0, name: "", minutes: 1, tenths: 1 }
  expect parse("65535,,527040,9999.9")
    == Limit { gauge: 65_535, name: "", minutes: 527_040, tenths: 99_999 }
}

test "an amount needs no decimal place" { expect parse("7,,60,40").tenths == 400 }

test "an amount that's out of range, or isn't plainly written, is refused" {
  amount = each("", "0", "0.0", "10000", "12.25", "12.50", "1.", ".5", "-1", "+1", "1e1", "1.2.3")
  expect parse("7,,60,{amount}") fails :bad_amount
  expect parse("7,,60,9223372036854775807") fails :bad_amount
}

test "a bad line is refused with its reason" {
  expect parse(each("7,60,40", "7,Wadi,Dayqah,60,40", "7,,60,40,")) fails :wrong_fields
  expect parse("{each("", "-1", "65536", "7 7")},,60,40") fails :bad_gauge
  expect parse(`7,"Wadi",60,40`) fails :bad_name
  expect parse("7,,{each("", "0", "527041", "60.0")},40") fails :bad_minutes
  expect parse(concat(["7,", [0xff], ",60,40"])) fails :not_utf8
}

test "the header has the four names, in order" {
  expect check_header("gauge , name,minutes, limit_mm") succeeds
  expect check_header(
    each("7,,60,40", "gauge,name,limit_mm,minutes", "gauge,name,minutes")
  ) fails :bad_header
}

// Counts as minutes write them, in digits or in words.

const below_twenty: List<Text> = [
  "zero", "one", "two", "three", "four", "five", "six", "seven", "eight", "nine", "ten", "eleven",
  "twelve", "thirteen", "fourteen", "fifteen", "sixteen", "seventeen", "eighteen", "nineteen",
]

const tens: List<Text> = [
  "twenty", "thirty", "forty", "fifty", "sixty", "seventy", "eighty", "ninety",
]

const ordinals: List<Text> = ["first", "second", "third", "fourth", "fifth"]

// Reads one lower-case word. A year, or a part of a date such as "03", is not a count.
pub fn value_of(word: Str) -> u16? {
  if word is "none" | "nil" | "nobody" { return 0 }
  if below_twenty.find(word) is some(value) { return u16(value) }
  if tens.find(word) is some(place) { return u16(20 + place * 10) }
  if word.size > 3 or (word.size > 1 and word.starts_with("0")) { return none }
  u16.of(try word.parse_digits(10))
}

// Reads two words such as "twenty" and "one".
pub fn compound_value(first: Str, second: Str) -> u16? {
  units = try below_twenty.find(second)
  if not tens.has(first) or units is not 1..=9 { return none }
  (try value_of(first)) + u16(units)
}

pub fn ordinal_value(word: Str) -> Int? { ordinals.find(word).map(place => place + 1) }

expect value_of("nineteen") == 19 and value_of("sixty") == 60 and value_of("113") == 113
expect value_of(each("2027", "03", "", "1.5", "many")) is none
expect compound_value("twenty", "one") == 21 and compound_value("nine", "two") is none
expect ordinal_value("second") == 2

// Puts a count into words, for the captions and the page.

const small_numbers = [
  "no", "one", "two", "three", "four", "five", "six", "seven", "eight", "nine", "ten",
]

pub fn counted(count: Int, noun: Str) -> Text {
  number: Text = small_numbers.get(count) else "{count}"
  if count == 1 { "{number} {noun}" } else { "{number} {noun}s" }
}

expect [1, 3, 11].map(count => counted(count, "day")) == ["one day", "three days", "11 days"]

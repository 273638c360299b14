// How much of a hurry he's in.

// A letter's caption stays for two seconds at least. The rest of `reading_time` allows for a late
// frame.
pub table Pace | title: Str | reading_time: Int {
  stately      | "Stately"  | 2200
  brisk        | "Brisk"    | 2100
}

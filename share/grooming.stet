// The groomer's vocabulary, which the server and the page both use.

// How long a coat is left. A dog's history is kept by length, so these mustn't change their
// meaning.
pub table Length | label: Str | millimeters: Int {
  shaved         | "Shaved"   | 3
  short          | "Short"    | 6
  puppy          | "Puppy"    | 13
  teddy          | "Teddy"    | 19
  fluffy         | "Fluffy"   | 25
}

pub fn Length.title(self) -> Text { "{@label}, {@millimeters} mm" }

// The state that a coat was in when the dog arrived.
pub table Arrival | label: Str {
  tangle_free     | "Tangle-free"
  tangled         | "Tangled"
  matted          | "Matted"
}

// Visits are probably missing from a longer gap, and the app has no other way to tell.
const max_trusted_days = 26 * 7

// A tangle or a mat counts however long it took.
pub fn is_too_long_to_count(days: Int, arrival: Arrival) -> Bool {
  arrival == :tangle_free and days > max_trusted_days
}

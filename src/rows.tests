// Reads the Mends list of a described page, for tests.
import ./advice { listing }
import ./mend { mend }
import ./tries { seeds_from }

// Returns each row, with single spaces.
pub fn rows(text: Str, count: Int = 2, is_even: Bool = false) -> List<Text> {
  told = listing(mend(text, seeds_from(1, count), is_even).advice, count)
  told.lines()[2..].map(row => row.words().list().join(" "))
}

// Counts keys on six dots, and in the openings on seven and eight. slow/keys.stet goes further.
import ./key_counts

fn main() {
  key_counts.check_by_growing(6, (_, _) => true)
  key_counts.check_by_growing(7, (red, blue) => red + blue <= 9)
  key_counts.check_by_growing(8, (red, blue) => red + blue <= 8 or blue == 0)
}

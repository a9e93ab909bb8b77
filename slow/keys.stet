// Counts keys on all of six and seven dots, and on some millions of positions on eight.
import /test/key_counts

fn main() {
  key_counts.check_every_coloring()
  key_counts.check_by_growing(7, (_, _) => true)
  key_counts.check_by_growing(8, (red, blue) => red + blue <= 11 or blue <= 2)
}

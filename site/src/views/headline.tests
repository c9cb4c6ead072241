import test_tabs
import ./tab_steps { his_photos, open_with_his_memory, tally }

with test_tabs

test "the tally counts only the occasions and prints that are left" {
  prints = his_photos().count(photo => photo.is_print())
  expect tally(open_with_his_memory())
    == "From 32 of 726 occasions, with {prints} roughly dated prints"
}

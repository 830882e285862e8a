import test_tabs { open_tab, wait }
import ./testing/reading { scores, tiles_drawn, tiles_foreseen }

with test_tabs

test "a rush is shown bit by bit, and a fountain waits for the tile that reaches it" {
  tab = open_tab("/")
  tab.click("Lay it")
  wait(150ms)
  expect scores(tab) == ["3 of 4", "0 of 2", "9"]
  expect (tiles_drawn(tab), tiles_foreseen(tab)) == (9, 18)
}

test "undo in the middle of a rush leaves none of it behind" {
  tab = open_tab("/")
  tab.click("Lay it")
  wait(300ms)
  tab.click("Dart")
  expect tab.is_disabled("Lay it")
  tab.click("Undo")
  wait(4s)
  expect scores(tab) == ["4 of 4", "0 of 2", "5"]
  expect (tiles_drawn(tab), tiles_foreseen(tab)) == (5, 0)
}

test "with reduced motion, a rush is shown at once" {
  tab = open_tab("/")
  tab.set_reduced_motion(true)
  tab.click("Lay it")
  expect tiles_drawn(tab) == 27
}

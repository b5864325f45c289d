import test_tabs { css }
import ../keeper { open_game }
import ../rules/summer { even_summer }

with test_tabs

// The words between "What the judges look for" and the varieties.
fn judging_notes() -> Text {
  tab = open_game(even_summer())
  tab.click("Guide")
  tab.texts(css(".guide h3:last-of-type ~ p:not(.varieties ~ p)")).join(" ")
}

test "the Guide says that flecks don't count as markings, and how small they are" {
  set_time_limit(120s)
  notes = judging_notes()
  expect notes.contains("flecks of under eight patches don't count as markings")
  expect notes.contains("about the size of one scale")
}

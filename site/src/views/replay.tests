import test_tabs { wait }
import ../page_steps { open_page, sprint_to_review }

with test_tabs

test "with reduced motion the replay waits for Play, and otherwise it starts by itself" {
  set_time_limit(3m)
  slider = "Seconds into the replay"
  is_reduced = each(true, false)
  tab = open_page()
  tab.set_reduced_motion(is_reduced)
  sprint_to_review(tab)
  if is_reduced {
    wait(3s)
    expect tab.value(slider) == "0"
    tab.type(slider, "20")
    wait(3s)
    expect tab.value(slider) == "20"
    tab.click("Play")
  }

  tab.type(slider, "10")
  wait(3s)
  expect tab.value(slider) == "13"
}

import test_tabs { wait }
import ../page_steps { hold_key, open_page, sprint_to_review, start_riding }
import ../shadow_meter { check_shadows }

with test_tabs

test "shadows are faint and soft on all sides, in a window of any shape" {
  set_time_limit(4m)
  (width, height) = each((390, 800), (800, 300), (1920, 1080))
  tab = open_page()
  tab.set_reduced_motion(true)
  tab.resize(width, height)
  check_shadows(tab)
}

test "at top speed, shadows are faint and soft in the fog and on a hill" {
  set_time_limit(4m)

  // Each time there's a shadow about 5 m ahead.
  (time, at_least) = each((62s, 0.04), (39s, 0.08))
  tab = open_page(address: "/?road=7")
  start_riding(tab)
  tab.resize(100, 100)
  hold_key(tab, "w", time)
  tab.resize(700, 500)
  tab.click("Pause")
  check_shadows(tab, at_least: at_least)
}

test "shadows are faint and soft in both panes of a split replay" {
  set_time_limit(4m)
  tab = open_page(address: "/?road=7")
  sprint_to_review(tab)
  tab.click("Pause")

  // The ghost is under the first close poplars, and the rider under the second.
  tab.type("Seconds into the replay", "40")
  wait(2s)
  check_shadows(tab, right: 0.5)
  check_shadows(tab, left: 0.5)
}

test "shadows are as soft on a phone's dense screen, from the saddle and in the replay" {
  set_time_limit(4m)
  tab = open_page(address: "/?road=7")
  tab.set_reduced_motion(true)
  tab.resize(390, 800, pixel_ratio: 3.0)
  check_shadows(tab)

  sprint_to_review(tab)
  tab.resize(390, 800, pixel_ratio: 3.0)
  tab.type("Seconds into the replay", "40")
  wait(2s)
  check_shadows(tab, left: 0.5)
}

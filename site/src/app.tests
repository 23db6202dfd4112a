// Tests of the whole page. Those of one card or control are beside it, in views/.
import test_tabs { css, open_tab, wait }
import ./rules/design { Design, Setting, off }
import ./rules/link
import ./steps { accuracy_shown, constants_shown, open_small_design, text_of }

with test_tabs

test "the README's example gives the constants, the verdict and the code that it shows" {
  tab = open_tab("/?jump=height~3~duration~0.8~gap~4~ledge~1")
  expect constants_shown(tab) == ["13.090", "28.559", "51.406", "112.834"]
  expect accuracy_shown(tab).contains("really goes 2.89 tiles high and lasts 48 frames.")
  tab.click("Corrected")
  expect constants_shown(tab) == ["13.333", "28.559", "53.913", "100.525"]
  expect accuracy_shown(tab).contains("really goes 3 tiles high and lasts 48 frames,")
  expect text_of(tab, ".gap h2") == "Cleared by a held jump on frames 34 to 49"
  tab.click("Copy code")
  expect (tab.copied() else "").contains("LAUNCH_SPEED = 213.328;")
}

test "on a phone nothing sticks out, and the picture stays in view while the fields are used" {
  tab = open_tab("/")
  tab.resize(360, 740)
  wait(1s)
  expect not tab.overflows_horizontally(css("html"))
  tab.click("Averaged")
  expect tab.bounding_box(css(".picture")).y == 0.0
}

test "the page survives random use" {
  set_time_limit(240s)
  tab = open_small_design()
  for _ in 0..120 {
    tab.run_random_steps(1)

    // After a reload, the router holds the old scroll position until a key or the wheel is used. A
    // test scrolls to its target with neither, so its next click would miss.
    tab.press("shift")
  }
}

test "the page draws a design with every setting at its lowest, its highest, or some of each" {
  set_time_limit(120s)
  (even_high, odd_high) = (each(false, true), each(false, true))
  var design = Design()
  design.set(:top_fall_speed, each(off, Setting.top_fall_speed.low, Setting.top_fall_speed.high))
  for i, setting in Setting.all.filter(it => it != :top_fall_speed) {
    is_high = if i % 2 == 0 { even_high } else { odd_high }
    design.set(setting, if is_high { setting.high } else { setting.low })
  }

  tab = open_tab("/?jump={link.write(design)}~corrected")
  expect accuracy_shown(tab).ends_with(", as you asked.") and tab.count(css(".hero")) == 1
  wait(1s)
  expect tab.count(css("[aria-busy=true]")) == 0 and not tab.is_disabled("Copy table")
}

import test_tabs { css, open_tab, wait }
import ./crowd { crowded_pool, with_history }
import ./driving { store_pool }
import ./rules/example { example_pool }
import ./rules/units { Usd }

with test_tabs

test "an unknown address leads back to the points" {
  tab = open_tab("/nowhere")
  tab.click("Back to the points")
  expect tab.address() == "/"
}

const screens: List<Text> = [
  "/", "/compare", "/payouts", "/fleet", "/voyages", "/voyages?voyage=0", "/ports",
]

const screens_with_history: List<Text> = ["/payouts", "/history", "/history/2027-01-01"]

test "every screen of a crowded pool fits the window" {
  set_time_limit(120s)
  tab = open_tab("/")
  store_pool(tab, crowded_pool())
  tab.resize(each(360, 800, 1280), 800)
  for screen in screens {
    tab.visit(screen)
    expect tab.count(css("h1")) == 1 and not tab.overflows_horizontally(css("html"))
  }
}

test "a crowded pool's history fits the window, and so do the links to every screen" {
  set_time_limit(120s)
  tab = open_tab("/")
  store_pool(tab, with_history(crowded_pool(), 2))
  width = each(360, 800, 1280)
  tab.resize(width, 800)
  for screen in screens_with_history {
    tab.visit(screen)
    expect tab.count(css("table")) >= 3 and not tab.overflows_horizontally(css("html"))
  }

  for link in tab.bounding_boxes(css(".shell > header nav a")) {
    expect link.x >= 0.0 and link.x + link.width <= F64(width)
  }
}

test "no screen panics with a history, whatever is clicked or typed" {
  set_time_limit(120s)
  tab = open_tab("/")
  store_pool(tab, with_history(example_pool(), 2))
  tab.visit(screens_with_history[each(0..screens_with_history.size)])
  tab.run_random_steps(25)
}

test "no screen panics, whatever is clicked or typed" {
  set_time_limit(120s)
  tab = open_tab(screens[each(0..screens.size)])
  tab.run_random_steps(25)
}

test "a crowded pool's payouts still add up as the fuel price slides" {
  tab = open_tab("/")
  store_pool(tab, crowded_pool())
  for price in 700..705 { tab.type("Slide the fuel price", "{price}") }
  paid = tab.texts(css(".paid"))
    .map(text => Usd.read(text.replace("$", "").replace(",", "")) else panic("that's a sum"))
  expect paid.size == 16 and paid.sum() == 4_862_317.45
}

test "a dialog opens in the middle of the window" {
  tab = open_tab("/ports")
  tab.resize(1280, 800)
  tab.click("Add a port")
  wait(1s)
  box = tab.bounding_box(css("dialog"))
  expect box.y > 100.0 and box.y + box.height < 700.0
}

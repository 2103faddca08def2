import test_tabs { css }
import ./helpers { open_game }

with test_tabs

test "each tool shows its price" {
  tab = open_game()
  expect tab.texts(css(".tool small"))
    == ["6 sugar", "3 a leaf", "3 sugar", "1 a season", "free", "10 sugar", "free", "free", "free"]
}

test "all nine tools fit the screen, and their words fit them" {
  set_time_limit(120s)
  tab = open_game()
  for width in [320, 370, 390, 580, 645, 780, 840, 900, 1120, 1180, 1280] {
    tab.resize(width, 800)
    expect not tab.overflows_horizontally(css("html"))
    for tool in Tool.all {
      box = tab.bounding_box(css(".tool-{tool.name}"))
      expect box.x >= 0.0 and box.x + box.width <= F64(width)
      expect not tab.overflows_horizontally(css(".tool-{tool.name}"))
    }
  }
}

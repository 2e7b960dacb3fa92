test "the picture has the ring and a label for each large circle" {
  group = Group.whole(-1, 2, 2, 3)
  svg = picture(group, overview(group)).text()
  expect svg.starts_with("<svg ") and svg.ends_with("</svg>")
  expect svg.contains("cx='500' cy='500' r='480.77'")
  expect svg.count(">2</text>") == 2 and svg.count(">6</text>") == 4
}

test "a strip has two lines, and no labels unless it's whole" {
  group = Group.of_three(0.0, 0.0, 0.7)
  svg = picture(group, Window.around(Point { x: 0.0, y: 1.0 }, 20.0)).text()
  expect svg.count("<line ") == 2 and not svg.contains("<text")
}

test "the rose window has its hub and petals in the paper's color, and no labels" {
  picture = rose_window().text()
  expect picture.contains("cx='500' cy='500' r='480'") and not picture.contains("<text")
  expect picture.count("r='160' fill='{paper}'") == 7 and picture.count("<circle ") > 200
}

test "the chart has every shape and every sound" {
  chart = draw()
  expect Shape.all.all(shape => chart.count(">{shape.name}</text>") == 1)
  expect Sound.all.all(sound => chart.count(">{sound}</tspan>") == 1)
}

// The saved chart was checked by eye. To change a drawing, save the chart again and look at it.
const approved_chart: [u8] = embed "../examples/chart.svg"

test "the chart is the approved one" { expect approved_chart.utf8() == "{draw()}\n" }

// The views of the layer underneath, and of the soap.
import test_tabs { wait }
import ../test_helpers/pages { open_dish, point, use }
import ../test_helpers/pictures { count_near, is_milk, look, redraw }

with test_tabs

test "the other views show the dye that's underneath, and the soap" {
  set_time_limit(8m)
  tab = open_dish()
  tab.click("Blue")
  point(tab, -0.5, 0.3)
  tab.pointer_down()
  wait(300ms)
  tab.pointer_up()
  use(tab, "Swab", 0.4, -0.4)
  wait(500ms)

  // A drop spreads wider below than on top.
  redraw(tab)
  on_top = count_near(tab, -0.55, 0.35, color => color.r < 150)
  expect is_milk(look(tab, 0.3, -0.35))
  tab.click("Under")
  redraw(tab)
  expect count_near(tab, -0.55, 0.35, color => color.r < 150) > on_top + 5

  tab.click("Soap")
  redraw(tab)
  soapy = look(tab, 0.3, -0.35)
  expect soapy.g > soapy.r + 60 and soapy.g > soapy.b and is_milk(look(tab, -0.53, 0.33))
}

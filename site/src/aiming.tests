// Which line a balloon or a stone goes to, from any place on the map.
import test_tabs { css }
import ./player { free, hook, open_valley, tied_on }

with test_tabs

// In Fair 5, Cleo's rope passes 3 m from Ada's hook at 18 m. This is its nearest point.
const beside_adas_hook = (675.8, 470.2)

test "a stone goes on the rope that it's clicked or dragged onto, though a neighbor's hook is near" {
  set_time_limit(3m)
  tab = open_valley(1005, [(31, 38), (18, 47)][..each(2, 1)])
  (width, height) = each((1280, 800), (1920, 1000))
  tab.resize(width, height)
  is_dragged = each(false, true)
  if is_dragged {
    tab.hover("2 stones")
    tab.pointer_down()
  } else {
    tab.click("2 stones")
  }

  tab.point_at(css(".air"), beside_adas_hook.0, beside_adas_hook.1)
  if not is_dragged { tab.pointer_down() }
  tab.pointer_up()
  expect tied_on(tab) == ["cleo stone"] and free(tab) == ["Stone"]
}

test "a click on that hook itself ties the stone to the hook's line" {
  tab = open_valley(1005, [(31, 38), (18, 47)])
  (width, height) = each((1280, 800), (1920, 1000))
  tab.resize(width, height)
  tab.click("2 stones")
  tab.click(hook(18))
  expect tied_on(tab) == ["ada stone"] and free(tab) == ["Stone"]
}

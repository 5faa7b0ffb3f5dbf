// Playing on a touch screen, and what can be seen on it.
import test_tabs { BoundingBox, BrowserTab, css }
import ./people { open_as }
import ./player { held }
import ./recipes { Recipe }

// Opens deal 1 on a touch screen of this size, with the sound off.
pub fn open_phone(width: Int, height: Int) -> BrowserTab {
  tab = open_as("Ben", [])
  tab.add_touch_screen()
  tab.resize(width, height)
  tab.visit("/?deal=1")
  tab
}

// Adds a recipe's card to deal 1 by touch.
pub fn tap_card(tab: BrowserTab, recipe: Recipe, at: Int) {
  tab.tap(css(held(recipe.title(at))))
  tab.tap("Add to the {recipe.end(at).name} end")
}

pub fn is_in_sight(box: BoundingBox, width: Int, height: Int) -> Bool {
  // The browser scrolls by whole pixels, and lays out by parts of one.
  box.x > -1.0
    and box.y > -1.0
    and box.x + box.width < F64(width + 1)
    and box.y + box.height < F64(height + 1)
}

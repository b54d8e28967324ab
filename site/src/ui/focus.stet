// The two ways to give the big button the focus.
import browser

pub fn big_button_and_scroll_to_it() { Window.focus("cheer") }

pub fn big_button_without_scrolling() {
  if document.get_element_by_id("cheer") is some(button) { button.focus(prevent_scroll: true) }
}

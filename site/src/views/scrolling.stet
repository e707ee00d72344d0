import browser

// Scrolls a row until one of its items shows, clear of the pixels that are `covered` at its left.
// `Window.scroll_into_view` would also scroll the page up or down, which moves the score.
pub fn reveal_sideways(row_selector: Str, item_selector: Str, covered: F64 = 0.0) {
  row = document.query_selector(row_selector) else return
  item = row.query_selector(item_selector) else return
  (outer, inner) = (row.get_bounding_client_rect(), item.get_bounding_client_rect())
  left = outer.left + covered
  if inner.left < left { row.scroll_by(left: (inner.left - left).floor()) }
  if inner.right > outer.right { row.scroll_by(left: (inner.right - outer.right).ceil()) }
}

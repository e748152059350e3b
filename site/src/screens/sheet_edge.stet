// Whether a sheet has rows below its edge. That has to be said, since it may end just between two
// rows, and many browsers hide their scroll bars.
import browser

// A few pixels below the edge are only a row's padding.
const slack = 4.0

// The sheet calls `watch` when it appears, and `set_hidden` when it's scrolled.
pub helper watcher() {
  var hidden_pixels = 0.0
  pub live has_more_below = @hidden_pixels > slack

  pub fn set_hidden(pixels: F64) { @hidden_pixels = pixels }

  pub fn watch(sheet: HTMLElement) {
    observer = ResizeObserver(
      _ => set_hidden(F64(sheet.scroll_height - sheet.client_height) - sheet.scroll_top)
    )
    observer.observe(sheet)
    if sheet.query_selector("table") is some(rows) { observer.observe(rows) }
  }
}

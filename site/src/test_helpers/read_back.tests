// Helpers that read back what the page shows.
import test_tabs { BrowserTab, css }

// Returns the percentage that an element's style gives a property, such as "left".
pub fn percent(tab: BrowserTab, selector: Str, property: Str) -> F64 {
  style = tab.attribute(css(selector), "style") else panic("{selector} has no style")
  (_, some(rest)) = style.cut_text("{property}:") else panic("{selector} has no {property}")
  rest.cut('%').0.trim().to_float() else panic("{property} isn't a percentage")
}

// Returns the points of a path that's made of M and L steps, with y counted upward.
pub fn points(tab: BrowserTab, selector: Str) -> List<(F64, F64)> {
  path = tab.attribute(css(selector), "d") else panic("{selector} has no path")
  path[1..].split('L').list().map(step => {
    (x, some(y)) = step.cut(' ') else panic("a point has two numbers")
    (x.to_float() else panic("x is a number"), -(y.to_float() else panic("y is a number")))
  })
}

// Steps down the large chart to one of the augers' machines, and returns what the chart says of it.
pub fn readout_of(tab: BrowserTab, serial: Str) -> Text {
  tab.focus(css(".probe"))
  for _ in 0..=100 {
    if tab.texts(css(".readout b")) is [text] and text.starts_with(serial) { return text }
    tab.press("down")
  }

  panic("the machine is further down the chart")
}

// Opens such a machine's record, and returns its auger's state and withdrawn claims.
pub fn record_of(tab: BrowserTab, serial: Str) -> List<Text> {
  _ = readout_of(tab, serial)
  tab.press("enter")
  expect tab.texts(css(".record h2")) == ["Machine {serial}"]
  lines = tab.texts(css(".record .state")) + tab.texts(css(".record .withdrawn"))
  tab.press("escape")
  lines
}

// Helpers that read figures back from the page's drawings.
import test_tabs { BrowserTab, css }

// Returns the percentage that an element's style gives a property, such as "left".
pub fn percent(tab: BrowserTab, selector: Str, property: Str) -> F64 {
  style = tab.attribute(css(selector), "style") else panic("{selector} has no style")
  (_, some(rest)) = style.cut_text("{property}:") else panic("{selector} has no {property}")
  rest.cut('%').0.trim().to_float() else panic("{property} isn't a percentage")
}

// Returns the points of a path that's made of M and L steps, with y counted upward.
pub fn points(tab: BrowserTab, selector: Str) -> List<(F64, F64)> {
  path = tab.attribute(css(selector), "d") else panic("{selector} has no path")
  path[1..].split('L').list().map(step => {
    (x, some(y)) = step.cut(' ') else panic("a point has two numbers")
    (x.to_float() else panic("x is a number"), -(y.to_float() else panic("y is a number")))
  })
}

import test_tabs { BrowserTab, css }

pub fn click_plot(tab: BrowserTab, name: Str) { tab.click(css("#plot-{name}")) }

pub fn plant(tab: BrowserTab, tool: Str, name: Str) {
  tab.click(tool)
  click_plot(tab, name)
}

// What the page says is on a plot.
pub fn piece_on(tab: BrowserTab, name: Str) -> Text {
  label = tab.attribute(css("#plot-{name}"), "aria-label") else panic("the plot has no label")
  label.strip_prefix("{name}: ") else panic("the plot's label has another form")
}

pub fn finish_year(tab: BrowserTab) { tab.click("Run the year") }

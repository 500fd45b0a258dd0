import test_tabs { BrowserTab, css, open_tab }

// River 0 of the first leg has reefs at 50, 90, 130, 170 and 210 meters.
pub fn afloat() -> BrowserTab {
  tab = open_tab("/")
  tab.set_frame_rate(10)
  tab.click("Push off")
  tab
}

pub fn meters_left(tab: BrowserTab) -> Int {
  tab.texts(css(".progress p"))[0].cut(' ').0.to_int() else panic("no distance is shown")
}

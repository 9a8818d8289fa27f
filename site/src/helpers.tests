import test_tabs { BrowserTab, css }

pub fn slab_count(tab: BrowserTab) -> Int { tab.count(css(".slab")) }

pub fn has_slab_at(tab: BrowserTab, x: Int, y: Int) -> Bool {
  tab.count(css(".slab[transform='translate({x} {y})']")) == 1
}

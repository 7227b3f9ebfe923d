// How the page tests open the page and read it. The commutes that they open it with are in
// round_prices.tests and example_prices.tests.
import json
import test_tabs { BrowserTab, css, open_blank_tab }
import ./commute { Commute }

pub const amount_field = "Smallest saving worth the bother"

pub fn open_with(saved: Commute) -> BrowserTab { open_with_text(json.encode(saved)) }

pub fn open_with_text(saved: Str) -> BrowserTab {
  tab = open_blank_tab()
  tab.store(:local, "commute", saved)
  tab.visit("/")
  tab
}

pub fn text_of(tab: BrowserTab, selector: Str) -> Text { tab.texts(css(selector)).join(" | ") }

pub fn total(tab: BrowserTab) -> Text { text_of(tab, ".total, .trips") }

pub fn day(text: Str) -> Text { css(".day[data-date='{text}']") }

// The line about her pass, the headline and the total.
pub fn answer(tab: BrowserTab) -> Text { text_of(tab, ".ticket .held-pass, .ticket h2, .total") }

// What the answer warns her of, apart from made-up spells and how far to plan.
pub fn cautions(tab: BrowserTab) -> Text { text_of(tab, ".ticket .caution") }

import json
import test_tabs { css, open_tab }
import ./testing/page { table_row, use_export, use_worked_scan }
import ./testing/scans { high_export_with, mixed_export, pair_export }

with test_tabs

test "a scan and its settings outlast a reload" {
  tab = open_tab("/")
  use_worked_scan(tab)
  tab.type("Noise threshold", "7.5")
  before = tab.screen()
  tab.reload()
  expect tab.screen() == before and tab.value("Noise threshold") == "7.5"
}

test "two tabs keep each other's changes" {
  (first, second) = (open_tab("/"), open_tab("/"))
  use_worked_scan(first)
  second.click("Use angle correction")
  first.type("Noise threshold", "9.5")
  expect table_row(first, 1)[1] == "28.442" and table_row(second, 1) == table_row(first, 1)
  expect second.value("Noise threshold") == "9.5"
}

test "the page still works when nothing can be saved" {
  tab = open_tab("/")
  tab.set_storage_full(true)
  use_worked_scan(tab)
  tab.click("Lompoul sand")
  tab.click("My scan")
  expect table_row(tab, 1)[1..4] == ["28.600", "3.1186", "1000"]
}

test "a saved scan that's damaged gives way to a practice scan" {
  tab = open_tab("/")
  use_worked_scan(tab)
  tab.store(:local, "powder.source", each(`{"name":"x","text":"1 2"}`, "rubbish"))
  tab.reload()
  expect tab.texts(css("#raw dd"))[0] == "3001" and not tab.is_visible("My scan")
}

// As the page wrote it before it had Kα₂ stripping.
const earlier_bench = `{"sample":null,"for_practice":{`
  + `"spikes":{"is_on":true,"window":7,"cutoff":6.0},"background":{"is_on":true,"window":3.0},`
  + `"smoothing":{"is_on":true,"smoother":"savitzky_golay","window":11},`
  + `"peaks":{"is_on":true,"threshold":3.0,"gap":0.16},`
  + `"correction":{"is_on":true,"standard":"silicon","other_angle":28.442,"tolerance":0.40},`
  + `"tube":"copper","other_wavelength":1.540600},"for_own":{`
  + `"spikes":{"is_on":true,"window":7,"cutoff":6.0},"background":{"is_on":true,"window":3.0},`
  + `"smoothing":{"is_on":true,"smoother":"savitzky_golay","window":15},`
  + `"peaks":{"is_on":true,"threshold":3.0,"gap":0.16},`
  + `"correction":{"is_on":false,"standard":"silicon","other_angle":28.442,"tolerance":0.40},`
  + `"tube":"cobalt","other_wavelength":1.540600}}`

test "a scan that was saved before stripping came opens as it was, and then keeps that step too" {
  set_time_limit(120s)
  tab = open_tab("/")
  tab.store(:local, "powder.source", `{"name":"My scan","text":` + json.encode(pair_export()) + `}`)
  tab.store(:local, "powder.bench", earlier_bench)
  tab.reload()
  expect tab.value("Smoothing window") == "15" and tab.value("X-ray tube") == "cobalt"
  expect not tab.is_checked("Use Kα₂ stripping")
  expect tab.texts(css(".tally")) == ["→ 2 peaks"]
  expect table_row(tab, 1) == ["1", "69.129", "1.5767", "1360", "100.0", "0.18", "69.129"]
  expect table_row(tab, 2) == ["2", "69.336", "1.5726", "649", "47.7", "", "69.336"]

  tab.click("Use Kα₂ stripping")
  tab.type("Ratio of Kα₂ to Kα₁", "0.45")
  tab.reload()
  expect tab.is_checked("Use Kα₂ stripping") and tab.value("Ratio of Kα₂ to Kα₁") == "0.45"
  use_export(tab, high_export_with([]))
  expect tab.texts(css(".tally")) == ["→ 0 peaks"]
  expect tab.is_checked("Use Kα₂ stripping") and tab.value("Ratio of Kα₂ to Kα₁") == "0.45"
}

// As the page wrote it before heights could be taken before smoothing.
const bench_without_box = `{"sample":null,"for_practice":{`
  + `"spikes":{"is_on":true,"window":7,"cutoff":6.0},"background":{"is_on":true,"window":3.0},`
  + `"stripping":{"is_on":false,"ratio":0.50,"other_alpha2":1.544400},`
  + `"smoothing":{"is_on":true,"smoother":"savitzky_golay","window":11},`
  + `"peaks":{"is_on":true,"threshold":3.0,"gap":0.16},`
  + `"correction":{"is_on":true,"standard":"silicon","other_angle":28.442,"tolerance":0.40},`
  + `"tube":"copper","other_wavelength":1.540600},"for_own":{`
  + `"spikes":{"is_on":true,"window":7,"cutoff":6.0},"background":{"is_on":true,"window":3.0},`
  + `"stripping":{"is_on":false,"ratio":0.50,"other_alpha2":1.544400},`
  + `"smoothing":{"is_on":true,"smoother":"savitzky_golay","window":15},`
  + `"peaks":{"is_on":true,"threshold":3.0,"gap":0.16},`
  + `"correction":{"is_on":false,"standard":"silicon","other_angle":28.442,"tolerance":0.40},`
  + `"tube":"copper","other_wavelength":1.540600}}`

test "a scan that was saved before the heights' box came opens with it clear, and keeps a tick" {
  set_time_limit(120s)
  box = "Take heights before smoothing"
  tab = open_tab("/")
  tab.store(
    :local,
    "powder.source",
    `{"name":"My scan","text":` + json.encode(mixed_export()) + `}`,
  )
  tab.store(:local, "powder.bench", bench_without_box)
  tab.reload()
  expect tab.value("Smoothing window") == "15" and not tab.is_checked(box)
  expect table_row(tab, 1)[3] == "1393" and table_row(tab, 2)[3] == "1773"

  tab.click(box)
  expect table_row(tab, 1)[3] == "2003" and table_row(tab, 2)[3] == "1803"
  tab.reload()
  expect tab.value("Smoothing window") == "15" and tab.is_checked(box)
  expect table_row(tab, 1)[3] == "2003" and table_row(tab, 2)[3] == "1803"
}

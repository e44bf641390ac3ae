import test_tabs { css, open_tab }
import ./worked_scan { table_row, use_worked_scan }

with test_tabs

test "a scan and its settings outlast a reload" {
  tab = open_tab("/")
  use_worked_scan(tab)
  tab.type("Noise threshold", "7.5")
  before = tab.screen()
  tab.reload()
  expect tab.screen() == before and tab.value("Noise threshold") == "7.5"
}

test "two tabs keep each other's changes" {
  (first, second) = (open_tab("/"), open_tab("/"))
  use_worked_scan(first)
  second.click("Use angle correction")
  first.type("Noise threshold", "9.5")
  expect table_row(first, 1)[1] == "28.442" and table_row(second, 1) == table_row(first, 1)
  expect second.value("Noise threshold") == "9.5"
}

test "the page still works when nothing can be saved" {
  tab = open_tab("/")
  tab.set_storage_full(true)
  use_worked_scan(tab)
  tab.click("Lompoul sand")
  tab.click("My scan")
  expect table_row(tab, 1)[1..4] == ["28.600", "3.1186", "1000"]
}

test "a saved scan that's damaged gives way to a practice scan" {
  tab = open_tab("/")
  use_worked_scan(tab)
  tab.store(:local, "powder.source", each(`{"name":"x","text":"1 2"}`, "rubbish"))
  tab.reload()
  expect tab.texts(css("#raw dd"))[0] == "3001" and not tab.is_visible("My scan")
}

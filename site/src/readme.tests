// The example in README.md, with its export and its table read from that file.
import test_tabs { css, open_tab }
import ./testing/page { table_row }

const readme: Str = embed "../../README.md"

test "the README's example runs as shown" with test_tabs {
  set_time_limit(120s)
  (pasted, _) = (try readme.cut_text("```text\n").1).cut_text("```")
  tab = open_tab("/")
  tab.click("Paste your scan")
  tab.paste("Export", pasted)
  tab.click("Use this scan")
  expect tab.is_visible("2 lines set aside")
  expect tab.has_text(css("#smoothing .warning"), "lost 16% of its height")

  tab.type("Smoothing window", "5")
  tab.click("Use angle correction")
  expect tab.count(css(".warning")) == 0 and tab.texts(css(".tally")) == ["→ 1 peak"]
  expect readme.contains("\n| {table_row(tab, 1).join(" | ")} |\n")
}

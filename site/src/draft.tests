import test_tabs { BrowserTab, css }
import ./samples { four_questions, thirteen }
import ./student { open_explore, set_draft, slide }

with test_tabs

fn add(tab: BrowserTab, crossings: Str, way: Str) {
  slide(tab, crossings)
  tab.click("Add it to {way}")
}

fn tasks(tab: BrowserTab) -> List<Text> { tab.texts(css(".draft .task")) }
fn notices(tab: BrowserTab) -> List<Text> { tab.texts(css(".draft .notice")) }

test "a draft is put in order, survives a reload, and refuses a parallel plane" {
  set_time_limit(120s)
  tab = open_explore()
  add(tab, "2/3 -1 inf", "name")
  add(tab, "inf 1 1/2", "build")
  add(tab, "1 -1/2 1", "build")
  add(tab, "1/2 1/3 1", "name")
  tab.focus(css(".draft li:nth-child(2) > button"))
  for key in ["space", "down", "down", "space"] { tab.press(key) }
  tab.reload()
  tab.click("Explore")
  expect tasks(tab)
    == ["1. Name 2/3, −1, ∞", "2. Build (1 −2 1)", "3. Name 1/2, 1/3, 1", "4. Build (0 1 2)"]
  tab.click("Copy link")
  link = tab.copied() else panic("nothing was copied")
  expect link.starts_with("http") and link.ends_with("/?sheet={four_questions}")
  expect tab.is_visible("Copied.") and tab.value("The worksheet’s link") == link

  add(tab, "-1/3 1/2 inf", each("name", "build"))
  expect notices(tab) == ["Not added, since it’s parallel to question 1."] and tasks(tab).size == 4
  tab.click("Remove question 1")
  expect notices(tab).is_empty() and not tab.is_visible("Copied.")
  tab.click("Add it to name")
  expect tasks(tab)
    == ["1. Build (1 −2 1)", "2. Name 1/2, 1/3, 1", "3. Build (0 1 2)", "4. Name −1/3, 1/2, ∞"]
}

test "a plane is added just where a link could set it, and an empty draft has no link" {
  tab = open_explore()
  (crossings, way) = each(("2 -1 inf", "name"), ("1 1 1", "build"), ("1/3 3 1", "build"))
  add(tab, crossings, way)
  expect notices(tab) == ["Not added, since this plane can’t be asked that way."]
  expect tasks(tab).is_empty() and not tab.is_visible("Copy link")
  slide(tab, "0 1 1")
  expect tab.is_disabled("Add it to name") and notices(tab).is_empty()
  add(tab, "2 -1 inf", "build")
  expect tab.value("The worksheet’s link").ends_with("?sheet=b1,-2,0")
}

test "a twelfth question is added, and a thirteenth is refused" {
  tab = open_explore()
  set_draft(tab, thirteen[..11])
  add(tab, "1 1 1", "name")
  add(tab, "1/2 1 inf", "build")
  expect tasks(tab).size == 12
  expect notices(tab) == ["Not added, since a worksheet has at most 12 questions."]
}

test "two tabs add to one draft" {
  (first, second) = (open_explore(), open_explore())
  add(first, "1 1 1", "name")
  add(second, "1 1 inf", "build")
  add(first, "-1 -1 inf", "name")
  expect tasks(first) == ["1. Name 1, 1, 1", "2. Build (1 1 0)"] and tasks(second) == tasks(first)
  expect notices(first) == ["Not added, since it’s parallel to question 2."]
}

// A link that sets no question gets a picked one in its place, and the page says so.
import test_tabs { BrowserTab, css, open_tab }
import ./second_press { Layout }
import ./student { NoLayout, open_with, pips, says_repeat }

with test_tabs, Layout = NoLayout {}

fn says_unaskable(tab: BrowserTab) -> Bool {
  tab.is_visible("The link’s plane can’t be asked, so this is another.")
}

test "a link that can't be asked says so, until the next question opens" {
  query = each("build=1,1,1", "build=2,2,0", "name=2,1,1", "name=0,1,1", "name=abc")
  tab = open_tab("/?{query}")
  expect says_unaskable(tab) and tab.is_visible("Question 1") and tab.is_visible("Check")
  tab.click("Show me")
  expect says_unaskable(tab)
  tab.click("Next plane")
  expect not says_unaskable(tab)
  tab.reload()
  expect not says_unaskable(tab)
}

test "so does one that's empty or garbled" {
  expect says_unaskable(open_tab(each("/?name=", "/?build", "/?name=%FF,%", "/?name=x&build=y")))
}

test "there's no such notice if the address sets a question, or doesn't try to" {
  tab = open_tab(each("/?build=1,-2,0", "/?lang=fr", "/", "/?rename=1", "/?name=x&build=1,-2,0"))
  expect tab.count(css("h2")) == 1 and tab.count(css(".link-note")) == 0
}

test "the question in its place counts as a picked one, though the Record has its plane" {
  tab = open_with([1, 4, 4, 4, 4], "/?build=1,1,1")
  tab.store(:local, "crystal-log", student.record_of(student.indices_shown(tab)))
  student.solve(tab)
  expect pips(tab)[0] == 2 and says_unaskable(tab) and not says_repeat(tab)
}

test "the notice follows a change of language" {
  tab = open_tab("/?build=1,1,1")
  tab.click("Français")
  expect tab.texts(css(".link-note"))
    == ["Le plan de ce lien ne peut pas être proposé. En voici un autre."]
}

type Visit = to_unaskable | to_askable | show_me | next | back | reload
type Visits = List<Visit> where it.size <= 5

fn expect_no_silent_swap(visits: [Visit]) {
  tab = open_tab("/?build=1,1,1")
  var steps_back = 0
  for visit in visits {
    address = tab.address()
    match visit {
      :to_unaskable => tab.visit("/?name=1,1")
      :to_askable => {
        tab.click("Explore")
        tab.click("Set it as a plane to name")
      }
      :show_me | :next => {
        if tab.is_visible("Show me") { tab.click("Show me") }
        if visit == :next { tab.click("Next plane") }
      }
      :back => if steps_back > 0 {
        tab.back()
        steps_back -= 1
      }
      :reload => tab.reload()
    }

    if visit is :to_unaskable | :to_askable and tab.address() != address { steps_back += 1 }
    if tab.address() is "/?build=1,1,1" | "/?name=1,1" {
      expect says_unaskable(tab) and tab.is_visible("Check")
    } else if visit is :to_askable | :next | :reload {
      expect not says_unaskable(tab)
    }
  }
}

test "an address that can't be asked always says so, however it's reached" (visits: Visits) {
  set_time_limit(120s)
  expect_no_silent_swap(visits)
}

test "Back to such an address replaces the question that another link set" {
  expect_no_silent_swap([:to_askable, :back, :next])
}

import test_tabs { css, open_tab, wait }
import ./second_press { Layout }
import ./student { NoLayout, answer, open_explore, slide, verdict }

with test_tabs, Layout = NoLayout {}

test "the indices and their working follow the crossings" {
  tab = open_explore()
  slide(tab, "2 -3 inf")
  expect tab.texts(css("h2")) == ["(3 −2 0)"]
  expect tab.texts(css(".summary div"))
    == ["Crossings 2 −3 ∞", "Reciprocals 1/2 −1/3 0", "Indices (× 6) 3 −2 0"]
  slide(tab, "2 0 inf")
  expect tab.texts(css("h2")) == ["No plane"] and tab.count(css(".summary")) == 0
}

test "a classic plane can be picked, and shown with its family" {
  tab = open_explore()
  tab.click("(2 1 0)")
  wait(1s)
  expect tab.texts(css(".handle")) == ["1/2", "1", "∞"] and tab.count(css(".sibling")) == 0
  tab.click("Show its parallel family")
  expect tab.count(css(".sibling")) == 1
}

test "a link sets the plane as a question" {
  tab = open_explore()
  slide(tab, "1 -1/3 inf")
  tab.click("Set it as a plane to name")
  answer(tab, "1 -3 0")
  expect verdict(tab) == "Right: (1 −3 0)"
  expect tab.texts(css(".summary div"))
    == ["Crossings 1 −1/3 ∞", "Reciprocals 1 −3 0", "Indices 1 −3 0"]

  tab.click("Explore")
  slide(tab, "2 -3 inf")
  expect not tab.is_visible("Set it as a plane to name")
  tab.click("Set it as a plane to build")
  expect tab.texts(css("h2")) == ["Build the plane (3 −2 0)"]
}

test "a link to the open question goes back to it, with what's been typed" {
  tab = open_explore()
  tab.click("Set it as a plane to name")
  tab.type("h", "2")
  tab.click("Explore")
  tab.click("Set it as a plane to name")
  expect tab.texts(css("h2")) == ["Name this plane"] and tab.value("h") == "2"
}

test "so does a link to build it, though that plane is only parallel to Explore's" {
  tab = open_explore()
  tab.click("Set it as a plane to build")
  tab.click("Explore")
  tab.click("Set it as a plane to build")
  expect tab.texts(css("h2")) == ["Build the plane (2 3 2)"]
}

type Visit = to_name | to_build | show_me | back | reload
type Visits = List<Visit> where it.size <= 5

test "a link always shows its question unanswered, whatever came before" (visits: Visits) {
  set_time_limit(120s)
  tab = open_tab("/")
  var steps_back = 0
  for visit in visits {
    match visit {
      :to_name | :to_build => {
        address = tab.address()
        tab.click("Explore")
        tab.click("Set it as a plane to {if visit == :to_name { "name" } else { "build" }}")
        expect tab.is_visible("Check")
        expect tab.texts(css(".step-crossings .line"))
          == if visit == :to_name { ["a 1", "b 2/3", "c 1"] } else { ["a 1/2", "b 1/3", "c 1/2"] }

        if tab.address() != address { steps_back += 1 }
      }
      :show_me => if tab.is_visible("Show me") { tab.click("Show me") }
      :back => if steps_back > 0 {
        tab.back()
        steps_back -= 1
      }
      :reload => tab.reload()
    }
  }
}

test "a half-finished answer is still there after exploring" {
  tab = open_tab("/")
  tab.type("k", "-2")
  tab.click("Explore")
  tab.click("Practice")
  expect tab.value("k") == "-2"
}

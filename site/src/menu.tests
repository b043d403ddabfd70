import test_tabs { BrowserTab, css, open_tab, role, wait }
import ./helpers/page { number_in, started, started_on_a_phone }

with test_tabs

test "the mineral that's chosen is the one that grows" {
  (title, seconds) = each(("Emerald", 59), ("Sapphire", 50))
  tab = open_tab("/")
  expect tab.is_checked("Ice")
  tab.click(title)
  tab.click("Start the rain")
  expect number_in(tab, role(:timer)) == seconds
}

test "a link can choose the mineral, and a garbled one is harmless" {
  expect open_tab("/?mineral=emerald&rain=-9223372036854775808").is_checked("Emerald")
  tab = started(address: "/?mineral=cheese&rain=99999999999999999999")
  expect number_in(tab, role(:timer)) == 66
}

test "giving up a round of a friend's rain keeps that rain" {
  set_time_limit(120s)
  tab = started("/?mineral=ice&rain=41")
  wait(5s)
  tab.click("Pause")
  tab.click("Give up")
  tab.click("Start the rain")
  expect link_at_the_end(tab).ends_with("/?mineral=ice&rain=41")
  expect number_in(tab, css("#score")) == 380
}

fn named_rain(tab: BrowserTab) -> List<Text> { tab.texts(css("#linked-rain b")) }

test "the menu names the rain of a link, and no other" {
  expect named_rain(open_tab("/?mineral=ice&rain=41")) == ["Rain 41"]
  for address in ["/", "/?mineral=ice", "/?rain=", "/?rain=4x1", "/?rain=99999999999999999999"] {
    expect named_rain(open_tab(address)).is_empty()
  }
}

// Each route is the buttons that are pressed during and after a round of the link's rain.
test "by every way back to the menu, it names the link's rain just if that's the one it starts" {
  set_time_limit(240s)
  (route, keeps_it) = each(
    ("Give up", true),
    ("Give up,Start the rain,Give up,Emerald", true),
    ("Same rain again,Give up", true),
    ("Grow another,Give up", false),
    ("Choose another mineral", false),
    ("Choose another mineral,Start the rain,Give up", false),
  )
  tab = started_on_a_phone()
  for button in route.split(',') {
    if button is "Same rain again" | "Grow another" | "Choose another mineral" { wait(70s) }
    if button == "Give up" { tab.click("Pause") }
    tab.click(button)
  }

  named = named_rain(tab)
  tab.click("Play")
  expect link_at_the_end(tab).ends_with("&rain=41") == keeps_it
  expect if keeps_it { named == ["Rain 41"] } else { named.is_empty() }
}

test "giving up any other round brings a new rain" {
  set_time_limit(120s)
  tab = started("/")
  first = link_at_the_end(tab)
  for button in ["Same rain again", "Pause", "Give up", "Start the rain"] { tab.click(button) }
  expect link_at_the_end(tab) != first
}

fn link_at_the_end(tab: BrowserTab) -> Text {
  wait(70s)
  tab.click("Challenge a friend")
  tab.copied() else panic("no link was copied")
}

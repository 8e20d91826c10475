// Looking at another tab changes nothing that's being typed. A page test's `hide` leaves the focus
// where it is, so site/test/switching.mjs tries a real switch too.
import test_tabs { BrowserTab, css, open_tab }
import ./helpers {
  blocker_titles, each_match, fill, five_officers, in_card, instruction_headings, open_draft,
  open_instructions, saved_draft, two_bands,
}
import ./rules/draft { Draft }

with test_tabs

fn look_away(tab: BrowserTab) {
  tab.hide()
  tab.show()
}

// Adds to what's in the field that has the focus.
fn go_on(tab: BrowserTab, keys: Str) {
  for key in keys.chars {
    tab.press(if key == ' ' { "space" } else { "{key}" })
  }
}

test "a space that's typed before a look at another tab is still there after it" {
  var draft = five_officers()
  draft.details.home_island = ""
  for edit officer in draft.committee.officers { officer.island = "Selkie Holm" }
  tab = open_draft(draft, "Officers")
  tab.type("Cooperative", "Yasawa ")
  tab.hide()
  expect saved_draft(tab).details.cooperative == "Yasawa"
  tab.show()
  go_on(tab, "Fishers")
  for (field, start, rest) in [
    ("Home island", "Selkie ", "Holm"), ("Account number", "12 ", "34"),
  ] {
    tab.type(field, start)
    look_away(tab)
    go_on(tab, rest)
  }

  tab.click("Mandate")
  expect tab.texts(css(".document > header :is(h2, dd)")).filter(it => it != "")
    == ["Yasawa Fishers", "12 34"]
  expect tab.texts(css(".summary .badge")) == ["Ready for the branch"]
}

fn split_at_500() -> Draft {
  var draft = five_officers()
  draft.instructions = two_bands([:anyone, :anyone], 500, [:anyone, :anyone]).instructions
  draft.instructions[1].limits.start = :from
  draft.instructions[1].limits.low = 501
  draft
}

test "a limit is finished after a look at another tab, and is only refused if it's left unfinished" {
  (start, rest, limit, complaints) =
    each(("1500", "0", 15_000, 0), ("1,", "500", 1_500, 0), ("1,", "", 500, 1))
  tab = open_draft(split_at_500(), "Instructions")
  tab.type(in_card(1, "Upper limit"), start)
  look_away(tab)
  expect tab.count(css(".toast")) == 0
  go_on(tab, rest)
  tab.press("tab")
  expect saved_draft(tab).instructions[0].limits.high == limit
  expect tab.value(in_card(1, "Upper limit")) == limit.with_commas()
  expect tab.count(css(".toast"), showing: "wasn't entered") == complaints
}

// Among them they make amounts, halves of amounts, and new spellings of both islands.
const bursts: List<Text> = ["1", "500", ",", " ", "NAVITI", "waya"]

type Burst = Int where 0 <= it <= 5
type Keys = more(Burst) | instead(Burst) | backspace
type Typing = List<Keys> where 1 <= it.size <= 4
type Ending = tab | enter | close

test "in any field, the same keys enter the same thing with and without looks at another tab" (
  is_limit: Bool,
  which: u8,
  typing: Typing,
  ending: Ending,
) {
  set_time_limit(120s)
  step = if is_limit { "Instructions" } else { "Officers" }
  var draft = split_at_500()
  draft.committee.officers[1].island = "Waya"
  steady = open_draft(draft, step, browser: "steady")
  restless = open_draft(draft, step, browser: "restless")
  fields = each_match(steady, ".pages", "input:not([type=checkbox])")
  field = fields[which % fields.size]
  for keys in typing {
    for tab in [steady, restless] {
      match keys {
        :more(burst) => {
          tab.press_in(field, "end")
          go_on(tab, bursts[burst])
        }
        :instead(burst) => tab.type(field, bursts[burst])
        :backspace => for key in ["end", "backspace"] { tab.press_in(field, key) }
      }
    }

    look_away(restless)
    expect restless.screen() == steady.screen()
  }

  for tab in [steady, restless] {
    if ending == :close { tab.close() } else { tab.press(ending.name) }
  }

  if ending != :close { expect restless.screen() == steady.screen() }
  expect saved_draft(open_tab("/", browser: "restless"))
    == saved_draft(open_tab("/", browser: "steady"))
  if ending != :close and steady.is_enabled("Undo") {
    for tab in [steady, restless] { tab.click("Undo") }
    expect saved_draft(restless) == saved_draft(steady) and restless.is_disabled("Undo")
  }
}

test "typing that's saved unfinished changes nothing on the form until it's reloaded" {
  tab = open_draft(split_at_500(), "Instructions")
  tab.type(in_card(1, "Upper limit"), "300")
  look_away(tab)
  expect instruction_headings(tab)[0] == "$1 to $500"
  expect tab.is_visible("Ready for the branch") and tab.is_disabled("Undo")
  tab.reload()
  expect blocker_titles(tab) == ["Nothing covers $301 to $500"]
}

test "typing that's saved unfinished gives way to what's typed after it" {
  tab = open_draft(split_at_500(), "Instructions")
  tab.type(in_card(1, "Upper limit"), "300")
  tab.hide()
  expect saved_draft(tab).instructions[0].limits.high == 300
  tab.show()
  go_on(tab, ",")
  if each(true, false) { tab.hide() } else { tab.press("enter") }
  expect saved_draft(tab) == split_at_500()
}

test "unfinished typing erases nothing that another tab of the form does meanwhile" {
  (first, second) = (open_draft(split_at_500(), "Officers"), open_tab("/"))
  first.type("Cooperative", "Reef ")
  first.hide()
  fill(second, "Cooperative", "Lau Fishers")
  fill(second, "Bank", "Harbour Savings")
  comes_back = each(true, false)
  if comes_back {
    first.show()
    go_on(first, "Fishers")
    first.press("enter")
  } else {
    first.close()
  }

  details = saved_draft(second).details
  expect details.bank == "Harbour Savings"
  expect details.cooperative == if comes_back { "Reef Fishers" } else { "Lau Fishers" }
}

test "an account number that's still being typed isn't lost at a reload" {
  tab = open_tab("/")
  tab.type("Account number", "7700 1234")
  tab.reload()
  expect tab.value("Account number") == "7700 1234"
}

test "a limit that's typed and left is kept when another part of the form is opened" {
  tab = open_instructions()
  tab.type(in_card(1, "Upper limit"), "300")
  tab.click("Officers")
  tab.click("Instructions")
  expect instruction_headings(tab)[0] == "£1 to £299"
}

test "what's typed in any field is saved as Enter would save it, however the page is left" {
  set_time_limit(120s)
  (step, field_count) = each(("Officers", 5), ("Instructions", 7))
  leaving = each("reload", "close", "hide")
  (entering, watching) = (open_tab("/", browser: "another"), open_tab("/"))

  // The example's notice goes at the first change, which would move the fields.
  for tab in [entering, watching] { fill(tab, "Bank", "Harbour Savings") }
  entering.click(step)
  fields = each_match(entering, ".pages", "input:not([type=checkbox])")
  expect fields.size == field_count
  for at, field in fields {
    fill(entering, field, "{700 + at}")
    tab = open_tab("/")
    tab.click(step)
    tab.type(field, "{700 + at}")
    match leaving {
      "reload" => tab.reload()
      "close" => tab.close()
      else => tab.hide()
    }

    expect saved_draft(watching) == saved_draft(entering)
    if leaving != "close" { tab.close() }
  }
}

// An island or an office is one thing, however it's spelled.
import test_tabs { css, open_tab }
import ./helpers {
  add_officer, chair, fill, five_officers, naviti, officer, open_draft, open_saved_or_file,
  saved_draft, with_aside,
}
import ./rules/committee { Name }
import ./rules/draft { Draft }

with test_tabs

fn vavau() -> Draft {
  var draft = naviti([[chair, :office("Fishers’ delegate")]])
  draft.details.home_island = "Vava’u"
  draft.committee.officers = [
    officer("Ana", "Chair", "Vava'u"),
    officer("Bo", "Fishers' delegate", "Vava’u"),
    officer("Cal", "Fishers’ delegate", "vava'u"),
  ]

  draft
}

test "a saved draft or a file with several spellings has one island and one office" {
  is_saved = each(true, false)
  tab = open_saved_or_file(vavau(), is_saved)
  for _ in 0..2 {
    expect tab.texts(css(".island h3")) == ["Vava'u Home"] and tab.value("Home island") == "Vava'u"
    tab.click("Mandate")
    expect tab.texts(css(".summary .badge")) == ["Ready for the branch"]
    expect tab.texts(css(".band .groups li")) == ["Ana + Bo", "Ana + Cal"]
    expect tab.texts(css(".rule")) == ["Signed by the Chair plus any Fishers' delegate."]
    expect tab.texts(css(".signatories td:nth-child(3)")) == ["Vava'u", "Vava'u", "Vava'u"]
    expect not tab.has_text(css(".document"), "’")

    tab.click("Officers")
    tab.click("Change Cal")
    tab.click("Save")
    expect tab.is_disabled("Undo") == is_saved
  }
}

test "a usual office isn't offered as vacant while someone has it in another spelling" {
  var draft = naviti([[chair]])
  draft.committee.officers[0].offices = ["CHAIR"]
  tab = open_draft(draft, "Instructions")
  expect tab.texts(css(".seat option")).filter(it => it.lower_ascii().contains("the chair"))
    == ["the CHAIR"]
}

fn selkie_holm(island: Name = "Selkie holm", office: Text = "Ice plant manager") -> Draft {
  var draft = naviti([[chair, :office(office)]])
  draft.details.home_island = island
  draft.committee.officers = [
    officer("Ana", "Chair", island),
    officer("Bo", office, island),
    officer("Cal", office, island),
  ]
  draft
}

test "retyping an officer's island or office corrects it everywhere, as one step of Undo" {
  tab = open_draft(selkie_holm(), "Officers")
  tab.click("Change Cal")
  tab.type("Lives on", "Selkie Holm")
  tab.click("Save")
  expect saved_draft(tab) == selkie_holm(island: "Selkie Holm")
  expect tab.value("Home island") == "Selkie Holm"
  tab.click("Undo")
  expect saved_draft(tab) == selkie_holm() and tab.is_disabled("Undo")
  tab.click("Redo")

  // The old spelling may be taken off first, or left there.
  tab.click("Change Cal")
  if each(true, false) { tab.click("Remove: Ice plant manager") }
  match each("type", "enter", "paste") {
    "type" => tab.type("Offices", "Ice Plant Manager")
    "enter" => fill(tab, "Offices", "Ice Plant Manager")
    else => tab.paste("Offices", "Ice Plant Manager,")
  }

  tab.click("Save")
  expect saved_draft(tab) == selkie_holm(island: "Selkie Holm", office: "Ice Plant Manager")

  add_officer(tab, "Dee", "selkie HOLM", "Secretary")
  tab.click("Mandate")
  expect tab.texts(css(".rule")) == ["Signed by the Chair plus any Ice Plant Manager."]
  expect tab.texts(css(".band .groups li")) == ["Ana + Bo", "Ana + Cal"]
  expect tab.texts(css(".signatories td:nth-child(3)")) == List.filled(4, Text("Selkie Holm"))
}

test "an office that's taken off by mistake can be picked again" {
  tab = open_draft(selkie_holm(), "Officers")
  tab.click("Change Cal")
  tab.type("Offices", "ice")
  expect tab.count(css("[role=option]")) == 1 and tab.has_text(css("[role=option]"), "Vice-chair")
  tab.type("Offices", "")
  tab.click("Remove: Ice plant manager")
  tab.type("Offices", "ice")
  tab.click(css("[role=option]", text: "Ice plant manager (put back)"))
  tab.click("Save")
  expect saved_draft(tab) == selkie_holm()
}

test "an office that's retyped and entered isn't taken for a longer one" {
  var draft = selkie_holm()
  draft.committee.officers[2].offices = ["Manager"]
  tab = open_draft(draft, "Officers")
  tab.click("Change Cal")
  tab.click("Remove: Manager")
  fill(tab, "Offices", "MANAGER")
  tab.click("Save")
  expect saved_draft(tab).committee.officers[2].offices == ["MANAGER"]
}

test "an office that's typed in full is the one that Enter gives, whatever others there are" {
  titles: List<Text> = ["Vice-chair", "Chair", "Chair's aide", "Deputy chair’s aide"]
  var draft = selkie_holm()
  draft.committee.officers[0].offices = if each(true, false) { titles } else { titles.reversed() }
  title = titles[each(0..titles.size)]
  tab = open_draft(draft, "Officers")
  tab.click("Change Cal")
  fill(
    tab,
    "Offices",
    if each(true, false) { title } else { title.lower_ascii().replace("'", "’") },
  )
  tab.press_in("Name", "enter")
  expect saved_draft(tab).committee.officers[2].offices == ["Ice plant manager", title]
}

// README.md gives this as a limit.
test "Enter takes a new office for a longer one that's in use" {
  var draft = five_officers()
  draft.committee.officers[3].offices = ["Senior Trustee"]
  tab = open_draft(draft, "Officers")
  tab.click("Change Eli")
  fill(tab, "Offices", "Trustee")
  tab.click("Save")
  expect saved_draft(tab).committee.officers[4].offices == ["Committee member", "Senior Trustee"]
}

// Each row is one name, which serves for an island and for an office.
const spelled: List<List<Name>> = [
  ["Vava'u", "Vava’u", "VAVAʻU"],
  ["Ice plant", "Ice Plant", "Ice PLANT"],
]

type Pair = Int where 0 <= it <= 1
type Trio = Int where 0 <= it <= 2
type Field = island(who: Pair) | office(who: Pair) | home
data Typing { field: Field, name: Pair, spelling: Trio }
type Typings = List<Typing> where it.size <= 5

// Which name each field has, and how each name is spelled. The instruction asks for both offices.
data Model {
  islands: List<Pair> = [0, 0],
  home: Pair = 0,
  offices: List<Pair> = [0, 0],
  island_spellings: List<Trio> = [0, 0],
  office_spellings: List<Trio> = [0, 0],
}

fn Model.island(self, name: Pair) -> Name { spelled[name][@island_spellings[name]] }

fn Model.office(self, name: Pair) -> Name { spelled[name][@office_spellings[name]] }

fn Model.draft(self) -> Draft {
  var draft = naviti([[:office(@office(0))], [:office(@office(1))]])
  draft.details.home_island = @island(@home)
  draft.committee.officers = List.filled_by(2, who => {
    officer(Name("No. {who}"), @office(@offices[who]), @island(@islands[who]))
  })

  draft
}

fn Model.enter(edit self, typing: Typing) {
  name = typing.name
  is_new_island = @home != name and not @islands.has(name)
  match typing.field {
    :island(who) => {
      if is_new_island or @islands[who] == name { @island_spellings[name] = typing.spelling }
      @islands[who] = name
    }
    :office(who) => {
      if @offices[who] == name { @office_spellings[name] = typing.spelling }
      @offices[who] = name
    }
    :home => {
      if is_new_island or @home == name { @island_spellings[name] = typing.spelling }
      @home = name
    }
  }
}

test "what's retyped is corrected everywhere, and what's newly given takes the spelling in use" (
  typings: Typings,
) {
  set_time_limit(120s)
  var model = Model {}
  tab = open_draft(model.draft(), "Officers")
  for typing in typings {
    text = spelled[typing.name][typing.spelling]
    match typing.field {
      :island(who) => {
        tab.click("Change No. {who}")
        fill(tab, "Lives on", text)
      }
      :office(who) => {
        tab.click("Change No. {who}")
        tab.click("Remove: {model.office(model.offices[who])}")
        fill(tab, "Offices", text)
        tab.press_in("Name", "enter")
      }
      :home => fill(tab, "Home island", text)
    }

    before = model.draft()
    model.enter(typing)
    expect saved_draft(tab) == model.draft()
    if model.draft() != before {
      tab.click("Undo")
      expect saved_draft(tab) == before
      tab.click("Redo")
    }
  }
}

test "an office that only a stand-in asks for is offered, filled and corrected like any other" {
  tab = open_draft(with_aside([[chair]], stand_in: [:office("Harbour Master")]), "Officers")
  add_officer(tab, "Eli", "Naviti", "harbour master")
  expect saved_draft(tab).committee.officers[4].offices == ["Harbour Master"]
  tab.click("Change Eli")
  fill(tab, "Offices", "Harbour master")
  tab.click("Save")
  expect saved_draft(tab).instructions
    == with_aside([[chair]], stand_in: [:office("Harbour master")]).instructions
  expect tab.is_visible("Ready for the branch")
}

test "an island has one spelling, whether the home or an officer's was entered first" {
  tab = open_tab("/")
  fill(tab, "Home island", "selkie holm")
  expect tab.texts(css(".island h3")) == ["Selkie Holm Home", "Haldersay", "Norra"]
  fill(tab, "Home island", "Fair Isle")
  add_officer(tab, "Ana Leask", "fair isle", "Manager")
  expect tab.texts(css(`[aria-label="Fair Isle"] strong`)) == ["Ana Leask"]
}

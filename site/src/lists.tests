// A name with a comma in it reads as one name, in every list of officers or payees.
import test_tabs { BrowserTab, css }
import ./helpers {
  chair, five_officers, member, naviti, open_draft, remove_officer, sea_spray, secretary, treasurer,
  try_payment, two_bands,
}
import ./rules/committee { Name, Tie }
import ./rules/draft { Draft }
import ./rules/payees { Payee }
import ./rules/signing { Rule, Way }

with test_tabs

expect of_names(["Reid, Callum"]) == "Reid, Callum"
expect of_names(["山田、太郎", "Bo"], last_link: "or") == "山田、太郎; or Bo"

test "a list that has a name with a comma is parted by semicolons, and no other is" {
  var draft = five_officers(aside: :connected, names: [
    "John Tait", "John Tait, Jr.", "Reid, Callum", "Ana", "Bo",
  ])
  draft.payees = [
    sea_spray(["Bo", "Dee"]),
    Payee { id: "shop", name: "Reef Store", connections: ["Ana", "Dee", "Eli"] },
  ]

  tab = open_draft(draft, "Mandate")
  expect tab.texts(css(".band .groups li"))
    == ["Any two of John Tait; John Tait, Jr.; Reid, Callum; Ana; and Bo"]
  expect tab.texts(css(".exception"))[5..] == [
    "On a payment to Sea Spray, the signatures of John Tait, Jr.; and Ana don't count.",
    "On a payment to Reef Store, the signatures of John Tait, Ana and Bo don't count.",
  ]

  expect tab.texts(css(".examples td:nth-child(3)"))[0] == "John Tait + John Tait, Jr."
}

// Between them, these two drafts give every kind of list. The first five names are the officers'.
fn with_lists(names: [Name], has_sole_signers: Bool) -> Draft {
  var draft = five_officers(names: names[..5].list())
  for at in [1, 2] { draft.committee.officers[at].island = "Waya" }
  draft.committee.ties = ["Bo", "Cal"].map(other => Tie { one: "Dee", kinship: :cousin, other })
  draft.payees = [
    Payee { id: "boat", name: names[5], connections: ["Ana"] },
    Payee { id: "shop", name: names[6], connections: ["Dee", "Cal"] },
  ]

  if has_sole_signers {
    draft.instructions = two_bands([chair], 500, [member]).instructions
    draft.instructions[1].rule.ways.push(Way { seats: [treasurer] })
  } else {
    draft.instructions = two_bands([:anyone, :anyone], 500, [treasurer, secretary]).instructions
    draft.instructions[0].rule.aside = :families
    draft.instructions[1].rule = Rule {
      ..draft.instructions[1].rule,
      aside: :connected,
      stand_in: Way { seats: [:anyone, :anyone, :anyone] },
    }
  }

  draft
}

const asides: List<Text> = [
  " as an officer",
  " as Treasurer",
  " as Secretary",
  " as Committee member",
  " from Waya",
]

// Each name starts with §, and ends with ", Jr." if it has a comma. A list is some names that have
// nothing but these links between them.
fn expect_lists_are_parted(text: Str) {
  var bare = text.replace(", Jr.", "*")
  for aside in asides { bare = bare.replace(aside, "") }
  pieces = bare.split_text("§")
  var links = List<Text>(), has_comma = false
  for at in 1..pieces.size {
    if pieces[at].has('*') { has_comma = true }
    link = pieces[at][1..].replace("*", "")
    next = pieces.get(at + 1) else ""
    is_link = link is ", " | " and " | " or " | "; " | "; and " | "; or "
      or (link == ", or " and not text.contains(" + "))
    if is_link and not next.contains("'s signature") {
      links.push(link)
      continue
    }

    expect (text, links.all(it => it.starts_with(";") == has_comma)) == (text, true)
    (links, has_comma) = ([], false)
  }
}

fn expect_all_are_parted(tab: BrowserTab) {
  for text in tab.texts(css("h3, p, small, td, .line, .reliance li, .toast")) {
    expect_lists_are_parted(text)
  }
}

test "wherever the form lists officers or payees, it has semicolons just if a name has a comma" {
  (with_comma, has_sole_signers) = (each(0..7), each(true, false))
  names = List.filled_by(7, at => Name(if at == with_comma { "§{at}, Jr." } else { "§{at}" }))
  tab = open_draft(with_lists(names, has_sole_signers), "Mandate")
  expect tab.is_visible("Ready for the branch")
  for step in ["Mandate", "Instructions", "Officers"] {
    tab.click(step)
    expect_all_are_parted(tab)
  }

  _ = try_payment(tab, "100", names[..5].map(it => it[..]))
  expect_all_are_parted(tab)
  tab.click("Officers")
  remove_officer(tab, names[3])
  expect_all_are_parted(tab)
}

test "a comma in an island or an office leaves a list as it was" {
  var draft = naviti([[treasurer, :office("Secretary, Women's Committee")]])
  draft.committee.officers[2].offices = ["Secretary, Women's Committee"]
  draft.committee.officers[2].island = "Yell, North"
  tab = open_draft(draft, "Officers")
  expect tab.has_text(css(".warnings p"), "needs Bo from Waya and Cal from Yell, North.")
  expect try_payment(tab, "100", ["Bo", "Cal"])[1]
    == "Signed by Bo as Treasurer and Cal as Secretary, Women's Committee."
}

# Reviews

## 2027-01-09, at 455cd6e

Two bugs were found, both in how names are handled. No group, line or verdict was wrong.

### What was tried

All of it was on the released page in Chromium, unless it says otherwise.

- About 1,900 random drafts of 6 to 10 officers, with relatives, payees and stand-ins, beside a model
  written apart from the project's. They agreed on which drafts can be finished, and for the 1,571
  that can, on every band's and payee's groups, about 1,900 lines, and every example's answer.
- Half of those were printed to PDF, on A4 or Letter, and read back. So were very long names with
  13-figure amounts. Nothing was lost.
- Ten officers, 12 payees and eight bands of five signatures. A change took about a second at most.
- Double clicks on repairs and on the buttons that add, a click straight after typing a limit, odd
  amounts, two tabs on one officer or field, and opening a file and undoing that. Files that were
  empty, cut short, doubled or nested were refused, and changed nothing.
- Names with other marks, spacing, commas and scripts.

### Bugs

**1. With names in Arabic script, the mandate swaps a payee with the officer who stands aside.**

- Input: the officers are `محمد علي` (Muhammad), `حسن أحمد` and `فاطمة سعيد`. The payee `نجمة البحر`
  (a boat) is connected to Muhammad. Any two officers sign any amount, and the connected officers
  stand aside. Look at "Payees in band A" on the mandate.
- Right answer, read from left to right: "On a payment to **Muhammad** or **the boat**, Muhammad's
  signature doesn't count." README.md has the mandate say whose signatures don't count for which
  payees, and Try a payment refuses a payment to the boat that needs Muhammad.
- What it did: it drew "On a payment to **Muhammad** or Muhammad, **the boat**'s signature doesn't
  count." The boat is no longer where the payees are, and only the bold type hints at that. A clerk
  who reads the sentence would pay the boat on its owner's signature. The page's text is in the
  right order, so this shows only in a picture or in the words' positions.

**2. Some apostrophes, and a missing space, let one person be entered twice and sign twice.**

- Input: the Chair plus the Treasurer sign. The Chair is `Sione 'Akau`. Add `Sione ʽAkau` (U+02BD,
  which looks like an ʻokina) as Treasurer. Or the Chair is `E. Tait`, and add `E.Tait`.
- Right answer: the second is refused, as `Sione ʻAkau` (U+02BB) is. README.md says that two officers
  can't have the same name, "whatever its case, its spacing, or the shape of its apostrophes and
  hyphens", and SPEC.md that a person with two offices supplies one signature.
- What it did: it took both, said "Ready for the branch", and listed the group
  `Sione 'Akau + Sione ʽAkau`, or `E. Tait + E.Tait`. It also took `'` beside U+201B, U+02BF, U+02B9,
  U+A78C or U+FF07, `Mary-Ann Tait` beside `Mary - Ann Tait`, and `山田 太郎` beside `山田太郎`.
  Islands split in the same way: officers on `Vava'u` and `Vavaʽu` get a false warning of a boat.

### For the owner to decide

- **Should removing an officer let their family sign for their boat?** Ana and Bo are partners, Sea
  Spray is connected to Ana and Dee, and families stand aside. Remove Ana. Bo's signature now counts
  on payments to Sea Spray, and to Ana, who is no longer a payee. Nothing warns of it.
- **Should a line part its names with something other than commas?** Five officers print as "Any two
  of John Tait, John Tait, Jr., Reid, Callum, Nair, Priya and Grant, Ross", which reads as nine.
- **Should Enter keep a new office that's part of a longer one's name?** With a Senior Trustee on the
  committee, typing `Trustee` and Enter makes the new officer a Senior Trustee, who can sign as one.
  The dialog shows it before Save. Tab, or a click elsewhere, keeps `Trustee`.
- **Should a shortcut past several bands name them all?** The Chair plus the Secretary sign up to
  $500, the Treasurer plus two Committee members up to $5,000, and either above that. The top band's
  warning names only the middle band, and not that the three can pay $5,001 but not $500.
- **Is a version of the form from before payees still in use anywhere?** In a page test at 5bde973,
  a newer draft was "Ready for the branch" with no notice, and the first change saved it without its
  payees or who stands aside.

The owner has already accepted that names which are merely alike get no warning, that part amounts
round up, and that a killed browser may lose its last minute. So those aren't asked again.

## 2027-01-09, at 71e58bc

A second look at the same code, where the review above didn't go. One small bug was found, in
typing. No warning, repair or verdict was wrong. The two bugs above are still open.

### What was tried

All of it was on the released page in Chromium.

- About 960 random drafts of 2 to 7 officers, half with muddled limits of up to 12 figures, beside a
  model written apart from the project's. They agreed on every gap and overlap, on the titles of
  about 4,600 warnings, and on about 7,700 answers in Try a payment, with who else is needed. None of
  about 500 repairs made a new gap or overlap.
- About 5,000 random clicks, entries and keys, on a wide screen and a phone's. Nothing panicked.
  After each run, either a reload drew the same page, or Undo led back to the start.
- Undo's keys inside a dialog, double clicks on a dialog's suggestions, and holding Enter on a Remove
  button. Going Back to the page, or waking it, after another tab had saved. Full storage, opening
  one file twice, a file with Windows line ends and a byte order mark, and printing from a phone.
  Nothing was lost.
- Leaving the tab in the middle of typing, and the cases under "For the owner to decide".

### Bugs

**1. Looking at another tab in the middle of typing changes what was typed.**

- Input: everyone lives on Selkie Holm, and any two officers sign. In Cooperative, type `Yasawa` and
  a space. Switch to another tab, as if to check the minutes, come back, and type `Fishers`. Do the
  same in Home island, with `Selkie`, a space and `Holm`.
- Right answer: the mandate is headed "Yasawa Fishers" and has no warning, as when the same keys are
  pressed without the switch. An officer's name keeps its space across the switch.
- What it did: each space was dropped, with no message. The mandate was "Ready for the branch",
  headed "YasawaFishers", with a false warning: "The officers on SelkieHolm can't sign by
  themselves." An account number loses its space too. A limit typed as `1500`, a switch and `0`
  became `1,5000`, which was refused with a message, and left the limit at 1,500 and not 15,000.

### For the owner to decide

The one that could hurt most is first. Ana is the Chair, Bo the Treasurer, Cal the Secretary and Dee
a Committee member.

- **Should a payee who becomes an officer keep their connections?** Kai, Ana's business partner, is a
  payee connected to Ana, and the connected officers stand aside. Kai is elected, and the form says
  to "remove them from the payees first". After that, Ana + Bo can pay Kai, which was refused
  before, and nothing warns of it. An officer can't be connected to another, except as family.
- **Should "Bar relatives" say when it lets new people sign?** Ana + Bo sign, or Cal + Dee, who are
  siblings. The connected officers stand aside, and the stand-in is any two officers. Bo + Dee can't
  pay Ana. Press "Bar relatives in instruction 1", and they can pay her any amount, since the
  stand-in now applies. The only warning is that one way can't be used.
- **Should a band's own shortcut hide one to a payee?** Up to $500, any two sign and the connected
  officers stand aside. From $501 to $5,000, Ana + Bo sign and nobody stands aside. The form warns
  that they can pay Ana's boat more, but not less. Add "or the Secretary alone" to the second band,
  and that warning goes, as README.md says it will. The one in its place speaks only of one
  signature against two, and Ana can still sign $5,000 to her own boat, but not $500.
- **Should a comma in an office make two offices?** Type or paste `Secretary, Women's Committee` as
  Dee's. The dialog shows two, and she can now sign as Secretary. The officers' table on the mandate
  joins them with a comma again, so it reads just as it was typed.
- **Should the home island follow the first officer when they move?** It's blank, Ana lives on
  Naviti, and she signs with Bo from Waya. Change her island to Waya. The home island moves with
  her, and the boat warning goes, with no message. Removing her would have kept it as Naviti.
- **Is "no server" meant to include opening the page from a disk?** The released index.html then
  shows only "This page doesn't run from a file. Put it on a web server."

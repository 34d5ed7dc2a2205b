import ./drafts { DraftOrder }
import ./helpers { blue_orchard, design_of, mill_draft, mills_orchard, planted, solution_to }
import ./hills { Original }

fn won(draft: Draft, orchard: Str) -> MadeHill {
  var hill = MadeHill.of(draft) else panic("it's outside the limits")
  hill.record_year(planted(orchard))
  hill
}

fn packed_mill() -> Text {
  pack(won(mill_draft(), mills_orchard), none) else panic("it has no gold")
}

// Each is sealed as it should be, so only the check on the hill can refuse it.
pub fn cheating_words() -> List<Text> {
  var greedy = mill_draft(), stingy = mill_draft(), lavish = mill_draft()
  greedy.orders[0].apples = "17"
  stingy.shed[:hedge] = "1"
  lavish.shed[:hedge] = "31"
  [
    seal(Parcel { draft: greedy, gold: mills_orchard }),
    seal(Parcel { draft: stingy, gold: mills_orchard }),
    seal(Parcel { draft: mill_draft(), gold: blue_orchard }),
    seal(Parcel { draft: lavish, gold: mills_orchard }),
    seal(Parcel { draft: mill_draft(), gold: "{mills_orchard},K7:boulder" }),
    seal(Parcel { draft: mill_draft(), gold: mills_orchard, planted: "C1:hive" }),
  ]
}

test "a parcel is refused unless its orchards fit a hill that's within the limits, and win gold" {
  expect cheating_words().all(word => unpack(word) is none)
  expect unpack(seal(Parcel { draft: mill_draft(), gold: mills_orchard })) is not none
  expect pack(won(mill_draft(), blue_orchard), none) is none
}

test "a copy of each original arrives whole, with its gold and with or without a planting" {
  for original in Original.all {
    (design, solution) = (original.hill().design, solution_to(original))
    hill = won(Draft.of(design), solution)
    sendings: List<Orchard?> = [none, Orchard(), planted(solution)]
    for sent in sendings {
      delivery = unpack(pack(hill, sent) else panic("it has no gold")) else panic("it was refused")
      expect (delivery.design, delivery.gold) == (design, planted(solution))
      expect delivery.plan?.planted == sent
    }
  }
}

test "any name, story and customer arrive as they were sent" (typed: Text) {
  text = "<{typed.first_bytes(28)}>"
  order = DraftOrder { ..mill_draft().orders[0], customer: text }
  hill = won(Draft { ..mill_draft(), title: text, story: text, orders: [order] }, mills_orchard)
  expect hill.design.title == text and MadeHill.read(hill.write()) == hill
  expect unpack(pack(hill, none) else panic("it has no gold"))?.design == hill.design
}

test "a word that's cut short anywhere, or has any one letter wrong, is refused" {
  word = packed_mill()
  for at in 0..word.size {
    expect unpack(word[..at]) is none
    expect unpack(word[..at] + (if word[at] == 'A' { "B" } else { "A" }) + word[at + 1..]) is none
  }
}

// Links that have been sent are in these words, so this one must never be packed afresh.
test "the word in an old link can be unpacked" {
  word = "HxWnD3siZHJhZnQiOnsidGl0bGUiOiJNaWxsIEJhbmsiLCJzdG9yeSI6IiIsImdyb3VuZCI6IkMxOmRhd25fYm"
    + "x1c2gsQzY6bG9uZ19ncmFzcyxENTpwcmVzcyxFMTpydXN0eV9tb25rIiwic2hlZCI6W1t7InNhcGxpbmciOiJk"
    + "YXduX2JsdXNoIn0sIjAiXSxbeyJzYXBsaW5nIjoicnVzdHlfbW9uayJ9LCIwIl0sW3sic2FwbGluZyI6ImdyZW"
    + "VuX3ZpeGVuIn0sIjAiXSxbeyJzYXBsaW5nIjoiaG9uZXlfYmVsbCJ9LCIwIl0sW3sic2FwbGluZyI6ImNyb3do"
    + "ZWFydCJ9LCIwIl0sW3sic2FwbGluZyI6ImZyb3N0X25pcCJ9LCIwIl0sWyJoaXZlIiwiMSJdLFsiaGVkZ2UiLC"
    + "IzIl0sWyJwcmVzcyIsIjAiXV0sIm9yZGVycyI6W3siY3VzdG9tZXIiOiJUaGUgbWlsbGVyIiwidGFzdGUiOiJi"
    + "aXR0ZXIiLCJhcHBsZXMiOiI4Iiwid2lzaCI6ImFueV9ibGVuZCJ9XX0sImdvbGQiOiJDMzpyaWdodCxEMTpoaX"
    + "ZlLEUzOmxlZnQifQ"
  expect unpack(word)
    == Delivery { design: design_of(mill_draft()), gold: planted(mills_orchard), plan: none }
}

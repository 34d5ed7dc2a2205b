// A made hill, packed into one word for a link. It's base64, so that a glance doesn't give the
// answer away, and has a checksum, since a damaged name would otherwise still be a name.
import codec
import crc
import json { Json }
import ./designs { Design }
import ./drafts { Draft }
import ./made { MadeHill }
import ./orchard { Orchard, read_orchard, write_orchard }
import ./orders { Ribbon }
import ./plans { Plan }

// The planting is in here too, and not in plain words beside it, since it may be the known gold.
data Parcel { draft: Draft, gold: Text, planted: Text? = none }
Parcel is Json { is_saved = true }

// `plan` is none if the hill was sent by itself.
pub data Delivery { design: Design, gold: Orchard, plan: Plan? }

// Returns none if the hill has no known gold.
pub fn pack(hill: MadeHill, planted: Orchard?) -> Text? {
  claim (result is none) == (hill.known_gold is none)

  gold = write_orchard(try hill.known_gold)
  seal(Parcel { draft: Draft.of(hill.design), gold, planted: planted.map(it => write_orchard(it)) })
}

pub fn unpack(word: Str) -> Delivery? {
  // Rule 8.
  claim if result is some(delivery) {
    delivery.design.is_within_limits() and delivery.design.puzzle.is_won_by(delivery.gold, :gold)
  }

  claim if result is some(delivery) and delivery.plan is some(plan) {
    plan.fixed == delivery.design.puzzle.ground and plan.stock == delivery.design.puzzle.stock
  }

  parcel = try unseal(word)
  (design, gold) = (try parcel.draft.design(), try read_orchard(parcel.gold))
  if design.puzzle.award(gold) != Ribbon.gold { return none }
  planted = parcel.planted else return Delivery { design, gold, plan: none }
  Delivery { design, gold, plan: try design.puzzle.read_plan(planted) }
}

fn seal(parcel: Parcel) -> Text {
  text = json.encode(parcel)
  var bytes = List<u8>()
  bytes.put_be32(crc.crc32(0, text))
  bytes.extend(text)
  codec.base64_url(bytes)
}

fn unseal(word: Str) -> Parcel? {
  bytes = try codec.from_base64_exact(word, codec.base64_url_safe)
  if try bytes.be32(0) != crc.crc32(0, bytes[4..]) { return none }
  json.try_decode<Parcel>(try bytes[4..].utf8())
}

// What can be compared between infos whose words are in different languages.
import ./messages { Category, Certainty, Info, Response, Severity, Urgency }

pub spec fn are_rated_alike(mine: Info, other: Info) -> Bool {
  mine.severity == other.severity
    and mine.urgency == other.urgency
    and mine.certainty == other.certainty
}

pub spec fn says_as_much(mine: Info, other: Info) -> Bool {
  (every category in other.categories { mine.categories.has(category) })
    and (every response in other.responses { mine.responses.has(response) })
    and (other.instruction == "" or mine.instruction != "")
    and if mine.expires is some(end) { other.expires is some(limit) and limit <= end } else { true }
}

// `categories` and `responses` have a bit for each case, since a message's many infos may each be
// compared with many others.
pub type Gist {
  severity: Severity,
  urgency: Urgency,
  certainty: Certainty,
  categories: u64,
  responses: u64,
  has_instruction: Bool,
  expires: Moment?,
}

pub fn Gist.new(info: Info) -> Gist {
  Gist {
    severity: info.severity,
    urgency: info.urgency,
    certainty: info.certainty,
    categories: bits_of(Category.all, info.categories),
    responses: bits_of(Response.all, info.responses),
    has_instruction: info.instruction != "",
    expires: info.expires,
  }
}

fn bits_of<T: Equal>(all: [T], chosen: [T]) -> u64 {
  require all.size <= 64

  claim every k in 0..64 { has_bit(result, k) == (k < all.size and chosen.has(all[k])) }

  var bits: u64 = 0
  for at, one in all {
    bits |= if chosen.has(one) { u64(1) <<% at } else { 0 }
  }

  bits
}

// Whether it's rated alike, and says as much.
pub fn Gist.can_replace(self, other: Gist) -> Bool {
  (other.categories & ~@categories) == 0
    and (other.responses & ~@responses) == 0
    and (@severity, @urgency, @certainty) == (other.severity, other.urgency, other.certainty)
    and (@has_instruction or not other.has_instruction)
    and (@expires is none
      or (@expires is some(end) and other.expires is some(sooner) and sooner <= end))
}

pub proof fn gists_compare_as_infos_do(mine: Info, other: Info) {
  claim Gist(mine).can_replace(Gist(other))
    == (are_rated_alike(mine, other) and says_as_much(mine, other))

  bits_are_subset(Gist(other).categories, Gist(mine).categories)
  bits_are_subset(Gist(other).responses, Gist(mine).responses)
  prove every one: Category { Category.all[Int(one)] == one }
  prove every one: Response { Response.all[Int(one)] == one }
}

proof fn bits_are_subset(a: u64, b: u64) {
  claim ((a & ~b) == 0) == (every k in 0..64 { not has_bit(a, k) or has_bit(b, k) }) by bits
}

// The gists that were added, less any that another of them can replace. So any number of infos that
// differ only in their words, areas and expiry take one comparison.
pub type FullestGists { gists: List<Gist> = [] }

pub fn FullestGists.new() -> FullestGists {
  claim every other: Gist { not result.can_replace(other) }

  FullestGists {}
}

pub fn FullestGists.add(edit self, gist: Gist) {
  claim every other: Gist {
    @can_replace(other) == ((old self).can_replace(other) or gist.can_replace(other))
  }

  if @can_replace(gist) { return }
  @gists.retain(kept => not gist.can_replace(kept))
  @gists.push(gist)
}

pub fn FullestGists.can_replace(self, other: Gist) -> Bool {
  @gists.any(gist => gist.can_replace(other))
}

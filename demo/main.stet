// A shop wants to know how many product pages to keep ready. Most of its visits are to a few
// offers, many are to its catalog, and some are to searches that never come again.

import random
import reuse { Profile, Profiler }

const visit_count = 500_000

// The shop can afford to keep about this many pages ready, so it wants firm answers up to there.
const near_size = 3000

fn next_page(edit rng: random.Rng, visit: Int) -> Text {
  match rng.below(10) {
    0..=5 => "/offers/{rng.below(500)}"
    6..=8 => "/catalog/{rng.below(30_000)}"
    else => "/search/{visit}"
  }
}

fn percent(share: F64) -> Text { "{(100.0 * share).to_fixed(0)}%" }

fn print_report(profile: Profile) {
  Console.print("{profile.uses().with_commas()} visits, following 1 page in {profile.one_in}")
  Console.print("About {profile.first_uses.with_commas()} were a page's first.")

  Console.print("The share of all visits that each size serves, and then of the repeats:")
  for size in [100, 300, 1000, 3000, 10_000, 30_000, 100_000] {
    share = profile.share_served(size) else return  // There's no share if nothing has repeated.
    bar = "#".repeat((40.0 * share).to_int_clamped(0, 40))
    of_visits = profile.share_of_uses_served(size) else return
    firmness = if profile.is_exact_at(size) { "exactly" } else { "roughly" }
    visits = "{firmness} {percent(of_visits).pad_start(4)}"
    Console.print(
      "{size.with_commas().pad_start(8)} pages {visits} {percent(share).pad_start(5)} {bar}"
    )
  }

  for size in profile.knees() {
    share = profile.share_served(size) else return
    Console.print(
      "More room stops helping at {size.with_commas()} pages, which serve {percent(share)} of the repeats."
    )
  }
}

fn main() {
  var profiler = Profiler<Text>.new(near_size: near_size), rng = random.new(1)
  for visit in 0..visit_count { profiler.record(next_page(edit rng, visit)) }
  print_report(profiler.profile())
}

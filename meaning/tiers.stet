// What makes a list of tiers right.

part of rankbounds

// Whether every item's worst rank is above the best rank of every item in a later tier.
pub spec fn are_in_settled_order<Id>(tiers: [List<Standing<Id>>]) -> Bool {
  every later in 0..tiers.size {
    every earlier in 0..later {
      every above in tiers[earlier] {
        every below in tiers[later] { above.worst < below.best }
      }
    }
  }
}

// The order within a tier: by best rank, and then as the items were given.
pub spec fn is_listed_before<Id>(a: Standing<Id>, b: Standing<Id>) -> Bool {
  a.best < b.best or (a.best == b.best and a.index < b.index)
}

// Whether a tier has an item, and each range after its first shares a rank with an earlier one.
pub spec fn is_unbroken<Id>(tier: [Standing<Id>]) -> Bool {
  tier.size > 0 and every later in 1..tier.size {
    any earlier in 0..later {
      tier[earlier].best <= tier[later].best <= tier[earlier].worst
    }
  }
}

// This file is only here for its proofs, and users can't import it.
import ./rankbounds { Item, Ranking, rank }

// Generic code is only proved for the types that it's used with, so these use it with Int and F64.
pub fn rank_ints(items: [Item<Text, Int>], places: Size) -> Ranking<Text> { rank(items, places) }
pub fn rank_floats(items: [Item<Text, F64>], places: Size) -> Ranking<Text> { rank(items, places) }

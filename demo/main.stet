// A baking contest has three places in its final. The ballots are counted a box at a time, always
// for the baker who is most worth measuring, until it's known who goes through.
import rankbounds { Item, Ranking, Standing, rank }

const places = 3
const ballots_per_box = 10

// Each box holds ten ballots for or against one baker. This is how many in each box are in favor.
const boxes: List<(Text, List<Int>)> = [
  ("Ada", [9, 10, 9, 8]),
  ("Bo", [7, 6, 8, 7]),
  ("Cy", [2, 1, 0, 3]),
  ("Dee", [8, 7, 4, 6]),
  ("Eli", [5, 7, 6, 7]),
  ("Flo", [10, 10, 10, 9]),
]

// Each ballot that hasn't been counted may or may not be in favor.
fn baker_so_far(index: Size, boxes_counted: Size) -> Item<Text, Int> {
  (name, votes) = boxes[index]
  low = votes[..boxes_counted].sum()
  Item { id: name, low, high: low + (votes.size - boxes_counted) * ballots_per_box }
}

fn names(standings: [Standing<Text>]) -> Text { standings.map(standing => standing.id).join(", ") }

fn print_ranking(bakers: [Item<Text, Int>], ranking: Ranking<Text>) {
  for standing in ranking.standings {
    baker = bakers[standing.index]
    votes = "{baker.low} to {baker.high} votes".pad_start(14)
    ranks = "rank {standing.best} to {standing.worst}"
    Console.print("{baker.id.pad_end(4)} {votes}  {ranks}  {standing.verdict.name}")
  }

  Console.print("Tiers: {ranking.tiers().map(names).join(" > ")}")
}

fn main() {
  var counted = List.filled(boxes.size, Size(3))  // Each baker has one box still to count.
  var bakers = List.filled_by(boxes.size, index => baker_so_far(index, counted[index]))
  var ranking = rank(bakers, places)
  print_ranking(bakers, ranking)

  while ranking.worth_measuring().first() is some(next) {
    Console.print("Counting a box for {next.id}")
    counted[next.index] += 1
    bakers[next.index] = baker_so_far(next.index, counted[next.index])
    ranking = rank(bakers, places)
  }

  print_ranking(bakers, ranking)
  Console.print("In the final: {names(ranking.with_verdict(:certainly_in))}")
}

// Counts the measurements that decide random contests, and prints the figures in README.md.
import random
import rankbounds { Item, rank }

const contest_count = 500
const item_count = 50

// What a measurement does to an item's bounds.
type Measurement = halving | exact

// Which of the items that are worth measuring is measured next.
type Choice = first_advised | first_listed

data Contest { items: List<Item<Int, Int>>, scores: List<Int> }

// The widths are up to ten times apart, and a score is equally likely anywhere within its bounds.
fn random_contest(edit rng: random.Rng) -> Contest {
  items = List.filled_by(item_count, id => {
    middle = rng.below(10_000)
    half_width = 500 + rng.below(4501)
    Item<Int, Int> { id, low: middle - half_width, high: middle + half_width }
  })

  scores = items.map(item => item.low + rng.below(item.high - item.low + 1))
  Contest { items, scores }
}

fn count_measurements(
  contest: Contest,
  places: Size,
  measurement: Measurement,
  choice: Choice,
) -> Int {
  var items = copy contest.items, count = 0
  loop {
    advised = rank(items, places).worth_measuring().map(standing => standing.index)
    next = if choice == :first_advised { advised.first() } else { advised.min() }
    index = next else return count

    edit item = items[index]
    score = contest.scores[index]
    middle = (item.low + item.high).floor_div(2)
    match measurement {
      :exact => (item.low, item.high) = (score, score)
      :halving if score <= middle => item.high = middle
      :halving => item.low = middle + 1
    }

    count += 1
  }
}

fn mean(total: Int) -> Text { (F64(total) / F64(contest_count)).to_fixed(1) }

fn main() {
  var rng = random.new(1)
  contests = List.filled_by(contest_count, _ => random_contest(edit rng))
  for measurement in Measurement.all {
    for places in [1, 3, 10] {
      advised = contests.sum(it => count_measurements(it, places, measurement, :first_advised))
      listed = contests.sum(it => count_measurements(it, places, measurement, :first_listed))
      Console.print("| {measurement.name} | {places} | {mean(advised)} | {mean(listed)} |")
      if advised >= listed {
        panic("the advice saved nothing over measuring in the order given")
      }
    }
  }
}

// The proofs begin once a line has been read, so they'd hold even if none could be. This makes up
// societies and sentences whose meaning it knows, and works out their bills with none of the page's
// code.
import random
import ./ledger { Ledger }
import ./register { read_register }
import ./sheet { lines_of }

// The area is in hundredths of a square foot.
data Home { name: Text, wing: Text, floor: Int, area: Int, parking: Int, is_rented: Bool }

// Some words for who pays, and whether they mean each home.
data Phrase { words: Text, means: List<Bool> }

type Author { dice: random.Rng, homes: List<Home> = [] }

fn Author.pick(edit self, choices: Str) -> Text {
  parts = choices.split('|').list()
  parts[@dice.below(parts.size)]
}

fn with_point(hundredths: Int) -> Text { "{hundredths / 100}.{(hundredths % 100).zero_pad(2)}" }

fn Author.list_home(edit self) -> Text {
  at = @homes.size
  (wing, floor) = (Text("ABC"[at % 3..at % 3 + 1]), @dice.below(4))
  (area, parking) = ([50_000, 60_000, 60_025, 105_000][@dice.below(4)], @dice.below(3))
  is_rented = at == 0 or @dice.below(3) == 0
  door = "{floor}{(at + 1).zero_pad(2)}"
  @homes.push(Home { name: "{wing}-{door}", wing, floor, area, parking, is_rented })

  (size, rented) = (with_point(area), if is_rented { ", rented" } else { "" })
  match @dice.below(3) {
    0 => "{wing}-{door} Shah, {size} sq ft, {parking} parking{rented}"
    1 => "{door} Rao, wing {wing}, {parking} parking spaces{rented}, {size} sq. ft."
    else => "{wing}/{door}\tIyer\t{size}\t{parking}{rented}"
  }
}

fn Author.phrase(edit self, choices: Str, means: fn(Home) -> Bool) -> Phrase {
  Phrase { words: @pick(choices), means: @homes.map(home => means(home)) }
}

fn Author.wings(edit self) -> Phrase {
  (one, other) = (@pick("A|B|C"), @pick("A|B|C"))
  choices = if one == other {
    "in wing {one}|of {one} wing|in the {one}-wing"
  } else {
    "in wings {one} and {other}|of {one} & {other} wings|in wing {one} or wing {other}"
  }

  @phrase(choices, home => home.wing == one or home.wing == other)
}

fn Author.floors(edit self) -> Phrase {
  (n, m) = (@dice.below(4), @dice.below(4))
  floor = @pick("floor {n}|the {["ground", "first", "2nd", "third"][n]} floor")
  match @dice.below(7) {
    0 => @phrase("on {floor}", home => home.floor == n)
    1 => @phrase("above {floor}|higher than {floor}", home => home.floor > n)
    2 => @phrase("below {floor}|lower than {floor}", home => home.floor < n)
    3 => @phrase("on {floor} and above|from {floor}|from {floor} upwards", home => home.floor >= n)
    4 => @phrase("on {floor} or below|up to {floor}", home => home.floor <= n)
    5 => @phrase("on floors {n} and {m}", home => home.floor == n or home.floor == m)
    else => @phrase("on floors {n} to {m}", home => min(n, m) <= home.floor <= max(n, m))
  }
}

fn Author.areas(edit self) -> Phrase {
  match @dice.below(4) {
    0 => @phrase("over 600 sq ft|larger than 600 sqft", home => home.area > 60_000)
    1 => @phrase("under 600 sq ft|of less than 600 square feet", home => home.area < 60_000)
    2 => @phrase("of at least 600 sq ft", home => home.area >= 60_000)
    else => @phrase("of at most 600 sq ft|up to 600 sq ft", home => home.area <= 60_000)
  }
}

fn Author.features(edit self) -> Phrase {
  match @dice.below(4) {
    0 => @phrase("with parking|that have parking spaces", home => home.parking > 0)
    1 => @phrase("without parking|with no parking", home => home.parking == 0)
    2 => @phrase("that are rented", home => home.is_rented)
    else => @phrase("that are not rented", home => not home.is_rented)
  }
}

fn Author.group(edit self) -> Phrase {
  if @dice.below(5) == 0 {
    name = copy @homes[@dice.below(@homes.size)].name
    return @phrase("{name}|flat {name}", home => home.name == name)
  }

  var conditions: List<Phrase> = [@wings(), @floors(), @areas(), @features()]
  @dice.shuffle(edit conditions)
  conditions.truncate(1 + @dice.below(2))
  Phrase {
    words: "flats {conditions.map(condition => condition.words).join(" ")}",
    means: List.filled_by(@homes.size, at => conditions.all(condition => condition.means[at])),
  }
}

fn Author.groups(edit self) -> List<Phrase> {
  var groups = List<Phrase>()
  for _ in 0..@dice.below(3) { groups.push(@group()) }

  groups
}

fn Author.join(edit self, groups: [Phrase]) -> Text {
  groups.map(group => group.words).join(@pick(" plus | and |, and "))
}

// An exception that takes nobody away flags the line, so then the words mean nobody.
fn Author.who_pays(edit self) -> Phrase {
  var included = @groups()
  if included.is_empty() { included.push(@phrase("all flats|everyone", _ => true)) }
  var words = @join(included)
  excepted = @groups()
  if not excepted.is_empty() {
    words.add("{@pick(" except|, except| excluding| other than| but not")} {@join(excepted)}")
  }

  all = List.filled_by(@homes.size, at => at)
  within = all.filter(at => included.any(group => group.means[at]))
  is_clear = excepted.all(group => within.any(at => group.means[at]))
  means = all.map(at => is_clear and within.has(at) and excepted.all(group => not group.means[at]))
  Phrase { words, means }
}

// Returns a sentence, and each home's charge in paise, or none where it has no charge.
fn Author.write_expense(edit self, has_cap: Bool) -> (Text, List<Int?>) {
  paise = @dice.below([10, 1000, 1_000_000][@dice.below(3)])
  (is_rate, basis) = (@dice.below(3) == 0, @dice.below(3))
  rates = ["per flat|each", "per sq ft|per square foot", "per parking space"]
  totals = ["shared equally|split evenly", "shared by area|divided by size", "shared by parking"]
  how = @pick(if is_rate { rates[basis] } else { totals[basis] })
  who = @who_pays()
  amount = "{@pick("₹|Rs. |INR ")}{with_point(paise)}"
  terms = "{how} {@pick("among|for|paid by")} {who.words}"
  var sentence = @pick("Paint {amount} {terms}|{amount} for paint {terms}|Paint {terms}: {amount}")

  weights = List.filled_by(@homes.size, at => {
    if who.means[at] { [100, @homes[at].area, 100 * @homes[at].parking][basis] } else { 0 }
  })

  // A rate is only understood straight after its amount. Anywhere else, it has to be flagged.
  is_misplaced = is_rate and not sentence.contains("{amount} {how}")
  if is_misplaced or weights.sum() == 0 { return (sentence, weights.map(_ => none)) }

  var shares = if is_rate {
    weights.map(weight => (paise * weight + 50) / 100)
  } else {
    divide(paise, weights)
  }

  if has_cap {
    cap = @choose_cap(shares.filter(share => share > 0))
    sentence.add("{@pick(",|")} at most {@pick("₹|Rs ")}{with_point(cap)} {@pick("a|per")} flat")
    shares = if is_rate {
      shares.map(share => min(share, cap))
    } else {
      divide_under(cap, paise, weights)
    }

    if not is_rate and shares.sum() != paise { return (sentence, weights.map(_ => none)) }
  }

  (sentence, List.filled_by(weights.size, at => if weights[at] > 0 { shares[at] } else { none }))
}

// It's within a paisa of someone's share or of the average, or else anywhere up to the largest.
fn Author.choose_cap(edit self, shares: [Int]) -> Int {
  largest = shares.max() else return @dice.below(2)
  choices = [shares[@dice.below(shares.size)], shares.sum() / shares.size, 1 + @dice.below(largest)]
  choices[@dice.below(3)] + @dice.below(3) - 1
}

// Those who'd be over the cap pay it, and the others divide the rest in the same way. If there are
// no others, the shares come to too little.
fn divide_under(cap: Int, paise: Int, weights: [Int]) -> List<Int> {
  if weights.sum() == 0 { return weights }
  shares = divide(paise, weights)
  over = shares.count(share => share > cap)
  if over == 0 { return shares }
  others = List.filled_by(weights.size, at => if shares[at] > cap { 0 } else { weights[at] })
  rest = divide_under(cap, paise - over * cap, others)
  List.filled_by(weights.size, at => if shares[at] > cap { cap } else { rest[at] })
}

// Hands out the leftover paise one at a time, each to the first of those who've lost most.
fn divide(paise: Int, weights: [Int]) -> List<Int> {
  whole = weights.sum()
  var shares = weights.map(weight => paise * weight / whole)
  while shares.sum() < paise {
    losses = List.filled_by(weights.size, at => paise * weights[at] - shares[at] * whole)
    worst = losses.find_where(loss => loss == losses.max()) else panic("one is the largest")
    shares[worst] += 1
  }

  shares
}

test "a made-up sheet is billed just as it's meant, and flagged only where it has to be" (
  seed: Int,
) {
  var author = Author { dice: random.new(seed) }, listing = "# Flats\n"
  for _ in 0..3 + author.dice.below(12) { listing.add("{author.list_home()}\n") }

  flats = read_register(lines_of(listing)).flats
  expect flats.map(flat => flat.name) == author.homes.map(home => home.name)
  for written in 0..40 {
    (sentence, expected) = author.write_expense(written >= 20)
    ledger = Ledger(flats, [sentence])
    charged = ledger.bills().map(bill => bill.charges.first()?.amount.units)
    if charged != expected {
      panic("“{sentence}” isn't billed as it's meant, among\n{listing}")
    }

    expect ledger.flagged().size == Int(expected.all(charge => charge is none))
  }
}

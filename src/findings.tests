import random
import ./helpers { archive, candidates_of, usual_odds }
import ./notation { history_text, parse_history }
import ./scales { Degrees }

const six = "0.1C 0.5C 1C 0.1F/0.1C 1F/0.1C 0.5R/0.1C"

// Made-up daily temperatures, and what the archive says once each era's history has had them.
type Station { truths: List<Int>, text: Text }

fn station(eras: [(Str, Int)], seed: Int) -> Station {
  var rng = random.new(seed), made = Station { truths: [], text: "" }
  for (text, days) in eras {
    history = parse_history(text)
    for _ in 0..days {
      season = 4.0 + 10.0 * (F64(made.truths.size) / 58.1).sin()
      day = List.filled_by(history.observed.count, _ => {
        ((season + 4.0 * rng.normal()) * 144e6).to_int() else panic("that's a temperature")
      })

      made.truths.push(scales.divide_ticks(day.sum(), day.size))
      made.text.add("{Degrees.units(archive(history, day) / 144)}\n")
    }
  }

  made
}

fn findings_of(text: Str, given: Str) -> Findings {
  investigate(series.parse(text, series.Layout {}).entries, candidates_of(given), usual_odds)
}

// Each period's histories, in the candidates' order.
fn named(findings: Findings, given: Str) -> List<Text> {
  histories = candidates_of(given).histories
  findings.periods.map(period => {
    period.fits.map(fit => history_text(histories[fit.history])).sorted().join(" ")
  })
}

fn expect_ranges_hold(findings: Findings, truths: [Int]) {
  for at, truth in truths {
    range = findings.explained[at].offer.range
    expect range.low <= truth <= range.high
  }
}

test "changes of practice are found, and the ranges hold the true temperatures" {
  made = station([("0.5R/0.1C", 300), ("1F/0.1C", 300), ("0.5C", 200), ("0.1C", 600)], each(0..5))
  findings = findings_of(made.text, six)
  expect named(findings, six) == ["0.5R/0.1C", "1F/0.1C", "0.5C", "0.1C"]
  for at, change in [0, 300, 600, 800] {
    period = findings.periods[at]
    expect period.earliest_start <= change <= period.latest_start
    expect period.latest_start - period.earliest_start < 20
  }

  expect_ranges_hold(findings, made.truths)
}

test "a steady practice is one period, even where only the digits' frequencies show it" {
  history = each("0.1C", "0.1F/0.1C", "1C", "1F/0.1C")
  expect named(findings_of(station([(history, 3000)], 1).text, six), six) == [history]
}

test "twenty years of means or corrected values are one period, whose ranges hold the truth" {
  history = each("1F/mean3/0.1C", "1F/0.1C/-0.3C/0.1C", "1R:floor/mean7/+0.2R/0.1C")
  made = station([(history, 7305)], 1)
  findings = findings_of(made.text, "{six} {history}")
  expect named(findings, "{six} {history}") == [history]
  expect_ranges_hold(findings, made.truths)
}

test "a mean's own sums don't rule it out in favor of a finer mean" {
  (history, given) = (parse_history("0.5F/mean3/0.1C"), "0.5F/mean3/0.1C 0.1F/mean3/0.1C")

  // These are the sums from 96F to 230.5F.
  values = List.filled_by(270, at => "{Degrees.units(history.send(192 + at) / 144)}\n")
  expect named(findings_of(values.join("").repeat(20), given), given) == ["0.5F/mean3/0.1C"]
}

test "twenty years of a fine mean keep their history, and their ranges hold the truth" {
  history = each("0.5F/mean3/0.1C", "1F/mean8/0.1C", "0.5F/mean4/0.1C")
  given = "0.1C 0.1F/mean3/0.1C 0.1F/mean4/0.1C {history}"
  made = station([(history, 7305)], 1)
  findings = findings_of(made.text, given)
  expect named(findings, given) == [history]
  expect_ranges_hold(findings, made.truths)
}

test "histories that leave the same digits tie, in a climate that crosses zero" {
  given = "0.1C 0.5C/1C 1C 1C:truncate"
  findings = findings_of(station([(each("0.5C/1C", "1C", "1C:truncate"), 1000)], 1).text, given)
  expect named(findings, given) == ["0.5C/1C 1C 1C:truncate"]
  expect findings.periods[0].fits.all(fit => fit.shortfall == 0)
}

test "a half-even step that changes no reading's value doesn't lose to the other roundings" {
  given = each(
    "0.2C/0.5C 0.2C:half-even/0.5C",
    "0.2C:floor/0.5C 0.2C:half-even/0.5C",
    "0.2C/0.2C/0.5C 0.2C/0.2C:half-even/0.5C",
  )
  findings = findings_of(station([("0.2C:half-even/0.5C", 365)], 1).text, given)
  expect named(findings, given) == [given]
  expect findings.periods[0].fits.all(fit => fit.shortfall == 0)
}

test "a narrow climate isn't mistaken for a history's pattern" {
  var rng = random.new(1), text = ""
  for _ in 0..4000 { text.add("{(27.0 + 0.85 * rng.normal()).round()}\n") }

  expect named(findings_of(text, "0.5C 1C 1F/1C"), "0.5C 1C 1F/1C") == ["1C 1F/1C"]
}

test "a station with two daily peaks keeps its true history, and its ranges hold the truth" {
  var rng = random.new(1), truths = List<Int>(), text = ""
  for at in 0..8000 {
    celsius = (if at % 2 == 0 { 22.0 } else { 27.0 }) + 0.85 * rng.normal()
    truths.push((celsius * 144e6).to_int() else panic("that's a temperature"))
    text.add("{celsius.round()}\n")
  }

  findings = findings_of(text, "0.5C 1C 1F/1C")
  expect named(findings, "0.5C 1C 1F/1C") == ["1C 1F/1C"]
  expect_ranges_hold(findings, truths)
}

test "an undeclared marker that fits nothing doesn't make a narrow climate look wide" {
  var rng = random.new(1), text = "-99.9\n".repeat(1500)
  for _ in 0..4000 { text.add("{(27.0 + 0.85 * rng.normal()).round()}\n") }

  expect named(findings_of(text, "0.5C 1C 1F/1C"), "0.5C 1C 1F/1C") == ["1C 1F/1C"]

  // Only a short pattern depends on the spread.
  stuck = "-99.99\n".repeat(20) + "12.5\n".repeat(20)
  expect named(findings_of(stuck, "0.1C 0.1F/0.1C"), "0.1C 0.1F/0.1C") == ["0.1C 0.1F/0.1C"]
}

test "one value is too few to choose a history" {
  expect named(findings_of("10.0", six), six) == ["0.1C 0.1F/0.1C 0.5C 0.5R/0.1C 1C 1F/0.1C"]
}

test "a slip of the pen is a stray, and doesn't split its period" {
  half = station([("1F/0.1C", 50)], 1).text
  findings = findings_of("{half}12.3\n{half}", six)
  expect named(findings, six) == ["1F/0.1C"]
  expect findings.explained.filter(each => each.is_stray).map(each => each.entry.line) == [51]
}

test "values that fit nothing are set aside, each with its reason" {
  findings = findings_of("12.2\n12.25\nNA\n-9999\n1o.0\n", six)
  expect findings.unfit.map(each => (each.entry.line, each.flaw))
    == [(2, Flaw.unreachable), (4, Flaw.below_absolute_zero), (5, Flaw.not_a_number)]
  expect findings.explained.size == 1 and findings.missing.size == 1
}

test "with nothing to explain there are no periods" {
  expect findings_of(each("", "NA", "12.25"), six).periods.is_empty()
}

type NearZero = Int where -30 <= it <= 30

test "the order of the candidates changes nothing" (values: List<NearZero>) {
  text = values.map(tenths => "{Degrees.units(tenths * 100_000)}\n").join("")
  one = findings_of(text, "1C 1F/0.1C 0.5R/0.1C 1C:floor")
  other = findings_of(text, "1C:floor 0.5R/0.1C 1F/0.1C 1C")
  expect one.explained == other.explained and one.periods == other.periods
  expect one.unfit == other.unfit and one.missing == other.missing
}

type Whole = Int where 20 <= it <= 30

test "values that are missing or fit nothing change no period and no offer" (
  values: List<Whole>,
  others: List<NearZero>,
) {
  given = "1C 1F/1C 1R/1C"
  text = values.map(value => "{value}\n").join("")
  unfit = others.map(whole => "{whole}.5\n").join("") + each("", "NA\n-9999\n?\n")
  (without, among) = (findings_of(text, given), findings_of(text + unfit, given))
  expect without.explained == among.explained and without.periods == among.periods
}

type Peak { degree: Whole, days: Days }
type Days = Int where 1 <= it <= 40
type Peaks = List<Peak> where it.size <= 6

fn expect_tie(twins: Str, rivals: Str, text: Str, caution: Caution) {
  candidates = candidates_of("{twins} {rivals}")
  numbers = candidates_of(twins).histories.filter_map(history => candidates.histories.find(history))
  [one, other] = numbers else panic("both twins are candidates")
  findings = investigate(series.parse(text, series.Layout {}).entries, candidates, caution)
  for period in findings.periods {
    expect period.fits.first_where(fit => fit.history == one)?.shortfall
      == period.fits.first_where(fit => fit.history == other)?.shortfall
  }

  for value in findings.explained {
    expect value.offer.includes(one) == value.offer.includes(other)
  }
}

test "no climate and no odds part histories that must tie" (peaks: Peaks, caution: Caution) {
  (twins, rivals) =
    each(("1C 1F/1C", "0.5C 2C"), ("1F 0.5C/1F", "0.5F 1C/1F"), ("1F/1C 0.5R/1C:floor", "1R/1C"))
  text = peaks.map(peak => "{peak.degree}\n".repeat(peak.days)).join("")
  expect_tie(twins, rivals, text, caution)
}

test "no series and no odds part a mean from what it imitates" (
  values: List<NearZero>,
  caution: Caution,
) {
  twins = each(
    "1F/mean2/0.1C 0.5F/0.1C",
    "1F:half-even/mean10/0.1C 0.1F/0.1C",
    "0.7R:floor/mean7/-0.3F/0.1C:truncate 0.1R/-0.3F/0.1C:truncate",
    "1F/mean7/0.1C 3F:ceiling/mean21/0.1C",
    "0.1C/mean3/0.1C 0.1C",
  )
  text = values.map(tenths => "{Degrees.units(tenths * 100_000)}\n").join("")
  expect_tie(twins, "0.1C 1F/0.1C", text, caution)
}

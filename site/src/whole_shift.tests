// The page runs as JavaScript, and a test runs as native code. These play one shift in both, with
// the same flips, and compare them after every frame. Peak season has both kinds of post, five
// fragile boxes, and three trucks, of which one is late.
import random
import test_tabs { BrowserTab, becomes_true, css, wait }

import ./commentary
import ./helpers { advice, clocks, counts, figures, open_game }
import ./rules/absurdity { most_absurd }
import ./rules/autopilot
import ./rules/depot { Depot }
import ./rules/forecast { forecast }
import ./rules/score { score_of }
import ./rules/shifts { peak_season }
import ./rules/timetable { Fate, ticks_per_second }
import ./rules/waiting { boxes_waiting }
import ./words

// That's at four frames a second, and twice the usual speed.
const frame = 250ms
const ticks_per_frame = 60

// A page's random numbers are the same in every test, and this is the deal that they give it. If
// the page comes to draw more or fewer of them, try the other eleven.
const page_deal = 4

test "the page plays a perfect peak season as the rules do" with test_tabs {
  set_time_limit(10m)
  var depot = Depot(peak_season, page_deal)
  tab = start_in_step(depot)
  while depot.ended_at is none { play_frame(tab, edit depot, wise_flips(depot)) }
  expect_same_report(tab, depot)
  expect score_of(depot).stars == 3
}

test "the page plays a careless peak season as the rules do" with test_tabs {
  set_time_limit(10m)
  var depot = Depot(peak_season, page_deal), rng = random.new(94)
  tab = start_in_step(depot)
  while depot.ended_at is none { play_frame(tab, edit depot, careless_flips(depot, edit rng)) }
  expect_same_report(tab, depot)

  // The seed was picked so that all of this happens. If the rules change, pick another that does.
  for fate in Fate.all { expect depot.journeys.any(it => it.ending() == fate) }
  events = depot.journeys.flat_map(it => it.milestones).map(it => it.event)
  expect events.has(:turned(:left)) and events.has(:turned(:right))
  expect depot.journeys.any(it => it.ticks_queuing > 8 * ticks_per_second)
  expect not depot.traffic.riders.is_empty()
}

// The flips that the autopilot would make during the next frame.
fn wise_flips(depot: Depot) -> List<Int> {
  var ahead = copy depot
  for _ in 0..ticks_per_frame {
    autopilot.steer(edit ahead)
    ahead.advance()
  }

  ahead.flips[depot.flips.size..].map(it => it.number)
}

// This player's hand slips now and then, and they take the second minute off.
fn careless_flips(depot: Depot, edit rng: random.Rng) -> List<Int> {
  if depot.tick / (60 * ticks_per_second) == 1 { return [] }
  var flips = wise_flips(depot)
  if rng.below(2) == 0 { flips.push(rng.between(1, 6)) }
  flips
}

// Starts the depot's shift in the page, and lets no time pass in it.
fn start_in_step(depot: Depot) -> BrowserTab {
  tab = open_game()
  wait(1s)
  tab.click(depot.shift.name)
  tab.click("Start shift")
  tab.click("2×")
  tab
}

fn play_frame(tab: BrowserTab, edit depot: Depot, flips: [Int]) {
  for number in flips {
    tab.press("{number}")
    expect depot.flip(number)
  }

  wait(frame)
  for _ in 0..ticks_per_frame { depot.advance() }
  expect_same_dashboard(tab, depot)
}

fn expect_same_dashboard(tab: BrowserTab, depot: Depot) {
  score = score_of(depot)
  expect figures(tab) == [
    "{score.loaded} of {score.total}",
    "{score.lost}",
    "{depot.boxes_to_come()}",
    score.points.with_commas(),
  ]
  expect clocks(tab) == clocks_for(depot)
  expect counts(tab) == counts_for(depot)
  expect advice(tab) == advice_for(depot)
}

fn clocks_for(depot: Depot) -> List<Text> {
  now = (depot.ended_at else depot.tick) / ticks_per_second
  depot.shift.visits.map(visit => {
    if now >= visit.leaves { return "Gone" }
    words.clock((if now < visit.arrives { visit.arrives } else { visit.leaves }) - now)
  })
}

fn counts_for(depot: Depot) -> List<Text> {
  now = (depot.ended_at else depot.tick) / ticks_per_second
  depot.shift.visits
    .filter(visit => now < visit.leaves)
    .map(visit => boxes_waiting(depot, visit.truck).with_noun("box", "boxes"))
}

fn advice_for(depot: Depot) -> List<Text> {
  riders = depot.traffic.riders
  rider = riders.first_where(it => not it.is_parked(depot.plan))
    else riders.first()
    else return ["The belts are clear."]
  prospect = forecast(depot, rider).prospect
  ["Box {rider.parcel.number}. {words.about_box(rider)}", words.about_prospect(rider, prospect)]
}

fn expect_same_report(tab: BrowserTab, depot: Depot) {
  wait(2s)
  score = score_of(depot)
  expect figures(tab)
    == ["{score.loaded} of {score.total}", "{score.bonus}", score.points.with_commas()]
  expect tab.name_of(css(".stars")) == "{score.stars} of 3 stars"
  expect tab.texts(css("td")) == depot.journeys.flat_map(it => [
    "{it.parcel.number}",
    it.parcel.contents,
    it.parcel.known_truck()?.letter else "?",
    "{it.parcel.tumbles}",
    commentary.outcome(it),
  ])

  // The replay that opens the report has to end as the journey did.
  winner = depot.journeys[most_absurd(depot.journeys)]
  expect tab.texts(css(".billing > *"))[..2]
    == ["The most absurd journey", "Box {winner.parcel.number}: {winner.parcel.contents}"]
  expect becomes_true(2m, () => tab.is_visible(commentary.remark(winner, true)))

  for journey in depot.journeys {
    if journey.milestones.is_empty() { continue }
    tab.click(journey.parcel.contents)
    expect tab.texts(css(".billing > *"))[2] == commentary.summary(journey)
  }
}

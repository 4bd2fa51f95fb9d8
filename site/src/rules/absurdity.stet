// Judges which journey was the most absurd.
import ./journey { Event, Journey }
import ./timetable { ticks_per_second }

table indignity(event: Event) -> Int {
  :tumbled                                    => 10
  :turned(_)                                  => 5
  :unread                                     => 15
  :ended(:wrong_truck | :unscanned | :missed) => 30
  :smashed                                    => 60
  else                                        => 0
}

// A journey scores for each meter, for each second in a queue, and for all that was done to it.
pub fn absurdity(journey: Journey) -> Int {
  journey.meters()
    + journey.ticks_queuing / ticks_per_second
    + journey.milestones.sum(it => indignity(it.event))
}

// Returns the winner's position in the list.
pub fn most_absurd(journeys: [Journey]) -> Int {
  require journeys.size > 0
  claim 0 <= result < journeys.size
  claim every journey in journeys { absurdity(journey) <= absurdity(journeys[result]) }

  var winner = 0
  for index, journey in journeys {
    if absurdity(journey) > absurdity(journeys[winner]) { winner = index }
  }

  winner
}

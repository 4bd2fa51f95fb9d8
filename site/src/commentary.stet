// What the report and its replay say about a journey.
import ./rules/journey { Event, Journey }
import ./rules/timetable { Fate, ticks_per_second }

pub fn summary(journey: Journey) -> Text {
  counts = [
    (journey.meters(), "meter", "meters"),
    (journey.parcel.tumbles, "tumble", "tumbles"),
    (journey.milestones.count(it => it.event is :turned(_)), "turn", "turns"),
    (journey.milestones.count(it => it.event is :unread), "failed scan", "failed scans"),
    (journey.ticks_queuing / ticks_per_second, "second in a queue", "seconds in a queue"),
  ]

  counts.filter(it => it.0 > 0).map(((count, one, many)) => count.with_noun(one, many)).join(" · ")
}

pub fn outcome(journey: Journey) -> Text {
  if journey.milestones.is_empty() { return "Never came in" }
  journey.fate()?.text else "Left behind"
}

const tumble_remarks: List<Text> = [
  "Over the edge it goes.",
  "And over again. Something in there rattles.",
  "A third tumble. The rattling has stopped.",
  "Four tumbles! The judges are on their feet.",
  "Another tumble. It no longer remembers which way is up.",
]

const turn_remarks: List<Text> = [
  "It meets the post, and makes a dignified quarter turn.",
  "A post again. They exchange a nod.",
  "A third turn. This is technically a waltz.",
  "Another turn. It has sent the post a birthday card.",
]

const unread_remarks: List<Text> = [
  "The scanner takes a long look at some cardboard.",
  "Still cardboard. The scanner says nothing, pointedly.",
  "A third failed scan. They're on first-name terms now.",
  "Cardboard again. The scanner is updating its résumé.",
]

// A remark on the latest thing that has happened.
pub fn remark(journey: Journey, is_shift_over: Bool) -> Text {
  if is_shift_over and journey.fate() is none { return "The last truck leaves. It lives here now." }
  latest: Event = journey.milestones.last()?.event else :entered
  match latest {
    :entered => "It slides in, full of hope."
    :tumbled => nth(tumble_remarks, journey.parcel.tumbles)
    :smashed => last_words(:smashed)
    :turned(_) => nth(turn_remarks, journey.milestones.count(it => it.event is :turned(_)))
    :unread => nth(unread_remarks, journey.milestones.count(it => it.event is :unread))
    :scanned(truck) => "Beep! It's wanted in {truck.town}, by truck {truck.letter}."
    :ended(fate) => last_words(fate)
  }
}

// The last remark serves for every time after it.
fn nth(remarks: [Text], count: Int) -> Text { remarks[min(count, remarks.size) - 1] }

table last_words(fate: Fate) -> Str {
  :loaded      => "Loaded. The customer need never know."
  :wrong_truck => "All that way, and it's the wrong truck."
  :unscanned   => "It reaches a bay with no papers, and is shown the door."
  :missed      => "The right bay! The truck would have loved it."
  :smashed     => "Smashed. It will now fit through a letterbox."
}

pub table headline(stars: Int) -> Str {
  3    => "Employee of the month"
  2    => "Mostly delivered"
  1    => "Some of it got there"
  else => "Sorry we missed you"
}

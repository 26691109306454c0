// A name for each stop of the loop.
import random
import ./excuses { Excuse }
import ./timetable { stops_per_turn }

// The stop in the middle of a bird's turn is named after its excuse.
pub table landmark(excuse: Excuse) -> Str {
  :moonwalk  => "Moonwalk Crescent"
  :bow       => "Bow Road"
  :feet      => "Footing Broadway"
  :phone     => "Holding Lane"
  :nap       => "Snooze Hill"
  :newspaper => "Seven Across"
  :whale     => "Red Herring Wharf"
  :faint     => "Swoon Square"
  :sneeze    => "Bless You Gardens"
  :parcel    => "Return to Sender"
  :balloon   => "Upminster"
  :umbrella  => "Drizzle Park"
  :tea       => "Elevenses"
  :broom     => "Broomsbury"
  :camera    => "Scenic Overlook"
  :warm_up   => "Wrong Way Round"
}

// There are two for each bird of the largest colony.
const names: List<Text> = [
  "Dithering Cross",
  "Cold Feet",
  "Shepherd's Push",
  "Piccadilly-Dally",
  "Waterloo (Avoided)",
  "Notting Doing",
  "Seal & Castle",
  "King Penguin's Cross",
  "Waddlington",
  "Krillburn",
  "Stalling Common",
  "Hesitation Square",
  "Chicken Lane",
  "Mornington Reticent",
  "Brrrbican",
  "Embarrassment",
  "Cowering Hill",
  "Floe Street",
  "Later Gate",
  "Tomorrow Park",
  "Lily Liver Street",
  "Backfriars",
  "Shiver Bank",
  "Slinkers Green",
  "Fleet Retreat",
  "Upper Qualm",
  "Lower Qualm",
  "Second Thoughts",
  "Nevermind Junction",
  "Shirkers' Corner",
  "Grand Reluctant",
  "No, I Insist",
]

// `excuses` are in the order of the birds' turns.
pub fn name_stops(excuses: [Excuse], edit rng: random.Rng) -> List<Text> {
  claim result.size == stops_per_turn * excuses.size

  drawn = rng.sample(names, 2 * excuses.size)
  var stops = List<Text>()
  for bird, excuse in excuses {
    stops.append([drawn[2 * bird], landmark(excuse), drawn[2 * bird + 1]])
  }

  stops
}

// Renames the stop in the middle of each turn, for birds who now have these excuses.
pub fn follow_excuses(stops: [Text], excuses: [Excuse]) -> List<Text> {
  require stops.size == stops_per_turn * excuses.size

  List.filled_by(stops.size, stop => if stop % stops_per_turn == 1 {
    landmark(excuses[stop / stops_per_turn])
  } else {
    stops[stop]
  })
}

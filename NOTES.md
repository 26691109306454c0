# Notes

## Open questions
- **How large may a colony be?** SPEC.md gives no range, but it gives each penguin a bold color and
  an excuse of its own. There are 16 of each, so a larger head count is refused, where it could have
  repeated them. So is a head count of 1, since that penguin has nobody to slip behind.
- **Is every frame of the animation on the map?** No. The map shows the frames at which everyone
  stands in a place, called stops. The frames between two stops are on the clean sheets. Putting
  them all on the map would make it 12 times as long, and show no more swaps.
- **Should a colony be saved all or nothing?** Its 12 files are replaced one at a time. So a run
  that fails or is killed, or two that share a folder at once, can leave one seed's map beside
  another's animation. Running it again mends that. It could instead refuse a folder that has
  pictures in it, or replace them all together.

## Rules that must always hold
1. The loop has no seam: its last frame leads into its first as any frame leads into the next.
   That goes for the birds' places, their poses and the sea.
2. Every penguin spends equally long at the edge.
3. Nobody jumps or shares a place. A penguin stays put, or swaps with the one beside it.
4. The map matches the frames: each line runs through its own penguin in every frame, and there's an
   interchange at every swap and nowhere else.
5. In the other ending, everyone steps back at once except one, whose line ends in the sea.
6. The clean sheets have no lines, and cut apart on an even grid without cutting a penguin.
7. No two penguins share a color or an excuse, and a seed and a head count always give the same
   colony, in later versions too.
8. A penguin has the same name, color and excuse in every picture, in the map's key and in what's
   printed, and each station's name is beside its own stop.

## Other rules
- The moonwalk, the bow and the feet are cast before any other excuse, so a colony of three or more
  has them all.
- The station in the middle of a bird's turn at the edge is named after its excuse.
- The bird who takes the first turn at the edge is the one who dives in the other ending.
- The ending's animation plays the loop's first stop, then the ending, and then starts over.
- The output folder is made if it's missing, and pictures of the same names in it are replaced. If
  one of those names is a symbolic link, it's left alone and the save fails.
- The exit code is 2 for a wrong argument. It's 1 if a picture can't be saved, and those that were
  saved before it stay. If they're all saved but the summary can't be printed, it's 101, or 141 for
  a closed pipe.

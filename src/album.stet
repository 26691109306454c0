// All the files that are made for a colony.
import ./colony { Colony }
import ./ending
import ./film { frames_per_stop }
import ./moves_chart
import ./palette
import ./sheet { Atlas, Sheet }
import ./svg
import ./transit_map

pub data Picture { file_name: Text, description: Text, contents: List<u8> }

pub fn pictures(colony: Colony) -> List<Picture> {
  atlas = Atlas(colony)
  head_count = colony.timetable.head_count
  loop_frames = film.main_loop(colony.timetable)
  ending_frames = ending.frames(colony.timetable, colony.diver)
  fork = ending.fork_stop(colony.diver) * frames_per_stop
  lead_in = loop_frames[fork - frames_per_stop..fork]
  main_loop = sheet.of_frames(head_count, loop_frames, frames_per_stop)
  other_ending = sheet.of_frames(head_count, ending_frames, frames_per_stop)
  whole_story = sheet.of_frames(head_count, lead_in + ending_frames, frames_per_stop)

  var album = List<Picture>()
  album.push(svg_picture("map", "who slipped behind whom", transit_map.draw(colony, atlas)))
  album.push(svg_picture("moves", "every bird's moves", moves_chart.draw(colony, atlas)))
  album.push(animation("loop", "the shuffle, animated", main_loop, atlas))
  album.push(animation("ending", "the other ending, animated", whole_story, atlas))
  album.append(clean_copies("moves", sheet.of_moves(colony), atlas))
  album.append(
    clean_copies("map", sheet.of_frames(head_count, transit_map.frames(colony), 1), atlas)
  )
  album.append(clean_copies("loop", main_loop, atlas))
  album.append(clean_copies("ending", other_ending, atlas))
  album
}

fn svg_picture(name: Str, description: Str, take source: Text) -> Picture {
  Picture { file_name: "{name}.svg", description, contents: source.into_bytes() }
}

fn animation(name: Str, description: Str, grid: Sheet, atlas: Atlas) -> Picture {
  svg_picture(name, description, svg.animation(description, grid, atlas))
}

fn clean_copies(name: Str, grid: Sheet, atlas: Atlas) -> List<Picture> {
  description = "{grid.columns} x {grid.rows()} cells of {grid.cell_width} x {grid.cell_height}"
  bitmap = grid.draw(atlas).ppm(palette.sky)
  [
    svg_picture("{name}-clean", description, svg.clean(description, grid, atlas)),
    Picture { file_name: "{name}-clean.ppm", description, contents: bitmap },
  ]
}

// All the files that are made for a colony.
import ./colony { Colony }
import ./film { frames_per_stop }
import ./palette
import ./sheet { Atlas, Sheet }

pub data Picture { file_name: Text, description: Text, contents: List<u8> }

pub fn pictures(colony: Colony) -> List<Picture> {
  atlas = Atlas(colony)
  head_count = colony.timetable.head_count
  main_loop = film.main_loop(colony.timetable)
  clean_copies("moves", sheet.of_moves(colony), atlas)
    + clean_copies("loop", sheet.of_frames(head_count, main_loop, frames_per_stop), atlas)
}

fn clean_copies(name: Str, grid: Sheet, atlas: Atlas) -> List<Picture> {
  description =
    "{grid.columns} x {grid.rows()} cells of {grid.cell_width} x {grid.cell_height} pixels"
  [
    Picture {
      file_name: "{name}-clean.ppm",
      description,
      contents: grid.draw(atlas).ppm(palette.sky),
    },
  ]
}

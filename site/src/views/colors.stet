// style.css has a class for each of this many colors, which sets `--bird`.
const color_count = 12

pub fn color_of(bird: Int) -> Int { bird % color_count }

// A drop of sludge, drawn from the latest bulkiness that the lab has reported.
import ../rules/calendar
import ../rules/lab { Point }
import ./scenery { scatter }

pub view Microscope(sample: Point?) {
  point = sample else return

  // Sludge with no filaments has a bulkiness of 80, and each thread here stands for 4 more.
  threads = ((point.value - 800) / 40).clamp(0, 60)

  <figure>
    <svg viewBox="0 0 200 200" role="img" aria-label="Flocs, with {threads.with_noun("filament")}">
      for i in 0..threads {
        <path
          class="filament"
          d="M -50 0 q 25 -14 50 0 t 50 -4"
          transform="translate({20.0 + 160.0 * scatter(i, 0)} {20.0 + 160.0 * scatter(i, 1)}) rotate({i * 71})"
        />
      }
      for i in 0..7 {
        <Floc
          x={20.0 + 160.0 * scatter(i, 0)}
          y={20.0 + 160.0 * scatter(i, 1)}
          cells={14 + i * 11 % 20}
        />
      }
    </svg>
    <figcaption>"The sludge on {calendar.date(point.taken)}"</figcaption>
  </figure>
}

view Floc(x: F64, y: F64, cells: Size) {
  <g class="floc" transform="translate({x} {y})">
    for i in 0..cells {
      <circle
        transform="rotate({i * 137})"
        cx={F64(i).sqrt() * (2.5 + 2.0 * scatter(i + cells, 0))}
        r={3.0 + 3.0 * scatter(i, 1)}
      />
    }
  </g>
}

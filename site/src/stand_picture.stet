// A stand of 100 eucalyptus trees, of which the grower's are on the left.

const rows = 4
const columns = 25

pub view StandPicture(growers_trees: Int) {
  <svg class="stand" viewBox="0 0 780 190" aria-hidden="true">
    for row in 0..rows {
      <g class="depth-{row}">
        for column in 0..columns {
          <Tree row={row} column={column} is_growers={column * rows + row < growers_trees}/>
        }
      </g>
    }
  </svg>
}

view Tree(row: Int, column: Int, is_growers: Bool) {
  live x = 18 + column * 30 + row * 15 % 30 + row * 3
  live y = 142 + row * 15

  // The trees at the back stand taller, so that each shows, and no two neighbors are quite alike.
  live height = 1.22 - 0.13 * F64(row) + 0.025 * F64((column * 7 + row * 3) % 5)

  <g
    class="tree"
    class.grower={is_growers}
    class.mill={not is_growers}
    transform="translate({@x} {@y}) scale(1 {@height})"
  >
    <path class="trunk" d="M-1.4 0 L-0.6 -70 H0.6 L1.4 0 Z"/>
    <path
      class="crown"
      d="M0 -104 C6 -99 8 -92 6 -86 C12 -82 12 -73 8 -69 C13 -62 9 -53 1 -55 C-7 -49 -14 -58 -9 -66 C-13 -72 -11 -80 -6 -83 C-9 -91 -5 -99 0 -104 Z"
    />
  </g>
}

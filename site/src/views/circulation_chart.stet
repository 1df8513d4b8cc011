// The circulation through the year, as a line.
import ../rules/sales { opening_circulation }
import ../rules/year { weeks_in_year }

const left = 44
const step = 9
const bottom = 130
const plot_height = 120

// `figures` has the opening circulation, and then one for each column.
pub view CirculationChart(figures: [Int]) {
  live top = max(opening_circulation, figures.max() else 0).ceil_div(200) * 200
  live right = left + step * weeks_in_year
  live points = List
    .filled_by(figures.size, week => "{left + step * week},{height_of(figures[week], @top)}")
    .join(" ")

  <svg class="chart" viewBox="0 0 520 150" role="img" aria-label="Circulation, week by week">
    for copies in [0, @top / 2, @top] {
      <path class="grid" d="M{left} {height_of(copies, @top)}H{@right}"/>
      <text class="copies" x={left - 6} y={height_of(copies, @top) + 4}>
        {copies.with_commas()}
      </text>
    }
    <polyline points={@points}/>
    for quarter, month in ["January", "April", "July", "October"] key quarter {
      <text x={left + step * 13 * quarter} y={bottom + 16}>{month}</text>
    }
  </svg>
}

fn height_of(copies: Int, top: Int) -> Int { bottom - copies * plot_height / top }

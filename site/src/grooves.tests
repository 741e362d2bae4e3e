// Tests of the grooves' color in the page's picture.
import shading { Vec2 }
import test_tabs { TestColor }
import ./draw/ground { is_turning }
import ./draw/light { Light }
import ./hill
import ./snow { Cell }
import ./surface
import ./viewing { Viewing, brightness, chroma, difference, hue_gap, is_pink, is_unhidden, spread }

with test_tabs

// The colors of some places on the hill's face whose snow passes a test, and that nobody covers.
fn colors_where(view: Viewing, count: Size, is_wanted: fn(Cell) -> Bool) -> List<TestColor> {
  var found = List<Vec2>()
  for id, cell in view.world().snow.cells {
    at = hill.center_of(id)
    if id % 3 != 0 or not is_wanted(cell) { continue }
    if not hill.brow(at.x) + 8 < at.y < hill.foot or not 20 < at.x < 300 { continue }
    if is_unhidden(at, view.world(), reach: 3.2) { found.push(at) }
  }

  spread(found, count).map(at => view.color_at(at))
}

// A stray shadow or flake makes no difference to this.
fn median(colors: [TestColor]) -> TestColor { colors.sorted_by(brightness)[colors.size / 2] }

test "at every ten minutes from 11:00 to 19:00, the busy grooves are one clear, shiny color" {
  set_time_limit(180m)
  var view = Viewing.open(), dull = List<Text>()
  for step in 0..=48 {
    time = "{11 + step / 6}:{step % 6}0"
    view.play_until(time)
    grooves = colors_where(view, 20, cell => surface.slickness(cell) > 0.8)
    stairs = median(colors_where(view, 3, cell => surface.roughness(cell) > 0.5))
    open = median(colors_where(view, 3, cell => cell.polish + cell.tread == 0))

    least_chroma = if is_turning(Light.new(view.world().hour(), 0).palette) { 40 } else { 60 }

    // A few places are under spray, or in a child's shadow.
    clear = grooves.count(ice => {
      chroma(ice) >= least_chroma and min(difference(ice, stairs), difference(ice, open)) >= 40
    })

    shine = (grooves.map(brightness).max() else 0) - brightness(median(grooves))
    if clear < 16 or shine < 8 {
      dull.push("{time}: {clear} are clear, and the shine is {shine}")
    }

    alike = grooves.count(ice => hue_gap(ice, median(grooves)) <= 20.0)
    if alike < 18 or grooves.any(is_pink) {
      dull.push(
        "{time}: {alike} are alike, of the hues {grooves.map(ice => viewing.hue(ice).to_fixed(0)).join(" ")}"
      )
    }
  }

  expect dull == []
}

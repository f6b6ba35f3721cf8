// The operators' list of bad pixels and protected areas.
import ./camera { Camera }
import ./geometry { Rect }
import ./syntax { Problem }

// Both are in sensor coordinates, and any of them may overlap.
pub data Defects { bad: List<Rect> = [], protected: List<Rect> = [] }

// Reads lines such as "bad 17 0-2047" and "protect 500-599 500-599".
pub fn Defects.parse(text: Str, camera: Camera) -> Defects {
  sensor = camera.amplifiers.map(amplifier => amplifier.area)
  var defects = Defects {}
  syntax.each_line(text, words => {
    match words {
      ["bad", x, y] => {
        area = syntax.parse_area(x, y)
        if not area.without(sensor).is_empty() { fail Problem.bad_off_sensor }
        defects.bad.push(area)
      }
      ["protect", x, y] => {
        area = syntax.parse_area(x, y)
        if area.clip(sensor).is_empty() { fail Problem.protected_off_sensor }
        defects.protected.push(area)
      }
      else => fail Problem.not_a_defect
    }
  })

  defects
}

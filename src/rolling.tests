import ./layout { Layout, Ratio }
import ./samples

type DragUnits = Int where 0 <= it <= 10_000

test "the multiplier gives exactly the plain drag" (drag: DragUnits, speeds: List<Speed>) {
  course = Course.new(Layout { ..samples.garden(), drag: Ratio.units(drag) })
  for speed in speeds {
    expect Air.new(course.drag).drag(speed) == train.drag(course, speed)
  }
}

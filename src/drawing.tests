import ./helpers { ring }
import ./kit { Axis }

fn front_view(struts: Str) -> Text {
  svg(Scene.of(ring(struts), Axis.parse("b3")) else panic("it has balls"))
}

test "each ball, strut and gap is drawn" {
  closed = front_view("b1+1 b1+2 b1-1 b1-2")
  expect closed.contains(`viewBox="0 0 3.000 3.000"`)
    and closed.contains("M0.700 2.500L2.300 2.500")
  expect (closed.count("<title>"), closed.count("<path"), closed.count("dasharray")) == (4, 4, 0)
  expect front_view("b2+1 b1+2 b1-1 b1-2").contains(`"M1.736 2.500L0.500 2.500" stroke-dasharray`)
}

test "a nearer ball is painted over a farther one" {
  picture = front_view("b1-3 b1+3")
  expect picture.cut_text("<title>2</title>").1?.contains("<title>1</title>") == true
}

// A whole code, such as RUB:m:yxz:deg.
import ./axes { Axes, AxesError, Axis }
import ./number { Number }

pub table LengthUnit | symbol: Str | micrometers: Int {
  millimeters        | "mm"        | 1_000
  centimeters        | "cm"        | 10_000
  meters             | "m"         | 1_000_000
  inches             | "in"        | 25_400
  feet               | "ft"        | 304_800
}

// What a length in this unit is multiplied by to give it in `other`.
pub fn LengthUnit.scale_to(self, other: LengthUnit) -> Number {
  Number.of(@micrometers, other.micrometers)
}

pub table AngleUnit | symbol: Str {
  degrees           | "deg"
  radians           | "rad"
}

// Each turn is about the object's own axis, where the turns before it have left that axis.
pub table Order | first: Axis | second: Axis | third: Axis {
  xyz           | :x          | :y           | :z
  xzy           | :x          | :z           | :y
  yxz           | :y          | :x           | :z
  yzx           | :y          | :z           | :x
  zxy           | :z          | :x           | :y
  zyx           | :z          | :y           | :x
}

// The order that turns about `first` and then about `second`.
pub fn Order.starting(first: Axis, second: Axis) -> Order {
  require first != second

  claim result.first == first and result.second == second

  Order.all.first_where(order => order.first == first and order.second == second)
    else panic("every order is listed")
}

// How a code writes a rotation as three angles.
pub data AngleStyle { order: Order, unit: AngleUnit }

// A code may stop after its axes or its length unit, since positions say nothing of the rest.
pub data Convention { axes: Axes, length: LengthUnit? = none, angle_style: AngleStyle? = none }
  where angle_style is none or length is not none

pub type CodeError =
  | wrong_shape
  | bad_axes(AxesError)
  | bad_length_unit
  | bad_order
  | bad_angle_unit

pub fn CodeError.message(self) -> Text {
  match self {
    :wrong_shape => "a code looks like RUB:m:yxz:deg, RUB:m or RUB"
    :bad_axes(error) => error.message()
    :bad_length_unit =>
      "the length unit has to be one of {LengthUnit.all.map(unit => unit.symbol).join(", ")}"
    :bad_order => "the rotation order has to name x, y and z once each, in lower case"
    :bad_angle_unit => "the angle unit has to be deg or rad"
  }
}

// Units have to be in lower case, since Mm isn't mm. So does the order, since some libraries use
// its case to choose between moving and fixed axes.
pub fn Convention.parse(code: Str) -> Convention {
  // The axes are read from all that's before the first colon, so a line can't be used twice there.
  claim if succeeds {
    Axes.parse(code.cut(':').0) returns axes and result.axes == axes
  }

  parts = code.split(':').list()
  if parts.size is not 1 | 2 | 4 { fail CodeError.wrong_shape }

  axes = Axes.parse(parts[0]) catch error { fail CodeError.bad_axes(error) }
  if parts.size == 1 { return Convention { axes } }

  length =
    LengthUnit.all.first_where(unit => unit.symbol == parts[1]) else fail CodeError.bad_length_unit
  if parts.size == 2 { return Convention { axes, length } }

  order = Order.from_name(parts[2]) else fail CodeError.bad_order
  unit =
    AngleUnit.all.first_where(known => known.symbol == parts[3]) else fail CodeError.bad_angle_unit
  Convention { axes, length, angle_style: AngleStyle { order, unit } }
}

pub fn Convention.code(self) -> Text {
  var code = @axes.code()
  if @length is some(length) { code.add(":{length.symbol}") }
  if @angle_style is some(style) { code.add(":{style.order.name}:{style.unit.symbol}") }
  code
}

// Lists the conversions that `match` has to choose among.
import ./axes { Axes, Direction }
import ./convention { Convention, LengthUnit }
import ./conversion { Conversion }

pub fn all_axes() -> List<Axes> {
  claim every axes: Axes { result.has(axes) }

  Direction.all.flat_map(x => Direction.all.flat_map(y => Direction.all.filter_map(z => {
    if x.line != y.line and y.line != z.line and x.line != z.line { Axes { x, y, z } } else { none }
  })))
}

// The two tools' length units. If the first's isn't known, samples can't show which unit two tools
// share, so one pair with no units stands for all of those.
type Units { first: LengthUnit?, second: LengthUnit? } where (first is none) == (second is none)

spec fn are_possible(known: LengthUnit?, first: LengthUnit?, second: LengthUnit?) -> Bool {
  if known is none { first is none or first != second } else { first == known }
}

fn possible_units(known: LengthUnit?) -> List<Units> {
  claim every units: Units {
    result.has(units) == are_possible(known, units.first, units.second)
  }

  if known is not none {
    return LengthUnit.all.map(second => Units { first: known, second })
  }

  [Units { first: none, second: none }] + LengthUnit.all.flat_map(first => {
    LengthUnit.all.filter(second => second != first).map(second => Units { first, second })
  })
}

// A conversion that agrees with what's known of the first tool. Positions say nothing of angles.
pub spec fn is_candidate(known: Convention, conversion: Conversion) -> Bool {
  conversion.from.axes == known.axes
    and conversion.from.angle_style is none
    and conversion.to.angle_style is none
    and are_possible(known.length, conversion.from.length, conversion.to.length)
}

pub fn candidates_for(known: Convention) -> List<Conversion> {
  claim every conversion: Conversion { result.has(conversion) == is_candidate(known, conversion) }

  (every_units, every_axes) = (possible_units(known.length), all_axes())
  prove every conversion: Conversion {
    if is_candidate(known, conversion) {
      every_units.has(Units { first: conversion.from.length, second: conversion.to.length })
        and every_axes.has(conversion.to.axes)
    }
  }

  every_units.flat_map(units => every_axes.map(axes => Conversion {
    from: Convention { axes: known.axes, length: units.first },
    to: Convention { axes, length: units.second },
  }))
}

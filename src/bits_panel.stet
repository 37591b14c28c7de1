// The panel that shows a pattern's bits, in a color for each field, and says what they mean.
import extra/term_ui as ui
import extra/tui { Color, Run, Style }
import ./float { Field, Float }
import ./patterns

const bits_per_group = 8

// The sign, a double's exponent and one group of the fraction need this much room side by side.
const min_columns_for_row = 25

table color_of(field: Field) -> Color {
  :sign     => :magenta
  :exponent => :green
  :fraction => :cyan
}

pub fn show(value: Float, cursor: Size) {
  require cursor < value.precision.width()

  ui.panel("{value.precision.name} precision, {patterns.in_hex(value)}", padding: (1, 0), () => {
    show_fields(value, cursor)
    ui.styled_text([
      Run { text: value.name(), style: Style { bold: true } },
      Run { text: formula(value) },
    ])
    ui.text("bit {cursor}: {role_of_bit(value, cursor)}", style: Style {
      color: color_of(value.precision.field_at(cursor)),
    })
  })
}

fn show_fields(value: Float, cursor: Size) {
  ui.with_size(height: :fit, (columns, _) => {
    if columns >= min_columns_for_row {
      ui.row(gap: 1, () => for field in Field.all { show_field(value, field, cursor) })
    } else {
      for field in Field.all { show_field(value, field, cursor) }
    }
  })
}

// The fraction takes the room that's left, and wraps between its groups on a narrow screen.
fn show_field(value: Float, field: Field, cursor: Size) {
  color = color_of(field)
  (top, bottom) = value.precision.span_of(field)
  var runs = List<Run>()
  for bit in reverse bottom..top + 1 {
    if field == :fraction and bit != top and (bit + 1) % bits_per_group == 0 {
      runs.push(Run { text: " " })
    }

    is_set = value.has_bit(bit)
    runs.push(Run {
      text: if is_set { "1" } else { "0" },
      style: Style { color, bold: is_set, reverse: bit == cursor },
    })
  }

  ui.column(width: if field == :fraction { :fill } else { :fit }, () => {
    ui.label(field.name, style: Style { color })
    ui.styled_text(runs)
  })
}

// What follows the pattern's name.
fn formula(value: Float) -> Text {
  sign = if value.is_negative { "-" } else { "+" }
  bias = value.precision.bias()
  match value.kind() {
    :zero | :infinity => ""
    :subnormal => ": {sign}0.fraction × 2^{1 - bias}"
    :normal =>
      ": {sign}1.fraction × 2^{value.exponent - bias} (exponent {value.exponent} - bias {bias})"
    :quiet_nan | :signaling_nan =>
      ", payload 0x{(value.fraction % value.precision.quiet_bit()).hex(1)}"
  }
}

fn role_of_bit(value: Float, bit: Size) -> Text {
  require bit < value.precision.width()

  precision = value.precision
  is_quiet_bit = bit == precision.fraction_bits - 1
  match precision.field_at(bit) {
    :sign => "the sign, 1 for negative"
    :exponent => "worth {1 << (bit - precision.fraction_bits)} in the exponent"
    :fraction if value.is_finite() => "worth 2^{bit + value.scale() - precision.binary_places()}"
    :fraction if value.kind() == :infinity => if is_quiet_bit {
      "would make a quiet NaN"
    } else {
      "would make a signaling NaN"
    }
    :fraction if is_quiet_bit => "a NaN's quiet bit"
    :fraction => "part of a NaN's payload"
  }
}

// IEEE 754 bit patterns in single and double precision. They're held as integers, so the machine's
// own floating point can't round one or change a NaN.
import big { power }

pub table Precision | exponent_bits: Size | fraction_bits: Size {
  single            | 8                   | 23
  double            | 11                  | 52
}

pub fn Precision.width(self) -> Size { 1 + @exponent_bits + @fraction_bits }

// The exponent field of infinities and NaNs, which is all ones.
pub fn Precision.special_exponent(self) -> Size {
  claim result == if self == :single { 0xff } else { 0x7ff }

  (1 << @exponent_bits) - 1
}

// The 1 that a normal number has above its fraction, and doesn't store.
pub fn Precision.hidden_bit(self) -> Size {
  claim result == if self == :single { 1 << 23 } else { 1 << 52 }

  1 << @fraction_bits
}

// The fraction's top bit, which makes a NaN quiet.
pub fn Precision.quiet_bit(self) -> Size { @hidden_bit() / 2 }

// What's subtracted from the exponent field to give a normal number's power of two.
pub fn Precision.bias(self) -> Size { @special_exponent() / 2 }

// The smallest subnormal, which is the unit that every value is a multiple of, is 1 in this binary
// place after the point.
pub fn Precision.binary_places(self) -> Size {
  claim result == if self == :single { 149 } else { 1074 }

  @bias() - 1 + @fraction_bits
}

pub type Field = sign | exponent | fraction

// Bits are numbered from 0, which is the lowest bit of the fraction.
pub fn Precision.field_at(self, bit: Size) -> Field {
  require bit < @width()

  if bit < @fraction_bits { :fraction } else if bit < @width() - 1 { :exponent } else { :sign }
}

// Returns the field's highest bit and its lowest.
pub fn Precision.span_of(self, field: Field) -> (Size, Size) {
  match field {
    :sign => (@width() - 1, @width() - 1)
    :exponent => (@width() - 2, @fraction_bits)
    :fraction => (@fraction_bits - 1, 0)
  }
}

// `exponent` and `fraction` are the fields as they're stored.
pub data Float { precision: Precision, is_negative: Bool, exponent: Size, fraction: Size }
  where exponent <= precision.special_exponent() and fraction < precision.hidden_bit()

pub type Kind = zero | subnormal | normal | infinity | quiet_nan | signaling_nan

pub fn Float.zero(precision: Precision, is_negative: Bool) -> Float {
  Float { precision, is_negative, exponent: 0, fraction: 0 }
}

pub fn Float.infinity(precision: Precision, is_negative: Bool) -> Float {
  Float { precision, is_negative, exponent: precision.special_exponent(), fraction: 0 }
}

pub fn Float.quiet_nan(precision: Precision, is_negative: Bool) -> Float {
  Float { ..Float.infinity(precision, is_negative), fraction: precision.quiet_bit() }
}

pub fn Float.from_bits(precision: Precision, bits: u64) -> Float {
  require precision == :double or bits <= 0xffff_ffff
  claim result.precision == precision and result.bits() == bits

  Float {
    precision,
    is_negative: (bits >> (precision.width() - 1)) == 1,
    exponent: Int(bits >> precision.fraction_bits) & precision.special_exponent(),
    fraction: Int(bits & u64(precision.hidden_bit() - 1)),
  }
}

pub fn Float.bits(self) -> u64 {
  claim result == match @precision {
    :single => (Int(@is_negative) << 31) + (@exponent << 23) + @fraction
    :double => (Int(@is_negative) << 63) + (@exponent << 52) + @fraction
  }

  sign: u64 = if @is_negative { 1 << (@precision.width() - 1) } else { 0 }
  sign | (u64(@exponent) << @precision.fraction_bits) | u64(@fraction)
}

pub fn Float.has_bit(self, bit: Size) -> Bool {
  require bit < @precision.width()

  ((@bits() >> bit) & 1) == 1
}

pub fn Float.flipped(self, bit: Size) -> Float {
  require bit < @precision.width()
  claim result.precision == @precision and (result.bits() ^ @bits()) == u64(1) << bit

  Float.from_bits(@precision, @bits() ^ (u64(1) << bit))
}

pub fn Float.kind(self) -> Kind {
  claim result == kind_of_bits(@precision, @bits())

  if @exponent == 0 {
    return if @fraction == 0 { :zero } else { :subnormal }
  }

  if @exponent < @precision.special_exponent() { return :normal }
  if @fraction == 0 { return :infinity }
  if @fraction >= @precision.quiet_bit() { :quiet_nan } else { :signaling_nan }
}

// The ranges of patterns that IEEE 754 gives each kind.
spec fn kind_of_bits(precision: Precision, bits: u64) -> Kind {
  match precision {
    :single => match bits & 0x7fff_ffff {
      0 => :zero
      1..=0x007f_ffff => :subnormal
      0x0080_0000..=0x7f7f_ffff => :normal
      0x7f80_0000 => :infinity
      0x7f80_0001..=0x7fbf_ffff => :signaling_nan
      else => :quiet_nan
    }
    :double => match bits & 0x7fff_ffff_ffff_ffff {
      0 => :zero
      1..=0x000f_ffff_ffff_ffff => :subnormal
      0x0010_0000_0000_0000..=0x7fef_ffff_ffff_ffff => :normal
      0x7ff0_0000_0000_0000 => :infinity
      0x7ff0_0000_0000_0001..=0x7ff7_ffff_ffff_ffff => :signaling_nan
      else => :quiet_nan
    }
  }
}

pub fn Float.is_nan(self) -> Bool {
  claim result == (@exponent == @precision.special_exponent() and @fraction != 0)

  @kind() is :quiet_nan | :signaling_nan
}

pub fn Float.is_finite(self) -> Bool {
  claim result == (@exponent != @precision.special_exponent())

  @kind() is :zero | :subnormal | :normal
}

pub fn Float.name(self) -> Text {
  sign = if @is_negative { "negative" } else { "positive" }
  sign_bit = if @is_negative { "set" } else { "clear" }
  match @kind() {
    :zero => "{sign} zero"
    :subnormal => "{sign} subnormal number"
    :normal => "{sign} normal number"
    :infinity => "{sign} infinity"
    :quiet_nan => "quiet NaN, sign bit {sign_bit}"
    :signaling_nan => "signaling NaN, sign bit {sign_bit}"
  }
}

// The fraction with its hidden bit, which zeros and subnormals don't have.
pub fn Float.significand(self) -> Size {
  if @exponent == 0 { @fraction } else { @precision.hidden_bit() + @fraction }
}

// The fraction's lowest bit is worth 2^scale of the precision's smallest subnormals.
pub fn Float.scale(self) -> Size { max(@exponent, 1) - 1 }

// What a pattern means: its distance from zero, counted in its precision's smallest subnormals.
// This puts infinity one ordinary gap beyond the largest finite number, where IEEE 754's rule for
// rounding puts it. It means nothing for a NaN.
pub spec fn Float.units(self) -> Int {
  if @exponent == 0 { return @fraction }
  (@precision.hidden_bit() + @fraction) * power(2, @exponent - 1)
}

pub spec fn Float.signed_units(self) -> Int {
  if @is_negative { -@units() } else { @units() }
}

// Numbers are in the same order as their patterns.
pub proof fn units_grow(low: Float, high: Float) {
  require low.precision == high.precision
  claim if (low.exponent, low.fraction) < (high.exponent, high.fraction) {
    low.units() < high.units()
  }

  if low.exponent < high.exponent {
    big.power_of_two_is_monotonic(low.exponent, high.exponent - 1)
  }
}

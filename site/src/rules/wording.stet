// Voltages as the page writes them.
import ./glow { Decivolts }

pub fn volts(tenths: Size) -> Text { "{tenths / 10}.{tenths % 10} V" }

pub fn signed_volts(tenths: Decivolts) -> Text {
  sign = if tenths > 0 { "+" } else if tenths < 0 { "−" } else { "" }
  "{sign}{volts(tenths.abs())}"
}

expect [signed_volts(123), signed_volts(0), signed_volts(-4)] == ["+12.3 V", "0.0 V", "−0.4 V"]

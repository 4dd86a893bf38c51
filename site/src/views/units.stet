// Writes a length of time in seconds, as in "0.35 s".
pub fn seconds(millis: Int, decimals: Int = 2) -> Text {
  "{(F64(millis) / 1000.0).to_fixed(decimals)} s"
}

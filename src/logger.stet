// Calls the fleet's older C module in legacy/, through the glue in logger.c. Whatever it returns is
// tested against these types as it arrives.
import ./units { Celsius, Readings }

pub table Damage  | message: Str {
  not_a_dump      | "it isn't a logger's dump"
  unknown_version | "its version is unknown"
  no_probes       | "it has no probes"
  wrong_size      | "it's cut short, or has extra bytes"
  bad_checksum    | "its checksum is wrong"
  out_of_order    | "its clock stops or runs backward"
}

// The old verdict. A dump with no readings has no mean, and isn't accepted.
pub data MeanVerdict { mean: Celsius?, is_accepted: Bool }

pub type Probes = List<Readings> where it.size > 0
pub data Dump { probes: Probes, mean_verdict: MeanVerdict }

pub port Logger {
  // Decodes a dump, and judges its mean against the range from `low` to `high`.
  decode(bytes: [u8], low: Celsius, high: Celsius) readonly -> Dump fails Damage
}

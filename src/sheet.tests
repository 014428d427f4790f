import crc
import ./level { Level }
import ./maker { make_puzzle }

fn checksum(seed: u64, level: Level) -> u32 {
  crc.crc32(0, picture(make_puzzle(seed, level), seed))
}

// Teachers keep printed sheets, and make their keys later. These are the checksums of sheets from
// the first release, so if one changes, mend the code and not the number. Any change to the order
// in which the search draws random numbers is enough to do that. test/run.sh has 53 more.
test checksum {
  7, 1               => 0x43c3abb9
  7, 2               => 0x2fbf1246
  7, 3               => 0xab71886e
  7, 4               => 0x2ca53c74
  7, 5               => 0x934cb0b0
  0, 1               => 0xc2b69ee9
  2027, 3            => 0x512252db
  u64.max_value(), 5 => 0xdaedc3ca
}
